# Reviews

## 2027-01-08, at 0304d68

### What I tried
- 72,000 tags of all eight kinds against an exact model of my own, with each commentary refreshed from six tables in turn. They had ties, zeros, losses, ratios, shares, ranges, signs, brackets and articles. All agreed, the prose never changed, and a second refresh changed nothing.
- 6,000 damaged commentaries, tables and word lists. There was no panic, and no refused run wrote anything.
- By hand: the edges of the article rule, odd CSV files, markup around tags, tags in comments and code, links, pipes, and twelve runs at once.
- Size: 100,000 tags took 1.2 s, and 20 rankings of 2,500 cities took 4.3 s.

### Bugs, worst first
Each input follows `<fig defaults month=2026-11 measure=revenue></fig>` and a line break, and uses example/results.csv and words/en.txt. There, revenue rose by 5.1% to 90.2 million. Every run below exits with 0, and flags nothing.

**1. A minus just before a tag is missed, so a rise reads as a fall.**
- Input: `Growth was –<fig growth>2.0%</fig>`, with an en dash, which is read as a minus inside a tag.
- Right answer: refuse it, as with `-` or `−`. NOTES.md says so of any plus or minus straight before a `change` or `growth`, unless it's joined to an earlier word or tag, or starts the file.
- It wrote: `Growth was –<fig growth>5.1%</fig>`.
- Also missed: `&minus;<fig …>`, `-<b><fig …>` and `-<strong><fig …>` (though `-**<fig …>` is refused), `"-<fig …>`, `[-<fig …>`, Markdown's `\-<fig …>`, and `-MXN <fig …>`. A plus is missed in the same way, so Monterrey's fall reads "+-512,480" after `+<b>`.

**2. A scale just after a tag is missed, so a figure reads a million times too large.**
- Input: `<fig total>$91.4</fig> **million**`, or `<fig total>$91.4</fig>M/month`.
- Right answer: refuse it, as with `</fig>** million` or `</fig> million/month`. NOTES.md says so of a scale straight after a `total` or `change`.
- It wrote: "$90,195,471.4 **million**" and "$90,195,471.4M/month".
- Also missed: `</fig>k/day`, `</fig>-million`, `</fig>&#160;million` (though `&nbsp;` is refused), `</fig></a> million`, `</fig>](x) million`, `</fig> <small>million</small>`, and a quotation that wraps before `> million`.

**3. A mistyped `articles` row is ignored.**
- Input: `<fig growth>a 6.4%</fig>`, with a table that goes from 100 to 108. The row is written `articles: a | an`, and "a" and "an" are under `[labels]`, as an older list needed them to be.
- Right answer: refuse the row. NOTES.md says that any row of `[settings]` whose first word is "articles" is that row, and the ticket refuses a malformed one.
- It wrote: "a 8.0%". It does the same for `articles=a|an`.

**4. Clearing a flag in a quotation leaves a ">" in her sentence.**
- Input, as when an editor has wrapped the line after the flag:

      > rose, <fig why assumes=up>[CHECK]
      > thanks</fig>

- Right answer: a reader sees "rose, thanks". NOTES.md lets a line break follow a flag, and clearing it should leave just her words.
- It wrote: `> rose, <fig why assumes=up>> thanks</fig>`, which reads "rose, > thanks".

### For the owner to decide
These also exit with 0, and could mislead a reader. Should any be refused or reported?

Not in README.md's limits:
- **An unknown row under `[settings]` is ignored.** If she uncomments the shipped list's cities but not its `# [cities]` line, they check nothing. A "Nacional" row then doubles revenue to $180.4 million. `article | a | an` is ignored too.
- **A minus before a `total` stays** (NOTES.md). When a loss turns into a profit of 7, `-<fig total>$5</fig>` reads "-$7". A plus stays too, and gives "+-$321,150".
- **A `defaults` tag in a code block or a quotation counts** (NOTES.md, for code). After a quoted October tag, November's total shows October's $85.8 million.
- **A percent sign after a peso tag.** `<fig change>6.4</fig>%` reads "4,404,171.4%".
- **A scale that two figures share.** With each figure tagged, "from $85.8 to $91.4 million" becomes "from $85,791,300.0 to $90.2 million".
- **Words in place of a figure that has an article.** As the ticket asks, "saw a 6.4% rise" becomes "saw from zero rise", with no flag.

In README.md's limits, and still so:
- With no `[cities]`, a "Nacional" row doubles the total.
- A table that's cut inside its last number turns -$321,150 into -$321, and a cell of `1.234` is $1.
- A column of margins is added up, so 21 and 6 make 27.0.
- With the wrong decimal mark, "$980 millones" becomes "$1,250 millones".
- When every city fell, `<fig cities by=growth among=all>…</fig> grew fastest` names the one that fell least, and its `assumes=top` explanation isn't flagged.
- Guadalajara is "fastest-growing" in the month that Mérida grew from zero.
- An article outside its tag gives "a 8.0% rise", and a label after one gives "an further 8%".
- A format that she types over a `like=` is replaced.
- A flag after markup never clears. That includes `\[CHECK\]`, with Markdown's escapes.
