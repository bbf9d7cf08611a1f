# Reviews

## 2027-01-08, at 0304d68

### What I tried
- 72,000 tags of all eight kinds against an exact model of my own, with each commentary refreshed from six tables in turn. They had ties, zeros, losses, ratios, shares, ranges, signs, brackets and articles. All agreed, the prose never changed, and a second refresh changed nothing.
- 6,000 damaged commentaries, tables and word lists. There was no panic, and no refused run wrote anything.
- By hand: the edges of the article rule, odd CSV files, markup around tags, tags in comments and code, links, pipes, and twelve runs at once.
- Size: 100,000 tags took 1.2 s, and 20 rankings of 2,500 cities took 4.3 s.

### Bugs, worst first
Each input follows `<fig defaults month=2026-11 measure=revenue></fig>` and a line break, and uses example/results.csv and words/en.txt. There, revenue rose by 5.1% to 90.2 million. Every run below exits with 0, and flags nothing.

**1. A minus just before a tag is missed, so a rise reads as a fall.**
- Input: `Growth was –<fig growth>2.0%</fig>`, with an en dash, which is read as a minus inside a tag.
- Right answer: refuse it, as with `-` or `−`. NOTES.md says so of any plus or minus straight before a `change` or `growth`, unless it's joined to an earlier word or tag, or starts the file.
- It wrote: `Growth was –<fig growth>5.1%</fig>`.
- Also missed: `&minus;<fig …>`, `-<b><fig …>` and `-<strong><fig …>` (though `-**<fig …>` is refused), `"-<fig …>`, `[-<fig …>`, Markdown's `\-<fig …>`, and `-MXN <fig …>`. A plus is missed in the same way, so Monterrey's fall reads "+-512,480" after `+<b>`.

**2. A scale just after a tag is missed, so a figure reads a million times too large.**
- Input: `<fig total>$91.4</fig> **million**`, or `<fig total>$91.4</fig>M/month`.
- Right answer: refuse it, as with `</fig>** million` or `</fig> million/month`. NOTES.md says so of a scale straight after a `total` or `change`.
- It wrote: "$90,195,471.4 **million**" and "$90,195,471.4M/month".
- Also missed: `</fig>k/day`, `</fig>-million`, `</fig>&#160;million` (though `&nbsp;` is refused), `</fig></a> million`, `</fig>](x) million`, `</fig> <small>million</small>`, and a quotation that wraps before `> million`.

**3. A mistyped `articles` row is ignored.**
- Input: `<fig growth>a 6.4%</fig>`, with a table that goes from 100 to 108. The row is written `articles: a | an`, and "a" and "an" are under `[labels]`, as an older list needed them to be.
- Right answer: refuse the row. NOTES.md says that any row of `[settings]` whose first word is "articles" is that row, and the ticket refuses a malformed one.
- It wrote: "a 8.0%". It does the same for `articles=a|an`.

**4. Clearing a flag in a quotation leaves a ">" in her sentence.**
- Input, as when an editor has wrapped the line after the flag:

      > rose, <fig why assumes=up>[CHECK]
      > thanks</fig>

- Right answer: a reader sees "rose, thanks". NOTES.md lets a line break follow a flag, and clearing it should leave just her words.
- It wrote: `> rose, <fig why assumes=up>> thanks</fig>`, which reads "rose, > thanks".

### For the owner to decide
These also exit with 0, and could mislead a reader. Should any be refused or reported?

Not in README.md's limits:
- **An unknown row under `[settings]` is ignored.** If she uncomments the shipped list's cities but not its `# [cities]` line, they check nothing. A "Nacional" row then doubles revenue to $180.4 million. `article | a | an` is ignored too.
- **A minus before a `total` stays** (NOTES.md). When a loss turns into a profit of 7, `-<fig total>$5</fig>` reads "-$7". A plus stays too, and gives "+-$321,150".
- **A `defaults` tag in a code block or a quotation counts** (NOTES.md, for code). After a quoted October tag, November's total shows October's $85.8 million.
- **A percent sign after a peso tag.** `<fig change>6.4</fig>%` reads "4,404,171.4%".
- **A scale that two figures share.** With each figure tagged, "from $85.8 to $91.4 million" becomes "from $85,791,300.0 to $90.2 million".
- **Words in place of a figure that has an article.** As the ticket asks, "saw a 6.4% rise" becomes "saw from zero rise", with no flag.

In README.md's limits, and still so:
- With no `[cities]`, a "Nacional" row doubles the total.
- A table that's cut inside its last number turns -$321,150 into -$321, and a cell of `1.234` is $1.
- A column of margins is added up, so 21 and 6 make 27.0.
- With the wrong decimal mark, "$980 millones" becomes "$1,250 millones".
- When every city fell, `<fig cities by=growth among=all>…</fig> grew fastest` names the one that fell least, and its `assumes=top` explanation isn't flagged.
- Guadalajara is "fastest-growing" in the month that Mérida grew from zero.
- An article outside its tag gives "a 8.0% rise", and a label after one gives "an further 8%".
- A format that she types over a `like=` is replaced.
- A flag after markup never clears. That includes `\[CHECK\]`, with Markdown's escapes.

## 2027-01-08, second review, at 1584667
The code is as it was for the review above, whose findings aren't repeated here.

### What I tried
- Whether her style survives many refreshes: 4,500 tags through 25 tables in turn, each compared with one direct refresh of the original. They were in English and Spanish, with both decimal marks, semicolon tables and Windows line breaks. Spacing aside, only Title Case differed, as NOTES.md says.
- 100 runs that were sent a kill signal at a random moment, a save that ran out of room, and 40 edits timed around a run. No file was half written, no edit was lost, and permissions stayed. Giving the three files in any wrong order was refused.
- By hand: tags that are wrapped or commented out, slips in the word list, Spanish scales, extreme places and periods, and 28 odd tables, with repeated headings, ragged rows and other separators.
- Size: 200 year-to-date tags on 300,000 rows took 1.3 s. A full league table is slow (see the last item below).

### Bugs, worst first
As above, each input follows `<fig defaults month=2026-11 measure=revenue></fig>` and a line break, and uses example/results.csv and words/en.txt. Every run exits with 0, and flags nothing.

**1. A tag that's wrapped in a Markdown quotation loses the attributes on its second line.** A reversed premise goes unflagged, a tie is called a sole lead, and revenue is given as profit.
- Input, as three separate commentaries, where an editor has wrapped the line at a space:

      > Monterrey did well, <fig why assumes=up
      > city=Monterrey>thanks to grocers</fig>.

      > Refunds were highest in <fig cities
      > measure=refunds>Ciudad de México and Monterrey (tied)</fig>.

      > <fig defaults month=2026-11
      > measure=profit></fig>
      > Profit was <fig total>$10.7 million</fig>.

- Right answer: flag the first, since Monterrey fell, and leave the other two, which are true. In Markdown, the ">" that starts a line belongs to the quotation, and doesn't end the tag. Outside a quotation, the first is flagged with the same line break. A refusal would do too, as a `total` that's wrapped like this gets.
- For the first, it printed "0 updated, 0 flagged", and `--check` passed too.
- The second became "Refunds were highest in Ciudad de México", and `measure=refunds` was deleted from her file.
- The third became "Profit was $90.2 million".

**2. A mistyped `needs` or `assumes` row moves every place in its ranking, so the runner-up is called the leader.** README.md asks her to add these rows to her own list.
- Input: `<fig rank city="Ciudad de México" by=growth among=up>fastest-growing</fig>`. In the word list, that ranking's row lacks its first bar: `needs by=growth among=up | by=growth among=all`.
- Right answer: refuse the row, as with `assumes up`, or write "second fastest-growing", as with the shipped list. The city grew by 4.7%, and Guadalajara by 7.7%.
- It kept "fastest-growing", and printed "0 updated, 0 flagged". It does the same with `needs: by=growth among=up | …` and with `assume | up`. A tag for the true leader becomes the text "needs by=growth among=up".

**3. Her capital is lost for good after a phrase that starts with a digit.** This one is slight.
- Input: `<fig rank city=A>Biggest</fig>`, with a `[rank from top]` of her own: `biggest | joint biggest`, and then `2nd biggest | joint 2nd biggest`. Refresh from a table where A has 1 and B has 2, and then from one where A has 3.
- Right answer: "2nd biggest", and then "Biggest" again. NOTES.md keeps a capital first letter, and README.md says that `like=` is added while the text can't show her style.
- It added no `like=`, and ended with "biggest".

### For the owner to decide
These also exit with 0. Should any be refused or reported?

- **A `cities` tag overwrites whatever it holds,** even in code or a comment (NOTES.md refreshes tags there). If she comments out its two ends to pin a name, `<!-- <fig cities> -->Monterrey<!-- </fig> --> led` becomes one comment, and a reader sees just "led". A sentence that mentions `<fig cities>` and then `</fig>` in backticks loses the words between them. Bold marks or a link inside the tag go too.
- **A `vs=` stays put when she moves the default month on.** With December as the default, `<fig direction vs=2025-11>rose</fig> year on year` still says "rose", though December fell from 200 to 150. A `vs` that's the tag's own month always gives 0.0%, and a later one reverses the direction.
- **Losses read backwards.** Mérida's loss went from 180,000 to 321,150, and is the only one. With `measure=profit`, "largest loss" becomes "fourth largest loss", and "loss grew" becomes "loss shrank".
- **"Highest" is allowed with `among=down`.** With `by=growth among=down`, Monterrey keeps the "highest" growth, as the only city that fell.
- **Brackets outside a tag stay.** Where they mean a fall, `(<fig change>$5</fig>)` shows a rise as "($4,404,171)".
- **A scale that's in a table's heading, or isn't in her list, is missed outside a tag.** `| MXN million | <fig total>91.4</fig> |` gives 90,195,471.4. So does a tag before "mn", "MM", "millions" or "miles de pesos".
- **A spreadsheet's rounding noise breaks a tie.** 887420.2500000001 has the sole lead over 887420.25.
- **Unquoted thousands marks pass if the row has spare columns.** Under `city,month,revenue,,`, the row `A,2026-11,1,234,567` is $1.
- **Comments in the word list.** With a # before the "second largest" row, the second city is "third largest". A note at the end of a row goes into her text: "was flat  # ask Ana".
- **A `defaults` tag in a Markdown comment counts,** though one in `<!-- -->` is refused. After `[//]: # (<fig defaults month=2026-10></fig>)`, November's total shows October's.
- **An old flag never clears,** and `--check` passes with it showing. That happens to `[CHECK]` once her list's flag is `[REVISAR]`, and to one that she has edited to `[CHECK]:`.
- **A full league table is slow.** One `<fig cities place=N by=growth among=all>` for each place took 1.5 s for 400 cities, 12 s for 800 and 106 s for 1,600. One `rank` tag for each of those 1,600 took 1.1 s. I haven't called it a bug, since a commentary is unlikely to list so many.
