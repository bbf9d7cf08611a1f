# Monthly commentary figure refresher

Late adjustments keep changing the numbers after you've written your monthly commentary. This command refreshes its figures from a table of results by city and month, and corrects the words that depend on them, such as rose, fell and largest. It also flags any explanation that the new numbers no longer support. You mark those parts with tags that readers don't see, and write in English or Spanish.

It's proved that your untagged prose never changes, and that each direction word and ranking is chosen from the unrounded data. Reading your files and writing in your format are only tested. [How sure it is](#how-sure-it-is) has the full list.

## Try the example
Run these commands in this folder. They build the program as tmp/main, and refresh a copy of the example.

    stet build
    cp example/commentary.md tmp/november.md
    cat words/en.txt example/ratios.txt > tmp/words.txt
    tmp/main tmp/november.md example/results.csv tmp/words.txt

The last one rewrites tmp/november.md in place, and lists what changed:

    line 4: by 6.4% → by 5.1%
    line 4: MX$91.4 million → MX$90.2 million
    line 5: Monterrey → Guadalajara
    line 7: second largest → third largest
    line 8: grew → shrank
    line 8: by $689,100 → by $512,480
    line 9: thanks to the new grocery partners → [CHECK] thanks to the new grocery partners
    line 9: FLAG: this explanation assumes up, but the result is down
    line 11: by 1,184.6% → from zero
    line 12: Ciudad de México → Ciudad de México and Monterrey (tied)
    line 14: rose → fell
    line 14: by 40 bps → by 133 bps
    line 14: 13.6% → 11.9%
    line 15: 52.9% → 53.6%
    13 updated, 1 flagged

A FLAG line is something for you to look at. Here Monterrey no longer grew, so the reason that was given for its growth now starts with `[CHECK]`.

For Spanish, use example/comentario.md and words/es.txt in place of the English files.

## Your first commentary
You need three files, all in UTF-8: the results, a word list and the commentary.

### 1. Export the results
The results are a CSV file with the columns `city` and `month` (or `ciudad` and `mes`), and one for each measure:

    city,month,revenue
    Guadalajara,2026-10,18950000.00
    Guadalajara,2026-11,20415300.75
    Monterrey,2026-10,20630900.00
    Monterrey,2026-11,20118420.10

Amounts are plain pesos with any number of decimals and no thousands marks. Write `1234.56`, or `1234,56` if the file is separated by semicolons. Each city needs one row for every month that a tag uses, so give a new city a 0 for the month before its launch. Leave out totals, and work out margins and averages as [ratios](#ratios-and-shares).

### 2. Copy a word list
Copy words/en.txt or words/es.txt, and add your own verbs, rankings, currency labels and scales. If you write 1.234,56, set its `decimal mark` to `comma`. Then list your cities at the end, with bars or line breaks between them:

    [cities]
    Guadalajara | Monterrey

A table is then refused, with the city's name, if it has one that you haven't listed or no row at all for one that you have. Without the list, a subtotal called "Nacional" counts as a city, and a table that has lost a city just gives a smaller total.

### 3. Tag the commentary
Write in Markdown or HTML. Start with a `defaults` tag for the month and the measure, and put a tag around each figure or word that depends on the results:

    <fig defaults month=2026-11 measure=revenue></fig>
    Revenue <fig direction>rose</fig> <fig growth unsigned>by 6.4%</fig> to <fig total>MX$91.4 million</fig>.

What you put in a tag sets its style: the symbol, scale, decimals and sign of a figure, or the family and capitals of a word. So keep the whole figure inside, including its sign and "million", and keep punctuation and bold marks outside.

### 4. Refresh it

    tmp/main commentary.md results.csv words.txt

With the files above, a reader now sees "Revenue rose by 2.4% to MX$40.5 million." Run it again after each adjustment, or add `--check` to see the list of changes without making them.

If any tag is wrong, as when its word or scale isn't in your list, the program says which and writes nothing. The exit code is then 2, as it is whenever the commentary couldn't be refreshed. It's 1 if something is flagged or a check finds something out of date, and otherwise 0.

## The tags
There are nine kinds of tag.

| Tag | Holds | Also takes |
|-|-|-|
| `defaults` | nothing, and sets `month` and `measure` for the tags after it. It's refused in a `<!-- comment -->` | |
| `total` | an amount, or a percentage for a percent ratio | `city` |
| `change`, `growth` | a difference in pesos or points, or in percent | `city`, `vs`, `unsigned` |
| `direction` | a word such as rose | `city`, `vs` |
| `rank` | a city's place, such as second largest | `city` (required), `by`, `among`, `vs` |
| `cities` | the names of the cities in a place | `place`, `from`, `by`, `among`, `vs` |
| `tie` | a word that agrees with those names, such as was or were | the same as `cities` |
| `why` | an explanation, or its first words if it has tags of its own | `assumes` (required), `city`, `by`, `among`, `vs` |

These attributes say what a tag is about.
- `month=2026-11` or `month=2026-01..2026-11` is the period, and `measure` is a column of the table, or one of your ratios.
- `city="San Luis Potosí"` picks a city. Without it, a tag is about all cities together.
- `share` makes any tag but `defaults` about the city's share of the measure.
- `vs=2025-11` is the period to compare with. Without it, that's the period of the same length just before.
- `uneven` lets `vs` have a different number of months from the tag's period, which is otherwise refused. It only goes on a tag that has `vs`.
- `unsigned` drops the minus sign, for a figure that goes with a direction word.
- `by=change` or `by=growth` ranks by that instead of the total. It needs `among=up` or `among=down`, which rank the cities that moved that way by the size of their move, or `among=all`, which ranks from the biggest rise down to the biggest fall.
- `place=2` and `from=bottom` pick a place other than first from the top.
- `assumes` is `up`, `down`, `flat`, `top` or `bottom`. While that's false, the explanation starts with a visible `[CHECK]`, after any indent. To clear it, rewrite the explanation, correct `assumes` and refresh.
- `like="…"` is added for you while a tag's text can't show your style, as when a percentage has become "from zero". It overrides the visible text's style, and goes away when it's no longer needed.

A tag may wrap, but its opening `<fig …>` can't end at a ">" that's first on its line, since that may belong to a quotation. That's refused, in HTML too. An explanation's own words may still wrap in a quotation.

## Ratios and shares
Don't keep a column of margins or averages, since a column is added up. Name the ratio in your word list instead:

    [ratios]
    # name | column | divided by column | percent or amount
    margin        | profit  | revenue | percent
    average order | revenue | orders  | amount

    [points]
    # how many make a percentage point | singular | plural
    1   | pp | pp
    100 | bp | bps

The shipped lists already have `[points]`. Any tag can then use the ratio, and a share needs no row:

    The margin <fig direction measure=margin>fell</fig> <fig change measure=margin unsigned>133 bps</fig>.
    The average order was <fig total measure="average order">$234.38</fig>.
    Monterrey had <fig total share city=Monterrey measure=revenue>22.3%</fig> of revenue.

Each of a ratio's two columns is added up over the tag's cities and months, and only then divided. A ratio beats a column of the same name, but its own two parts are always columns.

A share is a percent ratio: the city's measure divided by that of all cities, in the same period. It may be negative or over 100%. Its measure has to be a column, and it needs `city` on any tag but `cities` and `tie`.

| Tag | For a percent ratio or a share | For an amount ratio |
|-|-|-|
| `total` | a percentage | an amount |
| `change` | points, so 20% to 21% is 1 pp | an amount |
| `growth` | a percentage, so 20% to 21% is 5% | a percentage |

Any other style is refused. Direction words, rankings and explanations go by the exact ratio.

Where the divisor adds up to zero or less, as before a launch, there's no ratio. A figure or a direction word that uses that period becomes your flag, and returns in your style once there's a ratio. An explanation that assumes up, down or flat is flagged, and the city takes no part in a ranking. Its numbers still count towards the ratio for all cities.

## More about the word list
`[settings]` has only these rows, and any other is refused: `decimal mark`, `and`, `tied`, `flag`, `from zero`, `still zero`, `from negative` and the optional `articles`.

A peso figure with exactly three decimals, such as "$1.250 millones", is refused, since that usually means the wrong decimal mark. Percentages and points may have three.

Cities' names match whatever their case and accents, and their spelling and order in the commentary come from the table.

If a ranking's words say what it's by, give its section a `needs` row, and a `rank` tag that ranks by anything else is refused. If they say which way the city moved, add an `assumes` row, and a city that didn't move that way gets the flag. Without those rows, the words suit any ranking. So if your list has "fastest-growing", it should have these:

    [rank from top]
    needs   | by=growth among=up | by=growth among=all
    assumes | up
    fastest-growing | joint fastest-growing

Any other row of a ranking is refused if it has an "=" or its last cell is just up, down or flat, so that a mistyped one isn't taken for a place.

The shipped lists refuse "largest", "smallest", "highest", "lowest", "el/la mayor" and "el/la menor" with `among=all`, which would give "the largest decrease" to the city that fell least. Use `among=up` or `among=down`, or write "fastest-growing", "weakest", "el/la de mayor crecimiento" or "el/la más débil". If your copy of a list has no `needs` rows for those words, copy them in.

## "A" or "an"
Put the article inside a `total`, `change` or `growth` tag, with a space after it:

    Revenue saw <fig growth unsigned>a 6.4%</fig> rise.

It then becomes the one that suits the refreshed figure, as in "an 8.2% rise". That needs this optional row under `[settings]`, with two different single words. words/en.txt has it, so add it to an older copy of your own. Neither word has to be under `[labels]`.

    articles | a | an

- The second word is for a number whose whole part starts with 8, or is 11 or 18, alone or followed by groups of three digits: 85, 11.9, 18,500 and 11000. Any other number gets the first: 0.8, 110 and 1,800.
- It goes by the number as it's written, so 7.96% is "an 8.0%" or "a 7.96%".
- A symbol or a label before the number doesn't count: "an $8.2 million", "a MXN 5.0 million".
- A figure with a plus, a minus or brackets gets the first: "a -8.0%".
- Your capital and your spacing stay, so "A" becomes "An".

A wrong article is an update like any other, even if the number was right. When a figure gives way to your flag or to "from zero", its article goes with it, and returns with it.

An article just before the tag is your prose, so it's never changed. If it doesn't suit the refreshed number, the report says so on every run, and the exit code is 1:

    line 2: FLAG: "a" before this tag doesn't suit its figure

That looks past only spaces, one line break, and bold and italic marks. There's no such line if the tag shows no number, or has its own article.

## Beside a tag
A sign or a scale that's left outside a tag would be read with the new figure, so the tag is refused.
- **A sign can't come before a `total`, `change` or `growth`.** That means a plus or any minus, including an en dash. One of your labels may come between, as in `-MXN <fig …>`, and a quote or a bracket may come first. To show a cost, you may put a minus before a `total` in pesos, while that amount isn't negative.
- **A scale from your `[units]` can't follow a `total` or `change`.** It's found past any spaces and one line break, or joined by a hyphen. That includes "M/month".

Both checks look past bold and italic marks, a link's brackets and address, comments, and HTML within a line, such as `<small>` or `</a>`. They read `&minus;`, `&#160;` and `\-` as a reader sees them, and pass over the ">" of a wrapped quotation.

These stay prose: a bullet, a range such as `2–<fig …>`, an em dash, a dash with a space after it, "M.N.", "M&A", a slash between single letters ("m/m"), and anything in another cell or paragraph. [Limits](#limits) says what's still missed.

## Limits
The program reads Markdown and HTML, but not Word files. A league table of hundreds of `cities` tags is slow, whereas one of `rank` tags isn't.

The rest of these limits can leave a wrong word or figure, and you get no warning of them.

### In the results
- Without `[cities]`, a subtotal is only noticed by the word Total or Subtotal, and a lost city isn't noticed unless a tag names it. So list your cities.
- A column of margins or averages is added up like any other, unless a ratio has its name.
- A table needn't end with a line break, so one that's cut short inside its last number gives a smaller number.
- A thousands mark can be misread. `1.234` in a table with commas, or `1,234` in one with semicolons, is a little over one peso. Unquoted thousands marks also pass in a row with spare columns, so under `city,month,revenue,,` the row `A,2026-11,1,234,567` is one peso.
- A spreadsheet's rounding noise breaks a tie, so 887420.2500000001 has the sole lead over 887420.25.

### In the word list
- The wrong decimal mark is missed if a figure doesn't show it. With `point`, "$980 millones" can become "$1,250 millones", and "1.250%" is a little over one percent.
- A ranking with no `needs` or `assumes` row suits any tag, so a list without them lets "fastest-growing" rank by total, and "smallest" go with `among=all`.
- If you comment out a place in a ranking, the later ones move up, so the second city can be called "third largest".
- A note at the end of a row is part of its last word, so "was flat  # ask Ana" goes into your text. Give a comment a line of its own.

### In a tag
- A `vs=` stays put when you move the default month on, so move it too.
- A `defaults` tag counts even in code, a quotation or a Markdown comment such as `[//]: # (…)`.
- A `cities` tag overwrites whatever it holds, including bold marks and links, and even in code or a comment.
- An edit to a tag that has `like=` is replaced, and listed like any other change. Delete the `like=` to keep your style.
- A capital is lost after a phrase such as "2nd biggest", so "Biggest" comes back as "biggest".

### In rankings and direction words
- Losses rank and move as signed numbers. The largest loss comes last, and a loss that deepens "shrank".
- "Highest" is allowed with `among=down`, where it means the biggest fall. A `cities`, `tie` or `why` tag may always have `among=all`, so check your words around it.
- Growth from zero or a negative base is given in words, and that city stays out of rankings by growth. So another city is "fastest-growing" in the month of a launch.

### Around a figure
- A minus that's left outside a loss looks just like a cost, so `-<fig total>$5</fig>` reads "-$7" once there's a profit of 7. Keep a loss's minus inside the tag.
- A sign outside a tag is missed if it's joined to the word before it, has a space after it, or comes before a bracket or an unlisted currency. So are the word "minus" and brackets that mean a loss.
- A scale outside a tag is missed if it isn't under `[units]`, or if it's in round brackets, after a currency or a `<br>`, in a table's heading or shared with a later figure. So is a percent sign after a peso tag.
- An article is missed if it's further from its tag, as in `a $<fig …>` or `a [<fig …>`. Move it inside.
- An article goes by the number even if a label comes between them, so if "further" is a label, you can get "an further 8%". Keep both words outside the tag.
- Words that replace a figure may not fit your sentence, so "saw a 6.4% rise" can become "saw from zero rise".

### In a flagged explanation
- An old or edited flag never clears. That happens to `[CHECK]` once your list's flag is `[REVISAR]`, and to one that you've changed to `[CHECK]:`.
- A flag after markup, such as `**`, `&nbsp;` or a quotation's ">", counts as one of your own words, and isn't cleared.
- If a quotation wraps just after a flag, clearing the flag joins the two lines, and leaves the ">" in your sentence.

## How sure it is
These are proved for any commentary that's refreshed, whatever the table and the word list.
- **Sums.** Each tag adds up the numbers for its own city, measure and months. Where it names no measure or month, those come from the last `defaults` tag before it.
- **Your cities.** If you list any, the table has exactly those.
- **Periods.** The two that a tag compares have the same number of months, unless it has `uneven`.
- **Ratios and shares.** Each is one exact sum divided by another, and the rules below go by that value. If every city has a ratio, the one for all cities is never above the highest of them.
- **No ratio.** A figure or a direction word gets the flag exactly when a divisor that it uses is zero or less. Such a city is in no ranking that uses that period, and no premise about that ratio holds.
- **Direction words.** The tag gets the up, down or flat phrase of its row, as the unrounded values say.
- **Ranks.** The tag gets the phrase for the city's place, so with two cities ahead, it's third. It gets the tied phrase exactly when another city is level. The words are never used for a ranking that their `needs` row leaves out. The tag gets the flag if the city isn't in the ranking, didn't move as the words assume, or has a place that your list has no phrase for.
- **Leaders.** A `cities` tag names every city in its place, and if there are several, ends with your note for a tie. A `tie` tag gets its tied word exactly when there are several. An empty place gets the flag.
- **Figures.** Each is written from the exact total, ratio, change or growth, and in pesos, percent or points, as its tag needs. Growth from zero or less gets your words for that case, with no digit and no percent sign.
- **Articles.** With the `articles` row, an article that's found inside a figure's tag becomes the one that suits the written sign and digits. Correcting it changes nothing else in the figure. Finding the article is only tested.
- **Explanations.** An explanation starts with the flag, after any indent, exactly while what it assumes is false. Your own words and indent don't change, so flagging and then clearing it gives back just what you wrote.
- **Prose.** Everything outside your tags stays the same, byte for byte. No `<fig …>`, even in capitals, is passed over as prose, and no tag runs past its first `</fig>`. No opening `<fig …>` ends at a ">" that starts a line, after any spaces or tabs.
- **The run.** It saves at most once, and only the whole refreshed text. `--check` writes no file. The report has a line for each changed text, each flagged tag and each wrong article that was found before a tag, and its exit code is 1 if there's any such flag or article.

A tag keeps your spaces and line breaks around its new words. Every run checks that nothing else is kept with them.

These jobs are only tested, so a mistake in one could still give a wrong word or figure:
- Reading the table, the word list, a tag's attributes and a period, and matching a name or a word. That includes refusing an unknown setting or a mistyped `needs` or `assumes` row, and reading a wrapped tag's attributes.
- Reading your format, and writing a figure's sign, digits and scale in it, in the same way with or without an article. Only the arithmetic of rounding is proved.
- Writing the chosen word or article in your capitals. The proofs say which word is chosen, but not that this step keeps it.
- Keeping your spacing, a tag's attributes and its `like=` for the next refresh, and writing the "and" between tied cities.
- That a tag which needs a missing number is refused, and never counts it as 0. That's only proved of the step that adds up.
- That a valid commentary is accepted, and that one is refused for pesos with three decimals or for a `defaults` tag in a comment.
- Refusing a sign or a scale just outside a tag, and finding a wrong article there. Some are missed (see Limits), so check that yours are inside.
- That a run without `--check` does save your commentary, that it reports on what it saved, and the wording of that report.
- That a crash or a second run never leaves a half-written file.

Totals, ratios, shares, rankings, figures and articles are also compared with separate plain models, on generated inputs.

The program can't tell what a word means. Tests check each phrase's column and each unit's size in words/en.txt and words/es.txt, but nothing checks that in your own list, or that your untagged words suit the tag beside them.

## Working on the program
`stet prove` checks the proofs, and `stet test --scripts` runs the tests. NOTES.md has the rules that must always hold, and the smaller ones that this page leaves out.

src/main.stet is the command, and src/refresh.stet walks over the tags. For each one, src/stray.stet checks what stands beside it, src/choice.stet looks up its facts, and src/wording.stet writes its words.

What each tag has to say is stated in src/promises.stet and src/truth.stet. They repeat the code on purpose, as do src/model.tests and src/vocabulary.tests, so that one slip can't change both.

A rule's tests are beside its module, as in src/article.tests, src/ranking.tests and src/ratio.tests. Those of explanations are in src/premise.tests. They share src/helpers.tests, and the helpers in src/main.tests that run the whole command.
