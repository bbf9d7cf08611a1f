# Monthly commentary figure refresher

Refreshes the figures in your commentary from a table of results, and corrects the words that depend on them, such as rose, fell and largest. It flags explanations that the new numbers no longer support.

    stet build
    cp example/commentary.md tmp/november.md
    tmp/main tmp/november.md example/results.csv words/en.txt

That rewrites the commentary in place, and lists what changed:

    line 4: MX$91.4 million → MX$90.2 million
    line 7: second largest → third largest
    line 8: grew → shrank
    line 9: FLAG: this explanation assumes up, but the result is down
    line 11: by 1,184.6% → from zero
    line 12: Ciudad de México → Ciudad de México and Monterrey (tied)
    …

Add `--check` to see that list and change nothing. The exit code is 1 if something is flagged or a check finds something out of date, 2 if the commentary couldn't be refreshed, and otherwise 0. For Spanish, try example/comentario.md with words/es.txt. All three files have to be UTF-8.

## The commentary
Write in Markdown or HTML, where readers don't see the tags:

    <fig defaults month=2026-11 measure=revenue></fig>
    Revenue <fig direction>rose</fig> <fig growth unsigned>by 6.4%</fig> to <fig total>MX$91.4 million</fig>.

What you put in a tag sets its style: the symbol, scale, decimals and sign of a figure, or the family and capitals of a word. So keep the whole figure inside, including "million", and keep punctuation and bold marks outside.

| Tag | Holds | Also takes |
|-|-|-|
| `defaults` | nothing, and sets `month` and `measure` for the tags after it | |
| `total` | an amount | `city` |
| `change`, `growth` | a difference in pesos, or in percent | `city`, `vs`, `unsigned` |
| `direction` | a word such as rose | `city`, `vs` |
| `rank` | a city's place, such as second largest | `city` (required), `by`, `among`, `vs` |
| `cities` | the names of the cities in a place | `place`, `from`, `by`, `among`, `vs` |
| `tie` | a word that agrees with those names, such as was or were | the same as `cities` |
| `why` | an explanation, or its first words if it has tags of its own | `assumes` (required), `city`, `by`, `among`, `vs` |

- `month=2026-11` or `month=2026-01..2026-11` is the period, and `measure` is a column of the table.
- `city="San Luis Potosí"` picks a city. Without it, a tag is about all cities together.
- `vs=2025-11` is the period to compare with. Without it, that's the period of the same length just before.
- `unsigned` drops the minus sign, for a figure that goes with a direction word.
- `by=change` or `by=growth` ranks by that instead of the total. It needs `among=up` or `among=down`, which rank the cities that moved that way by the size of their move, or `among=all`.
- `place=2` and `from=bottom` pick a place other than first from the top.
- `assumes` is `up`, `down`, `flat`, `top` or `bottom`. While that's false, the explanation starts with a visible `[CHECK]`. To clear it, rewrite the explanation, correct `assumes` and refresh.
- `like="…"` is added for you while a tag's text can't show your style, as when a percentage has become "from zero". It overrides the visible text's style, and goes away when it's no longer needed.

## The results and the word list
The results are a CSV file with columns `city` and `month` (or `ciudad` and `mes`), and one for each measure. Amounts are plain pesos with any number of decimals and no thousands marks: `1234.56`, or `1234,56` if the file is separated by semicolons. Each city needs one row for every month that a tag uses, so give a new city a 0 for the month before its launch.

Copy words/en.txt or words/es.txt, and add your own verbs, rankings, currency labels and scales. If you write 1.234,56, set its `decimal mark` to `comma`.

If a ranking's words say what it's by, give its section a `needs` row, and a `rank` tag that ranks by anything else is refused. If they say which way the city moved, add an `assumes` row, and a city that didn't move that way gets the flag. Without those rows, the words suit any ranking, as "largest" does. So if your list has "fastest-growing", it should have these:

    [rank from top]
    needs   | by=growth among=up | by=growth among=all
    assumes | up
    fastest-growing | joint fastest-growing

## How sure it is
Proved, for any totals:
- From a row of direction words, the one that's picked agrees with the unrounded totals.
- A city's place is one more than the number of cities strictly ahead of it. It gets that place's tied word exactly when another city is level with it. The cities in a place are all found, and if there are several, their names end with your note for a tie.
- Growth from zero or less is written with no digit and no percent sign. Any other rate is exact until it's rounded to the nearest last digit.
- A premise of up, down or flat is objected to exactly when it's false. One of top or bottom passes only for a city that's strictly ahead of the rest. An objection puts the flag before the explanation.
- The new text has the same runs of prose between its tags as the old, byte for byte.
- `--check` writes no file.

Only tested, partly against a separate plain model: reading the table, the word list and the tags, including where each tag ends; adding up the right totals for a tag, and choosing the cities and scores for its ranking; finding a word's row and copying its capitals; writing a figure in your format; and that a crash or a second run never leaves a half-written file.
