# Notes

## Open questions about the spec
None.

## Rules that must always hold
1. "Rose", "fell" and "was flat" agree with the unrounded data.
2. Every ranking agrees with the unrounded data, and a tie is never called a sole lead.
3. Growth from zero is never given as a percentage.
4. My untagged prose stays exactly as I wrote it.
5. A figure is the exact result, rounded once, in the format that I gave it.
6. An explanation is flagged exactly while its premise fails, however it's indented, and flagging and then clearing it gives back just what I wrote.
7. My commentary is never left half refreshed, and a check never changes it.
8. If I list my cities, every refresh uses a table with exactly those cities.
9. Periods of different lengths are never compared unless I say so.
10. A ratio is always one exact sum divided by another, never a sum or an average of ratios, and is rounded only when it's written.
11. Where there's no ratio, no figure, direction or place is given for it.
12. With the `articles` setting, the article just before a figure, inside its tag, agrees with the number as it's written.
13. An article never changes a figure's value, rounding or format.
14. Wrapping a tag never silently changes what it's about.
15. No row under `[settings]` is silently ignored.

## Other rules
- She writes in UTF-8 Markdown or HTML, where a `<fig>` tag is hidden from readers.
- Growth from a negative base is given in words. A city with no rate, because its base is zero or less, stays out of rankings by growth.
- A ranking with no `needs` or `assumes` row suits any tag.
- A table needn't end with a line break. Its decimal mark is never taken for a thousands mark, even before three digits.
- `like=` beats an edit to the tag's text, so a word or a format that she types there is replaced, and reported, until she deletes the `like=`.
- Halves round away from zero. A sign follows the unrounded value, so a tiny fall is -0.0%.
- Spaces and line breaks at the ends of a tag's text stay. A text whose words are already right isn't touched, however it's wrapped.
- A word keeps her capitals if they're all of it or its first letter, so "Second Largest" becomes "Third largest". A new city is spelled as the table has it, since CDMX doesn't show that she wants capitals.
- A figure keeps its scale: thousands never become millions.
- Tied cities share a place and use up the next ones (1, 1, 3). They're named in the table's order.
- If no words would be true, a ranking tag shows the flag instead: nobody holds the place, the city takes no part in the ranking or didn't move as its words assume, or the word list doesn't reach its place.
- In the shipped lists, "largest", "smallest", "highest", "lowest", "el/la mayor" and "el/la menor" are refused with `among=all`, where the biggest fall comes last.
- In the shipped lists, "weakest" and "el/la más débil" are refused with `among=down`, where they would mean the smallest fall.
- A premise of up or down also fails on a flat result, and one of top or bottom fails on a tie.
- A flag only counts at the start of an explanation, after any indent, and before a plain space, a line break or the tag's end. Anywhere else it's one of her own words. An indent is any spaces (no-break ones too), tabs and line breaks.
- A doubled flag stays while its premise fails. Then both go, and any indent before or between them stays.
- If any tag is wrong, nothing is written. That includes a word or a scale that isn't in the word list, and a peso figure with exactly three decimals, whatever its scale, which suggests the wrong decimal mark.
- A `total` or `change` is refused if a scale such as "million" comes straight after its tag, as a reader sees it. A line that starts with ">" continues the paragraph, even if the line before isn't quoted.
- A `total`, `change` or `growth` is refused if a plus or any minus comes straight before it, as a reader sees it, even at the start of the file. The exception is a minus before a `total` in pesos whose unrounded amount isn't negative, or which gets the flag for having no ratio.
- A sign that's joined to an earlier word, number or tag is left alone, as in a range. But where HTML or a link's bracket comes between them, as in `<b>León</b>-`, it's only joined to a figure or a tag.
- A label may stand between a sign and its tag. One in lower case with a space after it, as in "–un <fig …>", makes the dash prose.
- A table is refused if it repeats a city and month, or has a row with the word Total or Subtotal in its name. A missing row or number is an error only if a tag needs it.
- Cities and measures match whatever their case and accents. Words match whatever their case, and units and labels have to match exactly.
- An empty `[cities]` checks nothing, and a city may be listed twice. A name with a bar in it can't be listed.
- A line of the word list that starts with # is a comment, except that in a ranking # and a digit is a place, such as #2.
- In a ranking, a row that has an "=", or whose last cell is just up, down or flat, in any case, is refused unless it's a well-formed `needs` or `assumes` row.
- A word that's in several rows of the word list belongs to the first, and has to mean the same in each.
- Tags don't nest, and those in code blocks and comments are refreshed like any other. A tag that holds `<fig` or `</fig`, in any case, is refused.
- But a `defaults` tag that starts between a `<!--` and the next `-->` is refused, even if those marks are in other tags or in code. A `<!--` that's never closed hides nothing, and nor does `<!-->`.
- A tag whose opening `<fig …>` ends at a ">" that's first on its line, after any indent, is refused, in HTML too.
- A Spanish "y" between tied cities becomes "e" before the sound of an i.
- A tag needs every number in both sums of its ratio, in each period that it uses, even if a divisor turns out to be zero. So a share needs every city's number.
- A wrong style or an unlisted word is refused even while there's no ratio.
- A tag with no `measure` is about the table's only column, and never about a ratio.
- A ranking's `assumes` row looks at the earlier period even in a ranking by total. With no ratio there, the city keeps its place, but those words become the flag.
- In `[ratios]`, "percent" and "amount" have to match exactly, and two names are the same whatever their case and accents. A column's name may have <, > or a quote.
- A whole number of each unit in `[points]` makes a percentage point. Its names can't also be under `[percent]` or `[units]`.
- Points aren't a scale, so "bps" straight after a tag is only prose.
- A figure's article is the last one before its number that has a space after it. It may follow a label or an opening bracket, as in "by a 5%" and "(a 5%)". Any other "a" or "an" in the tag has to be a label, and stays as it is.
- With the `articles` row, an article just before a figure's tag is reported as a flag if it doesn't suit the refreshed number, unless the tag shows no number or has its own article. It's never corrected, and no flag goes into her text.
- That article is a whole word, so not the end of "Puebla" or "M&A". Only spaces, one line break, and bold and italic marks may follow it. A space may be written `&nbsp;`, and a line break may have a quotation's ">".
- An article that's also under `[labels]` is still corrected.
- An article's capitals come from her text, and not from the word list. "AN" stays while it's right, but once it has become "A", it comes back as "An".
- A row under `[settings]` that isn't one of the eight settings is refused. Their names have to match exactly, but "articles" may be in any case.
- The `articles` row's two words have only letters, since a digit or a sign would change the figure, and have to differ by more than their case.
