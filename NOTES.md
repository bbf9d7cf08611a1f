# Notes

## Open questions about the spec
None.

## Rules that must always hold
These are in the writer's words.

1. "Rose", "fell" and "was flat" agree with the unrounded data.
2. Every ranking agrees with the unrounded data, and a tie is never called a sole lead.
3. Growth from zero is never given as a percentage.
4. My untagged prose stays exactly as I wrote it.
5. A figure is the exact result, rounded once, in the format that I gave it.
6. An explanation is flagged exactly while its premise fails, however it's indented, and flagging and then clearing it gives back just what I wrote.
7. My commentary is never left half refreshed, and a check never changes it.
8. If I list my cities, every refresh uses a table with exactly those cities.
9. Periods of different lengths are never compared unless I say so.
10. A ratio is always one exact sum divided by another, never a sum or an average of ratios, and is rounded only when it's written.
11. Where there's no ratio, no figure, direction or place is given for it.
12. With the `articles` setting, the article just before a figure, inside its tag, agrees with the number as it's written. It never changes the figure's value, rounding or format.
13. Wrapping a tag never silently changes what it's about.
14. No row under `[settings]` is silently ignored.

## Other rules
These are the ones that neither SPEC.md nor README.md gives.

### Tags
- Tags don't nest, so one that holds `<fig` or `</fig`, in any case, is refused.
- Tags in code and comments are refreshed like any other. The comment that a `defaults` tag can't start in runs from a `<!--` to the next `-->`, even if those marks are in other tags or in code. A `<!--` that's never closed hides nothing, and nor does `<!-->`.
- A tag with no `measure` is about the table's only column, and never about a ratio.
- A tag whose words are already right isn't touched, however it's wrapped.

### Figures and words
- Halves round away from zero, and thousands never become millions. A sign follows the unrounded value, so a tiny fall is -0.0%.
- A word keeps her capitals if they're all of it or its first letter, so "Second Largest" becomes "Third largest". A new city takes none from her, since CDMX doesn't show that she wants capitals.
- Tied cities share a place and use up the next ones (1, 1, 3). A Spanish "y" between them becomes "e" before the sound of an i.

### Explanations
- A premise of up or down also fails on a flat result, and one of top or bottom fails on a tie.
- A flag only counts at the start of an explanation, after any indent, and before a plain space, a line break or the tag's end. An indent is any spaces (no-break ones too), tabs and line breaks. A doubled flag stays while its premise fails. Then both go, and any indent before or between them stays.

### Ratios
- A tag needs every number in both sums of its ratio, in each period that it uses, even if a divisor turns out to be zero. So a share needs every city's number.
- A wrong style or an unlisted word is refused even while there's no ratio.
- A ranking's `assumes` row looks at the earlier period even in a ranking by total. With no ratio there, the city keeps its place, but those words become the flag.

### Articles
- Inside a tag, the article is the last one before the number that has a space after it. It may follow a label or an opening bracket, as in "by a 5%" and "(a 5%)", and it's corrected even if it's also under `[labels]`. Any other "a" or "an" in the tag has to be a label, and stays as it is. Its capitals come from her text, so "AN" stays while it's right, but comes back from "A" as "An".
- Before a tag, an article has to be a whole word, so not the end of "Puebla" or "M&A". A wrong one puts no flag in her text.

### Signs and scales beside a tag
- A sign is refused even at the start of the file, or after ":", "=", "~" or a currency symbol. It's prose if it's joined to an earlier word, number or tag, or if a label in lower case and a space follow it, as in "–un <fig …>". Where HTML or a link's bracket comes between, as in `<b>León</b>-`, it's only joined to a figure or a tag.
- The minus of a cost goes by the unrounded amount, and is also allowed before a `total` in pesos that gets the flag for having no ratio.
- Points aren't a scale, so "bps" straight after a tag is only prose.
- For a sign, a scale or an article, `&nbsp;` is a space, and a line that starts with ">" continues the paragraph, even if the line before isn't quoted.

### The table
- A table is refused if it repeats a city and month, or has a row with the word Total or Subtotal in its name. A missing number is an error only if a tag needs it.

### The word list
- Measures and ratios match whatever their case and accents, and words and the name `articles` whatever their case. Units, labels, the other settings' names, and a ratio's "percent" or "amount" have to match exactly.
- A line that starts with # is a comment, except that in a ranking # and a digit is a place, such as #2.
- A word that's in several rows belongs to the first, and has to mean the same in each.
- The `articles` row's two words have only letters, since a digit or a sign would change the figure, and have to differ by more than their case.
- An empty `[cities]` checks nothing, and a city may be listed twice. A name with a bar in it can't be listed.
- A column's name under `[ratios]` may have <, > or a quote.
- A whole number of each unit in `[points]` makes a percentage point. Its names can't also be under `[percent]` or `[units]`.
- The up, down or flat that marks a ranking's row as a mistyped `assumes` may be in any case.
- In the shipped lists, "weakest" and "el/la más débil" are refused with `among=down`, where they would mean the smallest fall.
