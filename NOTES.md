# Notes

## Open questions about the spec
- **What does she write in?** The spec says only "hidden tags". This reads UTF-8 Markdown or HTML, where a `<fig>` tag is hidden from readers. It doesn't read Word files.
- **Is growth from a negative base a percentage?** The spec rules out only zero. A percentage of a loss misleads in the same way, so it's given in words too.
- **Does a city that grew from zero count as the fastest-growing?** It has no rate, so it's left out of rankings by growth, as is a city with a negative base.
- **How does it know what a ranking's words mean?** Only from the `needs` and `assumes` rows of her word list. A ranking that has neither is taken to suit any tag, so a list that was copied from words/en.txt without them still lets "fastest-growing" rank by total.

## Rules that must always hold
1. "Rose", "fell" and "was flat" agree with the unrounded data.
2. Every ranking agrees with the unrounded data, and a tie is never called a sole lead.
3. Growth from zero is never given as a percentage.
4. My untagged prose stays exactly as I wrote it.
5. A figure is the exact result, rounded once, in the format that I gave it.
6. An explanation whose premise no longer holds is flagged.
7. My commentary is never left half refreshed, and a check never changes it.

## Other rules
- Halves round away from zero. A sign follows the unrounded value, so a tiny fall is -0.0%.
- Spaces and line breaks at the ends of a tag's text stay. A text whose words are already right isn't touched, however it's wrapped.
- A figure keeps its scale: thousands never become millions.
- Tied cities share a place and use up the next ones (1, 1, 3). They're named in the table's order.
- If no words would be true, a ranking tag shows the flag instead: nobody holds the place, the city takes no part in the ranking or didn't move as its words assume, or the word list doesn't reach its place.
- In words/en.txt, "weakest" is refused with `among=down`, where it would mean the smallest fall.
- A premise of up or down also fails on a flat result, and one of top or bottom fails on a tie.
- A flag only counts at the very start of an explanation, before a space, a line break or the tag's end. Anywhere else it's one of her own words.
- If any tag is wrong, nothing is written. That includes a word or a scale that isn't in the word list, and a peso figure with exactly three decimals, which suggests the wrong decimal mark.
- A `total` or `change` is refused if a scale such as "million" comes straight after its tag, and a `change` or `growth` if a plus or minus comes straight before it. A minus before a `total` is her own, as when she shows a cost.
- A table is refused if it repeats a city and month, or has a row with the word Total or Subtotal in its name. A missing row or number is an error only if a tag needs it.
- Cities and measures match whatever their case and accents. Words match whatever their case, and units and labels have to match exactly.
- A line of the word list that starts with # is a comment, except that in a ranking # and a digit is a place, such as #2.
- A word that's in several rows of the word list belongs to the first, and has to mean the same in each.
- Tags don't nest, and those in code blocks and comments are refreshed like any other. A tag that holds `<fig` or `</fig`, in any case, is refused.
- A Spanish "y" between tied cities becomes "e" before the sound of an i.
