# Notes

## Open questions about the spec
- **What does she write in?** The spec says only "hidden tags". This reads UTF-8 Markdown or HTML, where a `<fig>` tag is hidden from readers. It doesn't read Word files.
- **Is growth from a negative base a percentage?** The spec rules out only zero. A percentage of a loss misleads in the same way, so it's given in words too.
- **Does a city that grew from zero count as the fastest-growing?** It has no rate, so it's left out of rankings by growth, as is a city with a negative base.

## Rules that must always hold
1. "Rose", "fell" and "was flat" agree with the unrounded data.
2. Every ranking agrees with the unrounded data, and a tie is never called a sole lead.
3. Growth from zero is never given as a percentage.
4. My untagged prose stays exactly as I wrote it.
5. A figure is the exact result, rounded once, in the format that I gave it.
6. An explanation whose premise no longer holds is flagged.
7. My commentary is never left half refreshed, and a check never changes it.
