
# The examples' ratios, to go at the end of a copy of words/en.txt or words/es.txt.
[ratios]
margin | profit | revenue | percent
margen | profit | revenue | percent
