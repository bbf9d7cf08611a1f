# An English word list to copy and make your own.

[settings]
# The decimal mark is point for 1,234.56, or comma for 1.234,56.
decimal mark  | point
and           | and
tied          | (tied)
flag          | [CHECK]
from zero     | from zero
still zero    | at zero
from negative | from a negative base
# Inside a figure's tag, either word becomes the one that suits it: a 6.4% rise, an 8.2% rise.
articles      | a | an

# List your cities like this, without the #, and a table with a subtotal or a lost city is refused.
# [cities]
# Ciudad de México | Guadalajara
# Monterrey | Mérida

# Name your ratios like this, without the #, and measure= can use them.
# Each row is: name | column | divided by column | percent or amount
# [ratios]
# margin        | profit  | revenue | percent
# average order | revenue | orders  | amount

[percent]
% | percent | per cent

[points]
# how many make a percentage point | singular | plural
1   | percentage point | percentage points
1   | pp               | pp
100 | basis point      | basis points
100 | bp               | bps

[units]
# pesos | singular | plural
1          | peso     | pesos
1000       | thousand | thousand
1000       | k        | k
1000       | K        | K
1000000    | million  | million
1000000    | m        | m
1000000    | M        | M
1000000000 | billion  | billion
1000000000 | bn       | bn

[labels]
# Single words and symbols that may stand in a figure, and don't affect its value.
$ | MX$ | COL$ | ₱ | MXN | COP | ARS | CLP | PHP | pesos | by

[direction]
# up | down | unchanged
rose        | fell       | was flat
grew        | shrank     | held steady
increased   | decreased  | was unchanged
climbed     | dropped    | stayed level
up          | down       | flat
above       | below      | level with
higher than | lower than | the same as
an increase | a decrease | no change

[tie]
# one city | several cities
was    | were
is     | are
market | markets
led    | shared the lead

# Each ranking has a row for each place in turn: alone | tied
# If its words only suit some tags, a "needs" row lists those. If they say which way the city
# moved, an "assumes" row says so too.

[rank from top]
# With among=all, the city that fell least would have "the largest decrease".
needs | by=total | by=change among=up | by=change among=down | by=growth among=up | by=growth among=down
largest         | joint largest
second largest  | joint second largest
third largest   | joint third largest
fourth largest  | joint fourth largest
fifth largest   | joint fifth largest
sixth largest   | joint sixth largest
seventh largest | joint seventh largest
eighth largest  | joint eighth largest
ninth largest   | joint ninth largest
tenth largest   | joint tenth largest

[rank from top]
needs | by=total | by=change among=up | by=change among=down | by=growth among=up | by=growth among=down
highest         | joint highest
second highest  | joint second highest
third highest   | joint third highest
fourth highest  | joint fourth highest
fifth highest   | joint fifth highest
sixth highest   | joint sixth highest
seventh highest | joint seventh highest
eighth highest  | joint eighth highest
ninth highest   | joint ninth highest
tenth highest   | joint tenth highest

[rank from top]
needs   | by=growth among=up | by=growth among=all
assumes | up
fastest-growing         | joint fastest-growing
second fastest-growing  | joint second fastest-growing
third fastest-growing   | joint third fastest-growing
fourth fastest-growing  | joint fourth fastest-growing
fifth fastest-growing   | joint fifth fastest-growing
sixth fastest-growing   | joint sixth fastest-growing
seventh fastest-growing | joint seventh fastest-growing
eighth fastest-growing  | joint eighth fastest-growing
ninth fastest-growing   | joint ninth fastest-growing
tenth fastest-growing   | joint tenth fastest-growing

[rank from bottom]
needs | by=total | by=change among=up | by=change among=down | by=growth among=up | by=growth among=down
smallest         | joint smallest
second smallest  | joint second smallest
third smallest   | joint third smallest
fourth smallest  | joint fourth smallest
fifth smallest   | joint fifth smallest
sixth smallest   | joint sixth smallest
seventh smallest | joint seventh smallest
eighth smallest  | joint eighth smallest
ninth smallest   | joint ninth smallest
tenth smallest   | joint tenth smallest

[rank from bottom]
needs | by=total | by=change among=up | by=change among=down | by=growth among=up | by=growth among=down
lowest         | joint lowest
second lowest  | joint second lowest
third lowest   | joint third lowest
fourth lowest  | joint fourth lowest
fifth lowest   | joint fifth lowest
sixth lowest   | joint sixth lowest
seventh lowest | joint seventh lowest
eighth lowest  | joint eighth lowest
ninth lowest   | joint ninth lowest
tenth lowest   | joint tenth lowest

[rank from bottom]
# With among=down, the bottom city is the one that fell least.
needs | by=total | by=change among=up | by=change among=all | by=growth among=up | by=growth among=all
weakest         | joint weakest
second weakest  | joint second weakest
third weakest   | joint third weakest
fourth weakest  | joint fourth weakest
fifth weakest   | joint fifth weakest
sixth weakest   | joint sixth weakest
seventh weakest | joint seventh weakest
eighth weakest  | joint eighth weakest
ninth weakest   | joint ninth weakest
tenth weakest   | joint tenth weakest
