# Una lista de palabras en español, para copiar y adaptar.

[settings]
# El separador decimal es point para 1,234.56, o comma para 1.234,56.
decimal mark  | point
and           | y
tied          | (en empate)
flag          | [REVISAR]
from zero     | desde cero
still zero    | en cero
from negative | desde una base negativa

# Enumera tus ciudades así, sin el #, y se rechazará una tabla con un subtotal o sin alguna de ellas.
# [cities]
# Ciudad de México | Guadalajara
# Monterrey | Mérida

# Define tus razones así, sin el #, y podrás usarlas en measure=.
# Cada fila es: nombre | columna | dividida entre la columna | percent (porcentaje) o amount (importe)
# [ratios]
# margen          | profit  | revenue | percent
# pedido promedio | revenue | orders  | amount

[percent]
% | por ciento

[points]
# cuántos hacen un punto porcentual | singular | plural
1   | punto porcentual | puntos porcentuales
1   | pp               | pp
100 | punto base       | puntos base
100 | punto básico     | puntos básicos
100 | pb               | pb

[units]
# pesos | singular | plural
1             | peso         | pesos
1000          | mil          | mil
1000000       | millón       | millones
1000000       | M            | M
1000000       | mdp          | mdp
1000000000    | mil millones | mil millones
1000000000    | mmdp         | mmdp
1000000000000 | billón       | billones

[labels]
# Palabras sueltas y símbolos que pueden acompañar a una cifra sin cambiar su valor.
$ | MX$ | COL$ | MXN | COP | ARS | CLP | M.N. | de | pesos | un | en

[direction]
# sube | baja | sin cambio
subió      | bajó         | se mantuvo
subieron   | bajaron      | se mantuvieron
creció     | cayó         | se mantuvo
crecieron  | cayeron      | se mantuvieron
aumentó    | disminuyó    | se mantuvo
aumentaron | disminuyeron | se mantuvieron
por encima | por debajo   | al nivel
un aumento | una caída    | una variación nula

[tie]
# una ciudad | varias ciudades
fue    | fueron
es     | son
tuvo   | tuvieron
lideró | compartieron el liderazgo

# Cada clasificación tiene una fila por lugar, en orden: sin empate | con empate
# Si sus palabras solo sirven para ciertas etiquetas, una fila "needs" las enumera. Si dicen hacia
# dónde se movió la ciudad, una fila "assumes" también lo indica.

[rank from top]
# Con among=all, la ciudad que menos cayó tendría "el mayor descenso".
needs | by=total | by=change among=up | by=change among=down | by=growth among=up | by=growth among=down
el mayor         | (en empate) el mayor
el segundo mayor | (en empate) el segundo mayor
el tercer mayor  | (en empate) el tercer mayor
el cuarto mayor  | (en empate) el cuarto mayor
el quinto mayor  | (en empate) el quinto mayor
el sexto mayor   | (en empate) el sexto mayor
el séptimo mayor | (en empate) el séptimo mayor
el octavo mayor  | (en empate) el octavo mayor
el noveno mayor  | (en empate) el noveno mayor
el décimo mayor  | (en empate) el décimo mayor

[rank from top]
needs | by=total | by=change among=up | by=change among=down | by=growth among=up | by=growth among=down
la mayor         | (en empate) la mayor
la segunda mayor | (en empate) la segunda mayor
la tercera mayor | (en empate) la tercera mayor
la cuarta mayor  | (en empate) la cuarta mayor
la quinta mayor  | (en empate) la quinta mayor
la sexta mayor   | (en empate) la sexta mayor
la séptima mayor | (en empate) la séptima mayor
la octava mayor  | (en empate) la octava mayor
la novena mayor  | (en empate) la novena mayor
la décima mayor  | (en empate) la décima mayor

[rank from top]
needs   | by=growth among=up | by=growth among=all
assumes | up
el de mayor crecimiento         | (en empate) el de mayor crecimiento
el segundo de mayor crecimiento | (en empate) el segundo de mayor crecimiento
el tercero de mayor crecimiento | (en empate) el tercero de mayor crecimiento
el cuarto de mayor crecimiento  | (en empate) el cuarto de mayor crecimiento
el quinto de mayor crecimiento  | (en empate) el quinto de mayor crecimiento
el sexto de mayor crecimiento   | (en empate) el sexto de mayor crecimiento
el séptimo de mayor crecimiento | (en empate) el séptimo de mayor crecimiento
el octavo de mayor crecimiento  | (en empate) el octavo de mayor crecimiento
el noveno de mayor crecimiento  | (en empate) el noveno de mayor crecimiento
el décimo de mayor crecimiento  | (en empate) el décimo de mayor crecimiento

[rank from top]
needs   | by=growth among=up | by=growth among=all
assumes | up
la de mayor crecimiento         | (en empate) la de mayor crecimiento
la segunda de mayor crecimiento | (en empate) la segunda de mayor crecimiento
la tercera de mayor crecimiento | (en empate) la tercera de mayor crecimiento
la cuarta de mayor crecimiento  | (en empate) la cuarta de mayor crecimiento
la quinta de mayor crecimiento  | (en empate) la quinta de mayor crecimiento
la sexta de mayor crecimiento   | (en empate) la sexta de mayor crecimiento
la séptima de mayor crecimiento | (en empate) la séptima de mayor crecimiento
la octava de mayor crecimiento  | (en empate) la octava de mayor crecimiento
la novena de mayor crecimiento  | (en empate) la novena de mayor crecimiento
la décima de mayor crecimiento  | (en empate) la décima de mayor crecimiento

[rank from bottom]
needs | by=total | by=change among=up | by=change among=down | by=growth among=up | by=growth among=down
el menor         | (en empate) el menor
el segundo menor | (en empate) el segundo menor
el tercer menor  | (en empate) el tercer menor
el cuarto menor  | (en empate) el cuarto menor
el quinto menor  | (en empate) el quinto menor
el sexto menor   | (en empate) el sexto menor
el séptimo menor | (en empate) el séptimo menor
el octavo menor  | (en empate) el octavo menor
el noveno menor  | (en empate) el noveno menor
el décimo menor  | (en empate) el décimo menor

[rank from bottom]
needs | by=total | by=change among=up | by=change among=down | by=growth among=up | by=growth among=down
la menor         | (en empate) la menor
la segunda menor | (en empate) la segunda menor
la tercera menor | (en empate) la tercera menor
la cuarta menor  | (en empate) la cuarta menor
la quinta menor  | (en empate) la quinta menor
la sexta menor   | (en empate) la sexta menor
la séptima menor | (en empate) la séptima menor
la octava menor  | (en empate) la octava menor
la novena menor  | (en empate) la novena menor
la décima menor  | (en empate) la décima menor

[rank from bottom]
# Con among=down, la última ciudad es la que menos cayó.
needs | by=total | by=change among=up | by=change among=all | by=growth among=up | by=growth among=all
el más débil         | (en empate) el más débil
el segundo más débil | (en empate) el segundo más débil
el tercero más débil | (en empate) el tercero más débil
el cuarto más débil  | (en empate) el cuarto más débil
el quinto más débil  | (en empate) el quinto más débil
el sexto más débil   | (en empate) el sexto más débil
el séptimo más débil | (en empate) el séptimo más débil
el octavo más débil  | (en empate) el octavo más débil
el noveno más débil  | (en empate) el noveno más débil
el décimo más débil  | (en empate) el décimo más débil

[rank from bottom]
needs | by=total | by=change among=up | by=change among=all | by=growth among=up | by=growth among=all
la más débil         | (en empate) la más débil
la segunda más débil | (en empate) la segunda más débil
la tercera más débil | (en empate) la tercera más débil
la cuarta más débil  | (en empate) la cuarta más débil
la quinta más débil  | (en empate) la quinta más débil
la sexta más débil   | (en empate) la sexta más débil
la séptima más débil | (en empate) la séptima más débil
la octava más débil  | (en empate) la octava más débil
la novena más débil  | (en empate) la novena más débil
la décima más débil  | (en empate) la décima más débil
