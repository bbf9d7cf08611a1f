# Resultados de noviembre
<fig defaults month=2026-11 measure=revenue></fig>

Los ingresos <fig direction>subieron</fig> <fig growth unsigned>un 6.4%</fig> y sumaron <fig total>91.4 millones de pesos</fig>.

Monterrey, <fig rank city=Monterrey>el segundo mayor</fig> mercado,
<fig direction city=Monterrey>creció</fig> <fig change city=Monterrey unsigned>$689 mil</fig>,
<fig why city=Monterrey assumes=up>gracias a los nuevos supermercados</fig>.

<fig cities measure=refunds>Ciudad de México</fig> <fig tie measure=refunds>tuvo</fig> más reembolsos.
