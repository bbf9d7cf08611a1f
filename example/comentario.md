# Resultados de noviembre
<fig defaults month=2026-11 measure=revenue></fig>

Los ingresos <fig direction>subieron</fig> <fig growth unsigned>un 6.4%</fig> y sumaron <fig total>91.4 millones de pesos</fig>.

Monterrey, <fig rank city=Monterrey>el segundo mayor</fig> mercado,
<fig direction city=Monterrey>creció</fig> <fig change city=Monterrey unsigned>$689 mil</fig>,
<fig why city=Monterrey assumes=up>gracias a los nuevos supermercados</fig>.

<fig cities measure=refunds>Ciudad de México</fig> <fig tie measure=refunds>tuvo</fig> más reembolsos.

El margen <fig direction measure=margen>subió</fig> <fig change measure=margen unsigned>0.4 puntos porcentuales</fig> y quedó en <fig total measure=margen>13.6%</fig>.
Ciudad de México aportó el <fig total share city="Ciudad de México">52.9%</fig> de los ingresos.
