# November results
<fig defaults month=2026-11 measure=revenue></fig>

Revenue <fig direction>rose</fig> <fig growth unsigned>by 6.4%</fig> to <fig total>MX$91.4 million</fig>.
<fig cities>Ciudad de México</fig> <fig tie>led</fig>, followed by <fig cities place=2>Monterrey</fig>.

Monterrey, our <fig rank city=Monterrey>second largest</fig> market,
<fig direction city=Monterrey>grew</fig> <fig change city=Monterrey unsigned>by $689,100</fig>,
<fig why city=Monterrey assumes=up>thanks to the new grocery partners</fig>.

Mérida <fig direction city=Mérida>grew</fig> <fig growth city=Mérida unsigned>by 1,184.6%</fig>.
Refunds were highest in <fig cities measure=refunds>Ciudad de México</fig>.

Our margin <fig direction measure=margin>rose</fig> <fig change measure=margin unsigned>by 40 bps</fig> to <fig total measure=margin>13.6%</fig>.
Ciudad de México brought in <fig total share city="Ciudad de México">52.9%</fig> of revenue.
