#!/bin/sh
# Refreshes the examples with the built program, $PROGRAM. It runs in an empty folder.
set -eu
project=$(dirname "$0")/..

# Refreshes a copy of an example, and compares what a reader then sees with standard input.
expect_refreshed() {
  cp "$project/example/$1" .
  cat "$project/words/$2" "$project/example/ratios.txt" > words.txt
  code=0
  "$PROGRAM" "$1" "$project/example/results.csv" words.txt > report || code=$?
  test "$code" = 1  # Each example has an explanation to flag.
  sed 's/<[^>]*>//g' "$1" | grep . > visible
  diff - visible
}

expect_refreshed commentary.md en.txt <<'END'
# November results
Revenue rose by 5.1% to MX$90.2 million.
Ciudad de México led, followed by Guadalajara.
Monterrey, our third largest market,
shrank by $512,480,
[CHECK] thanks to the new grocery partners.
Mérida grew from zero.
Refunds were highest in Ciudad de México and Monterrey (tied).
Our margin fell by 133 bps to 11.9%.
Ciudad de México brought in 53.6% of revenue.
END

# README.md shows the whole of that report.
sed -n '/^    line 4: by/,/ flagged$/s/^    //p' "$project/README.md" | diff - report

expect_refreshed comentario.md es.txt <<'END'
# Resultados de noviembre
Los ingresos subieron un 5.1% y sumaron 90.2 millones de pesos.
Monterrey, el tercer mayor mercado,
cayó $512 mil,
[REVISAR] gracias a los nuevos supermercados.
Ciudad de México y Monterrey (en empate) tuvieron más reembolsos.
El margen bajó 1.3 puntos porcentuales y quedó en 11.9%.
Ciudad de México aportó el 53.6% de los ingresos.
END
