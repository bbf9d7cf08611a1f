pub fn notation(marks: Marks) -> Notation {
  Notation {
    marks,
    units: [
      Unit { singular: "%", plural: "%", dimension: :percent },
      Unit { singular: "pp", plural: "pp", dimension: :points },
      Unit { singular: "punto base", plural: "puntos base", dimension: :points, per_point: 100 },
      Unit { singular: "mil", plural: "mil", scale: 1000 },
      Unit { singular: "M", plural: "M", scale: 1_000_000 },
      Unit { singular: "millón", plural: "millones", scale: 1_000_000 },
      Unit { singular: "mil millones", plural: "mil millones", scale: 1_000_000_000 },
    ],
    labels: ["$", "MX$", "₱", "MXN", "de", "pesos", "by"],
  }
}

fn rewrite(example: Str, centavos: Int, marks: Marks = :point) -> Text {
  value = Fraction { numerator: Integer.from_int(centavos), denominator: Integer.from_int(100) }
  Format.parse(example, notation(marks)).write(value)
}

pub type Places = Int where 0 <= it <= 2
type Divisor = Int where 1 <= it <= 20

pub table Scaled | suffix: Str     | scale: Int {
  plain          | ""              | 1
  percent        | "%"             | 1
  thousands      | " mil de pesos" | 1000
  millions       | "M"             | 1_000_000
}

pub table Signs | positive: Str | negative: Str {
  minus         | "MX$#"        | "-MX$#"
  inner         | "$#"          | "$−#"
  brackets      | "$#"          | "($#)"
}

pub data Style { marks: Marks, is_grouped: Bool, places: Places, scaled: Scaled, signs: Signs }

// Writes a count of the last digit, one digit at a time from the right.
pub fn Style.spell(self, count: Int, is_negative: Bool) -> Text {
  (decimal, thousands) = if @marks is :point { (".", ",") } else { (",", ".") }
  var number = "", left = count, position = -@places
  while left > 0 or position <= 0 {
    if position == 0 and @places > 0 { number = decimal + number }
    if position > 0 and position % 3 == 0 and @is_grouped { number = thousands + number }
    number = "{left % 10}{number}"
    left /= 10
    position += 1
  }

  pattern = if is_negative { @signs.negative } else { @signs.positive }
  pattern.replace("#", number + @scaled.suffix)
}

test "symbols, marks and decimals follow the example" {
  expect rewrite("$1,000.00", 1234567_89) == "$1,234,567.89"
  expect rewrite("MX$950", 1234567_89) == "MX$1,234,568"
  expect rewrite("₱1000.0", 1234567_89) == "₱1234567.9"
  expect rewrite("1\u{a0}000 MXN", 1234567_89) == "1\u{a0}234\u{a0}568 MXN"
  expect rewrite("$ 1.000", 1234567_89, :comma) == "$ 1.234.568"
  expect rewrite("12,5 %", 5, :comma) == "0,1 %"
}

test "a scale is kept, and its word agrees with the number" {
  expect rewrite("$9.9M", 1250000_00) == "$1.3M"
  expect rewrite("$9.9M", 1249999_99) == "$1.2M"
  expect rewrite("2 millones de pesos", 1200000_00) == "1 millón de pesos"
  expect rewrite("1 millón de pesos", 1500000_00) == "2 millones de pesos"
  expect rewrite("$3.0 mil\nmillones", 4500000000_00) == "$4.5 mil millones"
  expect rewrite("1 millón", 12000000_00) == "12 millones"
  expect rewrite("$3 mil", 4500000_00) == "$4,500 mil"
}

test "signs follow the example" {
  expect rewrite("by $5", -700) == "by -$7"
  expect rewrite("$ 5", -700) == "-$ 7"
  expect rewrite("MXN 5", -700) == "MXN -7"
  expect rewrite("$−5", -700) == "$−7"
  expect rewrite("–$5", -700) == "–$7"
  expect rewrite("-$5", 700) == "$7"
  expect rewrite("+5%", 700) == "+7%"
  expect rewrite("+5%", 0) == "0%"
  expect rewrite("+5.0%", -1) == "-0.0%"
  expect rewrite("($5 mil)", -7000_00) == "($7 mil)"
  expect rewrite("$(5) mil", -7000_00) == "$(7) mil"
  expect rewrite("($5 mil)", 7000_00) == "$7 mil"
}

test "points are counted in their own unit, and only then rounded" {
  expect rewrite("1.0 pp", -9_46) == "-9.5 pp"
  expect rewrite("+5 puntos base", 13_07) == "+1,307 puntos base"
  expect rewrite("5 puntos base", 1) == "1 punto base"
}

test "only percentages and points may have exactly three decimals" {
  expect rewrite("1.250 pp", 7_50) == "7.500 pp"
  expect rewrite("1.250%", 7_50) == "7.500%"
  expect rewrite("$1.250M", 7500000_00) fails Problem { .. }
  expect rewrite("$1.2500M", 7500000_00) == "$7.5000M"
}

test "an example that could be misread is refused" {
  expect rewrite(each("$1.2 mill.", "$5 MM", "US$5", "$5 mil M"), 0) fails Problem { .. }
  expect rewrite(each("miles 5", "miles -$5"), 0) fails Problem { .. }
  expect rewrite(each("$1.250", "12,5%", "1.234,50", "0,125%", "1,23,456"), 0) fails Problem { .. }
  expect rewrite(each("$1,250", "12.5%"), 0, :comma) fails Problem { .. }
  expect rewrite(each("", "$", "($5", "$5)", "5 de 6", "5-"), 0) fails Problem { .. }
}

test "a figure with centavos loses nothing, and can be the next example" (centavos: Int) {
  text = rewrite("$1,000.00", centavos)
  expect text.replace("$", "").replace(",", "").replace(".", "").to_int() == centavos
  expect rewrite(text, centavos) == text
}

test "a figure in any style matches a plain model" (style: Style, amount: i32, divisor: Divisor) {
  format = Format.parse(style.spell(7_654_321, is_negative: true), notation(style.marks))
  step = divisor * style.scaled.scale

  // The other two are just at and just below a half of the last digit, at any size.
  unit = 10.pow(style.places)
  half = (2 * Int(amount) + 1) * step
  for (numerator, denominator) in [
    (Int(amount), Int(divisor)),
    (half, 2 * unit * divisor),
    (half - half.sign(), 2 * unit * divisor),
  ] {
    (exact, per_count) = (numerator.abs() * unit, denominator * style.scaled.scale)
    count = exact / per_count + if 2 * (exact % per_count) >= per_count { 1 } else { 0 }
    value = Fraction {
      numerator: Integer.from_int(numerator),
      denominator: Integer.from_int(denominator),
    }

    expect format.write(value) == style.spell(count, is_negative: numerator < 0)
  }
}

test "a peso figure's marks are never read the other way around" (style: Style) {
  other: Marks = if style.marks is :point { :comma } else { :point }
  for digits in 1..=9 {
    example = style.spell(987_654_321 % 10.pow(digits), is_negative: false)
    if style.scaled is not :percent and (example.has('.') or example.has(',')) {
      expect Format.parse(example, notation(other)) fails Problem { .. }
    }
  }
}
