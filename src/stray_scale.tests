const units: List<Unit> = [
  Unit { singular: "peso", plural: "pesos" },
  Unit { singular: "mil", plural: "mil", scale: 1000 },
  Unit { singular: "M", plural: "M", scale: 1_000_000 },
  Unit { singular: "millón", plural: "millones", scale: 1_000_000 },
]

test "a scale is found past spaces and bold marks, and before punctuation" {
  gap = each(" ", "\r\n", "&nbsp;", "** ", "</em></strong> ")
  expect starting(gap + each("millones", "Millones.", "millones/mes"), units) == "millones"
  expect starting(each("M", "M.", "M. Luego", "m, y", "M</td>"), units) == "M"
}

test "other words after a figure aren't taken for a scale" {
  expect starting(each("", " pesos", " militares", " M.N.", " m/m", " M&A", " M2"), units) is none
  expect starting(each(". Mil gracias", "\n\nM. López", "</td><td>M", " y mil más"), units) is none
}
