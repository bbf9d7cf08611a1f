const units: List<Unit> = [
  Unit { singular: "peso", plural: "pesos" },
  Unit { singular: "mil", plural: "mil", scale: 1000 },
  Unit { singular: "M", plural: "M", scale: 1_000_000 },
  Unit { singular: "millón", plural: "millones", scale: 1_000_000 },
]

test "a scale is found past spaces and bold marks, and before punctuation" {
  gap = each(" ", "\r\n", "&nbsp;", "** ", "</em></strong> ")
  expect scale_after(gap + each("millones", "Millones.", "millones/mes"), units) == "millones"
  expect scale_after(each("M", "M.", "M. Luego", "m, y", "M</td>"), units) == "M"
}

test "other words after a figure aren't taken for a scale" {
  expect scale_after(each("", " pesos", " militares", " M.N.", " m/m", " M&A", " M2"), units)
    is none
  expect scale_after(each(". Mil gracias", "\n\nM. López", "</td><td>M", " y mil más"), units)
    is none
}

test "a scale of one letter is found before a slash and a word, but not a single letter" {
  expect scale_after(each("M/mes", " M/año", "**M**/mo", "M/12", "-M"), units) == "M"
  expect scale_after(each(" m/m.", " *m/m*", " m/m a", " M/d", " M&amp;A", " m-o-m"), units) is none
}

test "a footnote doesn't hide a scale, and a dash with a space doesn't join one" {
  expect scale_after(" millones" + each("<sup>1</sup>", "[1]", "[^a]", "*"), units) == "millones"
  expect scale_after(each("- mil", " - mil", "—mil", "-militar"), units) is none
}

const notation = Notation { marks: :point, units, labels: ["$", "MXN", "un"] }

fn sign(prose: Str, follows_tag: Bool = false) -> Char? {
  sign_before(prose, follows_tag, notation)
}

test "a sign is found past a currency symbol and bold marks" {
  expect sign(each("by -", "(-$", "<td>-", "\n**-", " -**", " -**MXN** ", " MX$-")) == '-'
}

test "a bullet, a range and a dash aren't taken for a sign" {
  expect sign(each("", "\n- ", " 5-", " --", " —", " -so ", " - MXN ", " –un ", " +IVA ")) is none
  expect sign(each(`"5"-`, "5$-", "MXN 5–MXN ", "5 <small>millones</small>–", "**mid**-")) is none
}

test "a sign may start the file, but after a tag it's in a range" {
  expect sign(each("-", "\u{feff}-")) == '-'
  expect sign(each("-", "</b>–<b>"), follows_tag: true) is none
}

test "HTML doesn't join a sign to a heading" {
  expect sign(each("<b>León</b>-", "<span>Growth.</span><span>-")) == '-'
}
