// What holds of a whole commentary. Each rule's own tests are with its module.
import server/scenarios
import ./helpers { Table, defaults, english, refreshed, refusals, revenue_rose, spanish, visible }
import ./main { command, expect_report, with_tool }

const english_tags = """
  <fig total city=A>($1200)</fig> <fig change>+MX$1.5k</fig> <fig growth city=B>(2.50%)</fig>
  <fig direction city=C>Climbed</fig> <fig growth unsigned>by 1,000%</fig>
  <fig rank city=A by=growth among=all>FASTEST-GROWING</fig> <fig cities place=2>B</fig>
  <fig tie place=2>Led</fig> <fig why city=B assumes=top> as ever</fig>
  <fig total>An ($8)</fig> <fig change city=A>an +8</fig> <fig growth>a 5%</fig>
  """

const spanish_tags = """
  <fig total>2 mil de pesos</fig> <fig direction city=A>Aumentaron</fig> <fig growth>un 1 %</fig>
  <fig rank city=B by=change among=down>La menor</fig> <fig tie from=bottom>lideró</fig>
  <fig why assumes=flat>sin más</fig>
  """

// Replaces one byte of a text, or cuts the text there.
fn damaged(text: Str, position: u16, replacement: u8?) -> Text {
  var bytes = copy text.bytes
  at = Int(position) % bytes.size
  if replacement is some(byte) { bytes[at] = byte } else { bytes.truncate(at) }
  bytes.utf8_lossy()
}

test "defaults hold until the next defaults tag changes them" {
  later = "<fig defaults month=2026-10></fig><fig defaults measure=sales></fig>"
  expect refreshed("<fig total>$0</fig>{later}<fig total>$0</fig>", ["A 1 2"])
    == "<fig total>$2</fig>{later}<fig total>$1</fig>"
}

test "every tag that can't be refreshed is reported" {
  expect refusals("<fig total city=Z>$1</fig>\n<fig total>1%</fig>\n<fig total month=11>$1</fig>")
    == [
      `1: the results have no city called "Z"`,
      `2: this tag is for pesos, but "1%" is a percentage`,
      `3: "11" isn't like 2026-11 or 2026-01..2026-11`,
    ]
}

test "earlier adjustments leave no trace in the commentary" (first: Table, last: Table) {
  for (text, word_list) in [(english_tags, english), (spanish_tags, spanish)] {
    adjusted = refreshed(refreshed(text, first.rows(), word_list), last.rows(), word_list)
    expect visible(adjusted) == visible(refreshed(text, last.rows(), word_list))
  }
}

test "a Spanish commentary is refreshed from a Spanish spreadsheet" with scenarios {
  note = """
    {defaults}
    <fig direction>Subieron</fig> las ventas <fig growth unsigned>un 2,5 %</fig>, a <fig total>2 millones de pesos</fig> (<fig total>$1.000,00</fig>).
    <fig cities>Leon</fig> <fig tie>lideró</fig>.
    """

  results = "Ciudad;Mes;Ventas\r\nLeón;2026-10;700000\r\nLeón;2026-11;617283,75\r\n"
    + "Irapuato;2026-10;600000\r\nIrapuato;2026-11;617283,75\r\n"
  with_tool(note, results, spanish.replace("| point", "| comma"), () => {
    expect_report(command, 0, """
      line 2: Subieron → Bajaron
      line 2: un 2,5 % → un 5,0 %
      line 2: 2 millones de pesos → 1 millón de pesos
      line 2: $1.000,00 → $1.234.567,50
      line 3: Leon → León e Irapuato (en empate)
      line 3: lideró → compartieron el liderazgo
      6 updated, 0 flagged
      """)
  })
}

test "a damaged commentary is refused, or settles in one refresh" (position: u16, byte: u8?) {
  text = revenue_rose
    + `<fig change city="A" like='($1,200.5 k)'>$1</fig> ñ <fig rank city=B>largest</fig>`
    + `<fig cities place=2>B</fig> <fig tie>was</fig> <fig why assumes=down>so</fig>`
  _ = refusals(damaged(text, position, byte), ["A 0 5", "B 0 5"])
}

test "a damaged table doesn't crash the program" (position: u16, byte: u8?) {
  text = "city,month,sales\n\"León\",2026-10,-1.50\nLeón,2026-11,20\n"
  results = Results.parse(damaged(text, position, byte)) catch _ { return }
  _ = commentary(defaults + revenue_rose, results, WordList.parse(english)) catch _ { return }
}
