// The periods that a tag compares.
import server/scenarios { CommandResult, run_command }
import ./helpers { english, refreshed, refusals, visible }
import ./main { command, expect_refusal, with_tool }

test "vs= chooses the period to compare with" {
  expect visible(refreshed("<fig growth month=2026-10 vs=2026-11>0%</fig>", ["A 300 100"]))
    == "200%"
}

test "every tag that compares needs uneven exactly when the lengths differ" {
  (attributes, body) = each(
    ("change", "$1"),
    ("growth", "1%"),
    ("direction", "rose"),
    ("rank city=A by=change among=up", "largest"),
    ("cities by=growth among=all", "A"),
    ("tie by=change among=down", "was"),
    ("why assumes=up", "so"),
    ("why assumes=top city=A by=growth among=up", "so"),
  )

  (month, vs) = (each("2026-11", "2026-10..2026-11"), each("2026-10", "2026-10..2026-11"))
  opening = "<fig {attributes} month={month} vs={vs}"
  expect refusals("{opening} uneven>{body}</fig>").is_empty()
  expect refusals("{opening}>{body}</fig>").is_empty()
    == (month.contains("..") == vs.contains(".."))
}

test "two months aren't compared with one by accident" with scenarios {
  note =
    "<fig defaults month=2026-10..2026-11></fig>\nSales <fig direction vs=2026-10>fell</fig>.\n"
  with_tool(note, () => {
    expect_refusal(
      "note.md:2: this compares 2 months with 1 month; mend month= or vs=, or add the word uneven"
    )
  })
}

test "uneven periods are compared if she says so" with scenarios {
  note = """
    <!-- draft --><fig defaults month=2026-10..2026-11></fig>
    Sales <fig direction vs=2026-10 uneven>fell</fig> <fig growth uneven vs=2026-10>5.125%</fig>.
    <!-- <fig cities by=change among=up vs=2026-10 uneven>Puebla</fig> -->
    """

  with_tool(note, words: "{english}[cities]\nPUEBLA | leon\n", () => {
    changes = "line 2: fell → rose\nline 2: 5.125% → 50.000%\nline 3: Puebla → León\n"
    expect run_command(command) == CommandResult { stdout: "{changes}3 updated, 0 flagged\n" }
  })
}
