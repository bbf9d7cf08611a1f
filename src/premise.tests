// Explanations, and the flag that they have while their premise fails.
import server/scenarios { CommandResult, read_file, run_command }
import ./helpers { Gap, defaults, refreshed, refusals, visible }
import ./main { command, with_tool }

test "an explanation is flagged for as long as its premise fails" {
  text = "<fig why assumes=up>thanks  to the promo</fig>"
  expect refreshed(text, ["A 5 6"]) == text

  flagged = refreshed(text, [each("A 5 4", "A 5 5")])
  expect visible(flagged) == "[CHECK] thanks  to the promo"
  expect refreshed(flagged, ["A 5 6"]) == text
}

test "a flag is still found after its line is rewrapped, or if it's there twice" {
  text = "<fig why assumes=up>[CHECK]{each("\n", "\r\n", " [CHECK] ")}rain</fig>"
  expect refreshed(text, ["A 5 4"]) == text
  expect refreshed(text, ["A 5 6"]) == "<fig why assumes=up>rain</fig>"
}

test "changing the premise clears the flag" {
  expect visible(refreshed("<fig why assumes=down>[CHECK] rain</fig>", ["A 5 4"])) == "rain"
}

test "an explanation of a lead is flagged by a tie too" {
  text = "<fig why assumes=top city=A>as ever</fig>"
  expect refreshed(text, ["A 0 5", "B 0 4"]) == text
  expect visible(refreshed(text, ["A 0 5", each("B 0 5", "B 0 6")])) == "[CHECK] as ever"
}

test "an explanation needs a clear premise" {
  expect refusals(each("<fig why>x</fig>", "<fig why assumes=rose>x</fig>"))
    == ["1: this needs assumes=, with up, down, flat, top or bottom"]
  expect refusals("<fig why assumes=up by=growth>x</fig>")
    == ["1: by= and among= need assumes=top or assumes=bottom"]
}

test "an explanation is flagged after any indent, and cleared to what she wrote" (gaps: List<Gap>) {
  opening = "<fig why assumes=up>{gaps.map(gap => gap.text).join("")}"
  for words in ["", "so \n", "[CHECK]s", "so [CHECK] "] {
    flagged = refreshed("{opening}{words}</fig>", ["A 5 4"])
    expect flagged == "{opening}[CHECK] {words}</fig>"
    expect refreshed(flagged, ["A 5 6"]) == "{opening}{words}</fig>"
  }
}

test "an indented flag clears once its premise holds" with scenarios {
  note = "{defaults}\nSales fell<fig why assumes=down>\n  [CHECK] because of rain</fig>.\n"
  with_tool(note, () => {
    expect run_command(command) == CommandResult {
      stdout: "line 2: [CHECK] because of rain → because of rain\n1 updated, 0 flagged\n",
    }

    expect read_file("note.md") == note.replace("[CHECK] ", "")
  })
}

test "an indented flag isn't doubled while its premise fails" with scenarios {
  note = "{defaults}\nSales rose<fig why assumes=up>\n  [CHECK] because of rain</fig>.\n"
  with_tool(note, () => {
    flag = "line 2: FLAG: this explanation assumes up, but the result is down\n"
    expect run_command(command)
      == CommandResult { exit_code: 1, stdout: "{flag}0 updated, 1 flagged\n" }
    expect read_file("note.md") == note
  })
}
