// These tests run the real main on a simulated machine.
import server/scenarios {
  CommandResult, check_all_or_nothing, check_concurrent, read_file, run_command, write_file,
}

const english: Str = embed "../words/en.txt"
const spanish: Str = embed "../words/es.txt"
const stale = "Sales  were\r\n<fig total month=2026-11>$1,000</fig>."
const command = "note.md results.csv words.txt"

fn with_tool(scene: fn()) {
  scenarios.run(
    main,
    autostart: false,
    files: [
      ("note.md", stale),
      ("results.csv", "city,month,sales\nA,2026-10,2000\nA,2026-11,1250\n"),
      ("later.csv", "city,month,sales\nA,2026-11,1300\n"),
      ("words.txt", english),
    ],
    scene,
  )
}

test "a check reports what a refresh then changes" with scenarios {
  with_tool(() => {
    expect run_command("{command} --check") == CommandResult {
      exit_code: 1,
      stdout: "line 2: $1,000 → $1,250\n1 out of date, 0 flagged\n",
    }

    expect read_file("note.md") == stale

    expect run_command(command)
      == CommandResult { stdout: "line 2: $1,000 → $1,250\n1 updated, 0 flagged\n" }
    expect read_file("note.md") == stale.replace("1,000", "1,250")
    expect run_command("{command} --check")
      == CommandResult { stdout: "0 out of date, 0 flagged\n" }
  })
}

test "every tag's change and flag is reported, in order" with scenarios {
  with_tool(() => {
    write_file("note.md", "{stale}\n<fig why assumes=up month=2026-11>ads</fig>\n{stale}")
    lines = [
      "line 2: $1,000 → $1,250",
      "line 3: ads → [CHECK] ads",
      "line 3: FLAG: this explanation assumes up, but the result is down",
      "line 5: $1,000 → $1,250",
    ].join("\n")

    expect run_command("{command} --check")
      == CommandResult { exit_code: 1, stdout: "{lines}\n3 out of date, 1 flagged\n" }
    expect run_command(command)
      == CommandResult { exit_code: 1, stdout: "{lines}\n3 updated, 1 flagged\n" }
  })
}

test "a flag is reported on every run until it's dealt with" with scenarios {
  with_tool(() => {
    write_file("note.md", "<fig why assumes=up month=2026-11>thanks to ads</fig>")
    flag = "line 1: FLAG: this explanation assumes up, but the result is down\n"
    expect run_command(command) == CommandResult {
      exit_code: 1,
      stdout: "line 1: thanks to ads → [CHECK] thanks to ads\n{flag}1 updated, 1 flagged\n",
    }

    expect run_command(command)
      == CommandResult { exit_code: 1, stdout: "{flag}0 updated, 1 flagged\n" }
  })
}

test "a ranking that has no true words is reported, with the reason" with scenarios {
  vacant = "no city holds that place, as a tie has used it up or too few take part"
  (attributes, word, reason) = each(
    ("rank city=A by=change among=up", "largest", "this city takes no part in that ranking"),
    ("rank city=A", "best", "this city is in place 2, which the word list doesn't reach"),
    (
      "rank city=A by=growth among=all",
      "fastest-growing",
      `"fastest-growing" assumes up, but the result is down`,
    ),
    ("cities place=3", "A", vacant),
    ("tie place=3", "was", vacant),
  )

  with_tool(() => {
    write_file("words.txt", "{english}\n[rank from top]\nbest | joint best")
    write_file("results.csv", "{read_file("results.csv") else ""}B,2026-10,1\nB,2026-11,9999\n")
    write_file("note.md", "<fig {attributes} month=2026-11>{word}</fig>")
    flag = "line 1: FLAG: {reason}\n"
    expect run_command(command) == CommandResult {
      exit_code: 1,
      stdout: "line 1: {word} → [CHECK]\n{flag}1 updated, 1 flagged\n",
    }

    expect run_command("{command} --check")
      == CommandResult { exit_code: 1, stdout: "{flag}0 out of date, 1 flagged\n" }
  })
}

test "one bad tag leaves the whole commentary as it was" with scenarios {
  with_tool(() => {
    text = "{stale}\n<fig total>$1</fig>"
    write_file("note.md", text)
    expect run_command(command)
      == refused("note.md:3: this needs month=, here or in a defaults tag")
    expect read_file("note.md") == text
  })
}

fn refused(message: Str) -> CommandResult {
  CommandResult { exit_code: 2, stderr: "{message}\nrefresh: nothing was changed\n" }
}

// León fell by 1, and Puebla by 99.
const both_fell = """
  city,month,revenue
  León,2026-10,100
  León,2026-11,99
  Puebla,2026-10,100
  Puebla,2026-11,1
  """

const november = "<fig defaults month=2026-11></fig>\n"

fn write_inputs(note: Str, results: Str = both_fell, words: Str = english) {
  write_file("note.md", note)
  write_file("results.csv", results)
  write_file("words.txt", words)
}

// A check and a refresh are both refused, and neither writes anything.
fn expect_refusal(message: Str) {
  note = read_file("note.md")
  expect run_command("{command} --check") == refused(message)
  expect run_command(command) == refused(message)
  expect read_file("note.md") == note
}

test "the smallest decrease isn't ranked among all cities" with scenarios {
  with_tool(() => {
    write_inputs("{november}the <fig rank city=León by=change among=all>smallest</fig> decrease")
    expect_refusal(
      `note.md:2: "smallest" needs by=total, or by=change among=up, or by=change among=down, `
        + "or by=growth among=up, or by=growth among=down"
    )
  })
}

test "$1.250 millones isn't read as one and a quarter million" with scenarios {
  with_tool(() => {
    results = "city,month,revenue\nBogotá,2026-11,980000000\n"
    write_inputs("{november}<fig total>$1.250 millones</fig>\n", results, spanish)
    expect_refusal(
      `note.md:2: "$1.250 millones" has three decimals, which could be read as thousands; `
        + "change the word list's decimal mark, or use more or fewer decimals"
    )
  })
}

test "a subtotal that isn't among her cities is refused" with scenarios {
  with_tool(() => {
    write_inputs(
      "{november}<fig total>$100</fig>, led by <fig cities>León</fig>.\n",
      "{both_fell}\nNacional,2026-10,200\nNacional,2026-11,100\n",
      "{english}[cities]\nLeón | Puebla\n",
    )
    expect_refusal(
      `note.md: "Nacional" isn't under [cities]; list it, or remove its rows from the results`
    )
  })
}

test "a table that has lost one of her cities is refused" with scenarios {
  with_tool(() => {
    write_inputs(
      "{november}<fig total>$100</fig>\n",
      "city,month,revenue\nLeón,2026-10,100\nLeón,2026-11,99\n",
      "{english}[cities]\nLeón\nPuebla\n",
    )
    expect_refusal(
      `note.md: the results have no row for "Puebla"; add its rows, or remove it from [cities]`
    )
  })
}

test "two months aren't compared with one by accident" with scenarios {
  with_tool(() => {
    write_inputs(
      "<fig defaults month=2026-10..2026-11></fig>\nSales <fig direction vs=2026-10>fell</fig>.\n"
    )

    expect_refusal(
      "note.md:2: this compares 2 months with 1 month; mend month= or vs=, or add the word uneven"
    )
  })
}

test "uneven periods are compared if she says so" with scenarios {
  note = """
    <!-- draft --><fig defaults month=2026-10..2026-11></fig>
    Sales <fig direction vs=2026-10 uneven>fell</fig> <fig growth uneven vs=2026-10>5.125%</fig>.
    <!-- <fig cities by=change among=up vs=2026-10 uneven>Puebla</fig> -->
    """

  with_tool(() => {
    write_inputs(note, words: "{english}[cities]\nPUEBLA | leon\n")
    changes = "line 2: fell → rose\nline 2: 5.125% → 50.000%\nline 3: Puebla → León\n"
    expect run_command(command) == CommandResult { stdout: "{changes}3 updated, 0 flagged\n" }
  })
}

test "a paragraph that she commented out doesn't change the month" with scenarios {
  note = """
    {november}<!-- Sales <fig direction>fell</fig>.
    <fig defaults month=2026-10></fig> October had <fig total>$200</fig>. -->
    November had <fig total>$100</fig>.
    """

  with_tool(() => {
    write_inputs(note)
    expect_refusal("note.md:3: this defaults tag is in a comment; delete it, or move it outside")
  })
}

test "an indented flag clears once its premise holds" with scenarios {
  with_tool(() => {
    note = "{november}Sales fell<fig why assumes=down>\n  [CHECK] because of rain</fig>.\n"
    write_inputs(note)
    expect run_command(command) == CommandResult {
      stdout: "line 2: [CHECK] because of rain → because of rain\n1 updated, 0 flagged\n",
    }

    expect read_file("note.md") == note.replace("[CHECK] ", "")
  })
}

test "an indented flag isn't doubled while its premise fails" with scenarios {
  with_tool(() => {
    note = "{november}Sales rose<fig why assumes=up>\n  [CHECK] because of rain</fig>.\n"
    write_inputs(note)
    flag = "line 2: FLAG: this explanation assumes up, but the result is down\n"
    expect run_command(command)
      == CommandResult { exit_code: 1, stdout: "{flag}0 updated, 1 flagged\n" }
    expect read_file("note.md") == note
  })
}

test "a wrong or missing file is named" with scenarios {
  with_tool(() => {
    expect run_command("later.csv results.csv words.txt")
      == refused("later.csv: there are no <fig> tags to refresh")
    expect run_command("note.md results.csv later.csv")
      == refused("later.csv:1: this comes before the first [section]")
    expect run_command("x results.csv words.txt")
      == CommandResult { exit_code: 2, stderr: "refresh: \"x\": no such file or folder\n" }
    expect read_file("x") is none

    write_file("results.csv", "city,sales\n")
    expect run_command(command)
      == refused("results.csv: the table needs a column called month or mes")
  })
}

test "a commentary that isn't UTF-8 is refused, and keeps its bytes" with scenarios {
  with_tool(() => {
    latin_1 = concat([stale, " A", [0xf1], "o"])
    write_file("note.md", latin_1)
    expect run_command(command).exit_code == 2
    expect scenarios.read_file_bytes("note.md") == latin_1
  })
}

test "a mistyped --check changes nothing" with scenarios {
  with_tool(() => {
    expect run_command("{command} --chek").exit_code == 2
    expect read_file("note.md") == stale
  })
}

test "whatever fails, the commentary is the old one or the new one" with scenarios {
  with_tool(() => check_all_or_nothing(command))
}

test "two runs at once act as if one ran after the other" with scenarios {
  other = each("note.md later.csv words.txt", "note.md results.csv words.txt --check")
  with_tool(() => check_concurrent(command, other))
}
