// These tests run the real main on a simulated machine. Other modules' tests share the pub helpers.
import server/scenarios {
  CommandResult, check_all_or_nothing, check_concurrent, read_file, run_command, write_file,
}
import ./helpers { english, least_settings }

pub const command = "note.md results.csv words.txt"
pub const by_revenue = "<fig defaults month=2026-11 measure=revenue></fig>\n"

// León fell by 1, and Puebla by 99.
pub const both_fell = """
  city,month,revenue
  León,2026-10,100
  León,2026-11,99
  Puebla,2026-10,100
  Puebla,2026-11,1
  """

pub const two_cities = """
  city,month,revenue,refunds,profit
  León,2026-10,100000000,500000,1000000
  León,2026-11,108200000,800000,-250000
  Puebla,2026-10,50000000,300000,2000000
  Puebla,2026-11,45000000,800000,3000000
  """

// Its articles are on line 9, and it has 20 lines.
pub const short_list = """
  {least_settings}
  articles | a | an
  [percent]
  %
  [units]
  1000000 | million | million
  1000000 | M | M
  [points]
  100 | bp | bp
  [ratios]
  margin | profit | revenue | percent
  [labels]
  $ | MXN
  """

const stale = "Sales  were\r\n<fig total month=2026-11>$1,000</fig>."
pub const sales_fell = "city,month,sales\nA,2026-10,2000\nA,2026-11,1250\n"
const adjusted_sales = "city,month,sales\nA,2026-11,1300\n"

// Runs a scene on a machine that has the three files which `command` names.
pub fn with_tool(note: Str, results: Str = both_fell, words: Str = english, scene: fn()) {
  scenarios.run(
    main,
    autostart: false,
    files: [("note.md", note), ("results.csv", results), ("words.txt", words)],
    scene,
  )
}

pub fn expect_report(arguments: Str, exit_code: u8, lines: Str) {
  expect run_command(arguments) == CommandResult { exit_code, stdout: "{lines}\n" }
}

fn refused(message: Str) -> CommandResult {
  CommandResult { exit_code: 2, stderr: "{message}\nrefresh: nothing was changed\n" }
}

// A check and a refresh are both refused, and neither writes anything.
pub fn expect_refusal(message: Str) {
  note = read_file("note.md")
  expect run_command("{command} --check") == refused(message)
  expect run_command(command) == refused(message)
  expect read_file("note.md") == note
}

test "a check reports what a refresh then changes" with scenarios {
  with_tool(stale, sales_fell, () => {
    expect run_command("{command} --check") == CommandResult {
      exit_code: 1,
      stdout: "line 2: $1,000 → $1,250\n1 out of date, 0 flagged\n",
    }

    expect read_file("note.md") == stale

    expect run_command(command)
      == CommandResult { stdout: "line 2: $1,000 → $1,250\n1 updated, 0 flagged\n" }
    expect read_file("note.md") == stale.replace("1,000", "1,250")
    expect run_command("{command} --check")
      == CommandResult { stdout: "0 out of date, 0 flagged\n" }
  })
}

test "every tag's change and flag is reported, in order" with scenarios {
  with_tool("{stale}\n<fig why assumes=up month=2026-11>ads</fig>\n{stale}", sales_fell, () => {
    lines = [
      "line 2: $1,000 → $1,250",
      "line 3: ads → [CHECK] ads",
      "line 3: FLAG: this explanation assumes up, but the result is down",
      "line 5: $1,000 → $1,250",
    ].join("\n")

    expect run_command("{command} --check")
      == CommandResult { exit_code: 1, stdout: "{lines}\n3 out of date, 1 flagged\n" }
    expect run_command(command)
      == CommandResult { exit_code: 1, stdout: "{lines}\n3 updated, 1 flagged\n" }
  })
}

test "a flag is reported on every run until it's dealt with" with scenarios {
  with_tool("<fig why assumes=up month=2026-11>thanks to ads</fig>", sales_fell, () => {
    flag = "line 1: FLAG: this explanation assumes up, but the result is down\n"
    expect run_command(command) == CommandResult {
      exit_code: 1,
      stdout: "line 1: thanks to ads → [CHECK] thanks to ads\n{flag}1 updated, 1 flagged\n",
    }

    expect run_command(command)
      == CommandResult { exit_code: 1, stdout: "{flag}0 updated, 1 flagged\n" }
  })
}

test "a wrong article, a failed premise and a missing ratio are reported alike" with scenarios {
  note = """
    <fig defaults month=2027-01..2027-02 measure=revenue></fig>
    It was a <fig growth>6.4%</fig> rise, <fig why assumes=down>due to rain</fig>.
    Puebla had an <fig total city=Puebla measure=margin>11%</fig> margin.
    The good months grew <fig growth month=2027-02>1%</fig>–<fig growth month=2026-12>2%</fig>.
    """.replace("\n", "\r\n")

  var results = "city,month,revenue,profit\n"
  for (month, revenue) in [("2026-11", 400), ("2026-12", 600), ("2027-01", 500), ("2027-02", 580)] {
    results.add("León,{month},{revenue},50\nPuebla,{month},0,-5\n")
  }

  with_tool(note, results, short_list.replace("articles | a | an", "Articles | A | AN"), () => {
    expect_report("{command} --check", 1, """
      line 2: 6.4% → 8.0%
      line 2: FLAG: "a" before this tag doesn't suit its figure
      line 2: due to rain → [CHECK] due to rain
      line 2: FLAG: this explanation assumes down, but the result is up
      line 3: 11% → [CHECK]
      line 3: FLAG: there is no ratio, as its divisor is zero or less
      line 4: 1% → 16%
      line 4: 2% → 50%
      5 out of date, 3 flagged
      """)

    expect read_file("note.md") == note
  })
}

test "one bad tag leaves the whole commentary as it was" with scenarios {
  text = "{stale}\n<fig total>$1</fig>"
  with_tool(text, sales_fell, () => {
    expect run_command(command)
      == refused("note.md:3: this needs month=, here or in a defaults tag")
    expect read_file("note.md") == text
  })
}

test "a wrong or missing file is named" with scenarios {
  with_tool(stale, sales_fell, () => {
    write_file("later.csv", adjusted_sales)
    expect run_command("later.csv results.csv words.txt")
      == refused("later.csv: there are no <fig> tags to refresh")
    expect run_command("note.md results.csv later.csv")
      == refused("later.csv:1: this comes before the first [section]")
    expect run_command("x results.csv words.txt")
      == CommandResult { exit_code: 2, stderr: "refresh: \"x\": no such file or folder\n" }
    expect read_file("x") is none

    write_file("results.csv", "city,sales\n")
    expect run_command(command)
      == refused("results.csv: the table needs a column called month or mes")
  })
}

test "a commentary that isn't UTF-8 is refused, and keeps its bytes" with scenarios {
  with_tool(stale, sales_fell, () => {
    latin_1 = concat([stale, " A", [0xf1], "o"])
    write_file("note.md", latin_1)
    expect run_command(command).exit_code == 2
    expect scenarios.read_file_bytes("note.md") == latin_1
  })
}

test "a mistyped --check changes nothing" with scenarios {
  with_tool(stale, sales_fell, () => {
    expect run_command("{command} --chek").exit_code == 2
    expect read_file("note.md") == stale
  })
}

test "whatever fails, the commentary is the old one or the new one" with scenarios {
  with_tool(stale, sales_fell, () => check_all_or_nothing(command))
}

test "two runs at once act as if one ran after the other" with scenarios {
  other = each("note.md later.csv words.txt", "note.md results.csv words.txt --check")
  with_tool(stale, sales_fell, () => {
    write_file("later.csv", adjusted_sales)
    check_concurrent(command, other)
  })
}
