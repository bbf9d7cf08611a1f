// These tests run the real main on a simulated machine.
import server/scenarios {
  CommandResult, check_all_or_nothing, check_concurrent, read_file, run_command, write_file,
}
import ./helpers { defaults, english, least_settings, spanish }

pub const command = "note.md results.csv words.txt"
pub const by_revenue = "<fig defaults month=2026-11 measure=revenue></fig>\n"

// León fell by 1, and Puebla by 99.
pub const both_fell = """
  city,month,revenue
  León,2026-10,100
  León,2026-11,99
  Puebla,2026-10,100
  Puebla,2026-11,1
  """

pub const two_cities = """
  city,month,revenue,refunds,profit
  León,2026-10,100000000,500000,1000000
  León,2026-11,108200000,800000,-250000
  Puebla,2026-10,50000000,300000,2000000
  Puebla,2026-11,45000000,800000,3000000
  """

// Its articles are on line 9, and it has 20 lines.
pub const short_list = """
  {least_settings}
  articles | a | an
  [percent]
  %
  [units]
  1000000 | million | million
  1000000 | M | M
  [points]
  100 | bp | bp
  [ratios]
  margin | profit | revenue | percent
  [labels]
  $ | MXN
  """

const stale = "Sales  were\r\n<fig total month=2026-11>$1,000</fig>."
pub const sales_fell = "city,month,sales\nA,2026-10,2000\nA,2026-11,1250\n"
const adjusted_sales = "city,month,sales\nA,2026-11,1300\n"

// Runs a scene on a machine that has the three files which `command` names.
pub fn with_tool(note: Str, results: Str = both_fell, words: Str = english, scene: fn()) {
  scenarios.run(
    main,
    autostart: false,
    files: [("note.md", note), ("results.csv", results), ("words.txt", words)],
    scene,
  )
}

pub fn expect_report(arguments: Str, exit_code: u8, lines: Str) {
  expect run_command(arguments) == CommandResult { exit_code, stdout: "{lines}\n" }
}

fn refused(message: Str) -> CommandResult {
  CommandResult { exit_code: 2, stderr: "{message}\nrefresh: nothing was changed\n" }
}

// A check and a refresh are both refused, and neither writes anything.
pub fn expect_refusal(message: Str) {
  note = read_file("note.md")
  expect run_command("{command} --check") == refused(message)
  expect run_command(command) == refused(message)
  expect read_file("note.md") == note
}

const with_ratios = """
  {least_settings}
  [percent]
  %
  [units]
  1000000 | million | million
  [labels]
  $
  [direction]
  rose | fell | was flat
  [tie]
  was | were
  [rank from top]
  highest | joint highest
  second highest | joint second highest
  third highest | joint third highest
  [ratios]
  margin | profit | revenue | percent
  average order | revenue | orders | amount
  refund rate | refunds | revenue | percent
  [points]
  1 | pp | pp
  1 | percentage point | percentage points
  100 | bp | bps
  """

// Mérida launched in November. The margin column is there to be ignored.
const launch = """
  city,month,revenue,profit,orders,margin
  León,2026-10,900000,180000,4500,20
  León,2026-11,500000,105000,2000,21
  Puebla,2026-10,100000,5000,800,5
  Puebla,2026-11,750000,45000,3000,6
  Mérida,2026-10,0,-10000,0,0
  Mérida,2026-11,250000,-30000,1400,-12
  """

test "a check reports what a refresh then changes" with scenarios {
  with_tool(stale, sales_fell, () => {
    expect run_command("{command} --check") == CommandResult {
      exit_code: 1,
      stdout: "line 2: $1,000 → $1,250\n1 out of date, 0 flagged\n",
    }

    expect read_file("note.md") == stale

    expect run_command(command)
      == CommandResult { stdout: "line 2: $1,000 → $1,250\n1 updated, 0 flagged\n" }
    expect read_file("note.md") == stale.replace("1,000", "1,250")
    expect run_command("{command} --check")
      == CommandResult { stdout: "0 out of date, 0 flagged\n" }
  })
}

test "every tag's change and flag is reported, in order" with scenarios {
  with_tool("{stale}\n<fig why assumes=up month=2026-11>ads</fig>\n{stale}", sales_fell, () => {
    lines = [
      "line 2: $1,000 → $1,250",
      "line 3: ads → [CHECK] ads",
      "line 3: FLAG: this explanation assumes up, but the result is down",
      "line 5: $1,000 → $1,250",
    ].join("\n")

    expect run_command("{command} --check")
      == CommandResult { exit_code: 1, stdout: "{lines}\n3 out of date, 1 flagged\n" }
    expect run_command(command)
      == CommandResult { exit_code: 1, stdout: "{lines}\n3 updated, 1 flagged\n" }
  })
}

test "a flag is reported on every run until it's dealt with" with scenarios {
  with_tool("<fig why assumes=up month=2026-11>thanks to ads</fig>", sales_fell, () => {
    flag = "line 1: FLAG: this explanation assumes up, but the result is down\n"
    expect run_command(command) == CommandResult {
      exit_code: 1,
      stdout: "line 1: thanks to ads → [CHECK] thanks to ads\n{flag}1 updated, 1 flagged\n",
    }

    expect run_command(command)
      == CommandResult { exit_code: 1, stdout: "{flag}0 updated, 1 flagged\n" }
  })
}

test "one bad tag leaves the whole commentary as it was" with scenarios {
  text = "{stale}\n<fig total>$1</fig>"
  with_tool(text, sales_fell, () => {
    expect run_command(command)
      == refused("note.md:3: this needs month=, here or in a defaults tag")
    expect read_file("note.md") == text
  })
}

test "$1.250 millones isn't read as one and a quarter million" with scenarios {
  results = "city,month,revenue\nBogotá,2026-11,980000000\n"
  with_tool("{defaults}\n<fig total>$1.250 millones</fig>\n", results, spanish, () => {
    expect_refusal(
      `note.md:2: "$1.250 millones" has three decimals, which could be read as thousands; `
        + "change the word list's decimal mark, or use more or fewer decimals"
    )
  })
}

test "a subtotal that isn't among her cities is refused" with scenarios {
  note = "{defaults}\n<fig total>$100</fig>, led by <fig cities>León</fig>.\n"
  results = "{both_fell}\nNacional,2026-10,200\nNacional,2026-11,100\n"
  words = "{english}[cities]\nLeón | Puebla\n"
  with_tool(note, results, words, () => {
    expect_refusal(
      `note.md: "Nacional" isn't under [cities]; list it, or remove its rows from the results`
    )
  })
}

test "a table that has lost one of her cities is refused" with scenarios {
  note = "{defaults}\n<fig total>$100</fig>\n"
  results = "city,month,revenue\nLeón,2026-10,100\nLeón,2026-11,99\n"
  words = "{english}[cities]\nLeón\nPuebla\n"
  with_tool(note, results, words, () => {
    expect_refusal(
      `note.md: the results have no row for "Puebla"; add its rows, or remove it from [cities]`
    )
  })
}

test "two months aren't compared with one by accident" with scenarios {
  note =
    "<fig defaults month=2026-10..2026-11></fig>\nSales <fig direction vs=2026-10>fell</fig>.\n"
  with_tool(note, () => {
    expect_refusal(
      "note.md:2: this compares 2 months with 1 month; mend month= or vs=, or add the word uneven"
    )
  })
}

test "uneven periods are compared if she says so" with scenarios {
  note = """
    <!-- draft --><fig defaults month=2026-10..2026-11></fig>
    Sales <fig direction vs=2026-10 uneven>fell</fig> <fig growth uneven vs=2026-10>5.125%</fig>.
    <!-- <fig cities by=change among=up vs=2026-10 uneven>Puebla</fig> -->
    """

  with_tool(note, words: "{english}[cities]\nPUEBLA | leon\n", () => {
    changes = "line 2: fell → rose\nline 2: 5.125% → 50.000%\nline 3: Puebla → León\n"
    expect run_command(command) == CommandResult { stdout: "{changes}3 updated, 0 flagged\n" }
  })
}

test "a paragraph that she commented out doesn't change the month" with scenarios {
  note = """
    {defaults}
    <!-- Sales <fig direction>fell</fig>.
    <fig defaults month=2026-10></fig> October had <fig total>$200</fig>. -->
    November had <fig total>$100</fig>.
    """

  with_tool(note, () => {
    expect_refusal("note.md:3: this defaults tag is in a comment; delete it, or move it outside")
  })
}

test "a margin is a percentage, and changes in points" with scenarios {
  note = """
    <fig defaults month=2026-11 measure=Margin></fig>
    Margin <fig direction>rose</fig> <fig change unsigned>1.0 pp</fig> to <fig total>19.0%</fig>.
    That is <fig change>+100 bps</fig>, or <fig growth>5.0%</fig>.
    León gained <fig change city=León>2 percentage points</fig>.
    Over both months it was <fig total month=2026-10..2026-11>18.00%</fig>.
    """

  with_tool(note, launch, with_ratios, () => {
    expect_report(command, 0, """
      line 2: rose → fell
      line 2: 1.0 pp → 9.5 pp
      line 2: 19.0% → 8.0%
      line 3: +100 bps → -950 bps
      line 3: 5.0% → -54.3%
      line 4: 2 percentage points → 1 percentage point
      line 5: 18.00% → 11.80%
      7 updated, 0 flagged
      """)
  })
}

test "an average order is an amount, and can be ranked" with scenarios {
  note = """
    <fig defaults month=2026-11 measure="average order"></fig>
    The average order was <fig total>$200.00</fig> (<fig change>+$1.00</fig>).
    <fig cities>León</fig> <fig tie>was</fig> first, <fig why city=León assumes=top>thanks to groceries</fig>.
    Mérida was <fig rank city=Mérida>second highest</fig>.
    """

  with_tool(note, launch, with_ratios, () => {
    expect_report(command, 1, """
      line 2: $200.00 → $234.38
      line 2: +$1.00 → +$45.70
      line 3: León → León and Puebla (tied)
      line 3: was → were
      line 3: thanks to groceries → [CHECK] thanks to groceries
      line 3: FLAG: this explanation assumes top, but the city is tied
      line 4: second highest → third highest
      6 updated, 1 flagged
      """)
  })
}

test "a share is a percent ratio" with scenarios {
  note = """
    <fig defaults month=2026-11 measure=revenue></fig>
    León's share <fig direction share city=León>rose</fig> <fig change share city=León unsigned>1.000 pp</fig> to <fig total share city=León>91.0%</fig>.
    <fig cities share by=change among=up>León</fig> gained the most share.
    Mérida's share grew <fig growth share city=Mérida>10%</fig>.
    Its share of profit was <fig total share city=Mérida measure=profit>1%</fig>.
    """

  with_tool(note, launch, with_ratios, () => {
    expect_report(command, 0, """
      line 2: rose → fell
      line 2: 1.000 pp → 56.667 pp
      line 2: 91.0% → 33.3%
      line 3: León → Puebla
      line 4: 10% → from zero
      line 5: 1% → -25%
      6 updated, 0 flagged
      """)
  })
}

test "a launch has no margin to compare with, until an adjustment gives it one" with scenarios {
  note = """
    <fig defaults month=2026-11 measure=margin></fig>
    Mérida's margin <fig direction city=Mérida>fell</fig> (<fig change city=Mérida>+10 bps</fig>) to <fig total city=Mérida>1.0%</fig>,
    <fig why city=Mérida assumes=up>as launch offers ended</fig>.
    Its gain was the <fig rank city=Mérida by=change among=up>second highest</fig>.
    The best gain was in <fig cities by=change among=up>Mérida</fig>.
    """

  with_tool(note, launch, with_ratios, () => {
    expect_report(command, 1, """
      line 2: fell → [CHECK]
      line 2: FLAG: there is no ratio, as its divisor is zero or less
      line 2: +10 bps → [CHECK]
      line 2: FLAG: there is no ratio, as its divisor is zero or less
      line 2: 1.0% → -12.0%
      line 3: as launch offers ended → [CHECK] as launch offers ended
      line 3: FLAG: this explanation assumes up, but there is no ratio, as its divisor is zero or less
      line 4: second highest → [CHECK]
      line 4: FLAG: this city takes no part in that ranking
      line 5: Mérida → León and Puebla (tied)
      6 updated, 4 flagged
      """)

    write_file("results.csv", launch.replace(",0,-10000,0,0", ",40000,-10000,200,-25"))
    expect_report(command, 0, """
      line 2: [CHECK] → rose
      line 2: [CHECK] → +1,300 bps
      line 3: [CHECK] as launch offers ended → as launch offers ended
      line 4: [CHECK] → highest
      line 5: León and Puebla (tied) → Mérida
      5 updated, 0 flagged
      """)
  })
}

test "1/3 ties with 2/6, and beats 0.333333" with scenarios {
  note = """
    <fig defaults month=2026-11 measure=margin></fig>
    León's margin <fig direction city=León>rose</fig>, and Puebla's <fig direction city=Puebla>was flat</fig> (<fig change city=Puebla>0.1 pp</fig>).
    <fig cities>Puebla</fig> led, and Puebla was <fig rank city=Puebla>highest</fig>.
    Mérida's grew <fig growth city=Mérida>2.0%</fig>.
    """

  results = """
    city,month,revenue,profit
    León,2026-10,300,100
    León,2026-11,600,200
    Puebla,2026-10,3000000,1000000
    Puebla,2026-11,1000000,333333
    Mérida,2026-10,50,-5
    Mérida,2026-11,0.90,0.30
    """

  with_tool(note, results, with_ratios, () => {
    expect_report("{command} --check", 1, """
      line 2: rose → was flat
      line 2: was flat → fell
      line 2: 0.1 pp → -0.0 pp
      line 3: Puebla → León and Mérida (tied)
      line 3: highest → third highest
      line 4: 2.0% → from a negative base
      6 out of date, 0 flagged
      """)
  })
}

test "a margin's change needs points, and a share needs a city" with scenarios {
  (tag, message) = each(
    (
      "<fig change measure=margin>1.0%</fig>",
      `this tag is for points, so "1.0%" needs a unit from [points] inside it`,
    ),
    ("<fig total share measure=revenue>10.0%</fig>", "a share needs city="),
  )

  with_tool("{defaults}\n{tag}", launch, with_ratios, () => expect_refusal("note.md:2: {message}"))
}

test "a tag that's wrapped in a quotation doesn't lose its attributes" with scenarios {
  note = each(
    "> Refunds were highest in <fig cities\n> measure=refunds>León and Puebla (tied)</fig>.",
    "> Puebla did well, <fig why assumes=up\n> city=Puebla>thanks to grocers</fig>.",
    "> <fig defaults month=2026-11\n> measure=profit></fig>\n> Profit was <fig total>$5</fig>.",
  )

  with_tool("{by_revenue}{note}\n", two_cities, short_list, () => {
    expect_refusal(
      "note.md:2: this tag ends at a > that starts a line, as in a quotation; "
        + "put all of its <fig …> on one line"
    )
  })
}

test "a mistyped needs or assumes row doesn't keep the runner-up first" with scenarios {
  rows = each(
    "needs by=growth among=up | by=growth among=all\nassumes | up",
    "needs: | by=growth among=up\nassumes | up",
    "assume | up",
  )

  places =
    "fastest-growing | joint fastest-growing\nsecond fastest-growing | joint second fastest-growing"
  note = by_revenue
    + "Puebla was the <fig rank city=Puebla by=growth among=up>fastest-growing</fig> city.\n"
  results = two_cities.replace("45000000", "52000000")
  words = "{short_list}\n[rank from top]\n{rows}\n{places}\n"
  with_tool(note, results, words, () => {
    expect_refusal(
      "words.txt:22: this isn't a place; expected a row such as "
        + `"needs | by=growth among=up" or "assumes | up"`
    )
  })
}

test "a row under [settings] that isn't one is refused, and not ignored" with scenarios {
  (rows, line) = each(
    ("articles | a | an\n# [cities]\nLeón | Puebla", 11),
    ("articles: a | an", 9),
    ("article | a | an", 9),
  )

  note = "{by_revenue}Revenue was <fig total>$151.4 million</fig>.\n"
  results = "{two_cities}\nNacional,2026-11,153200000,1600000,2750000\n"
  words = short_list.replace("articles | a | an", rows)
  with_tool(note, results, words, () => {
    expect_refusal(
      "words.txt:{line}: this row is under [settings], which only has: "
        + "decimal mark, and, tied, flag, from zero, still zero, from negative, articles"
    )
  })
}

test "a wrong or missing file is named" with scenarios {
  with_tool(stale, sales_fell, () => {
    write_file("later.csv", adjusted_sales)
    expect run_command("later.csv results.csv words.txt")
      == refused("later.csv: there are no <fig> tags to refresh")
    expect run_command("note.md results.csv later.csv")
      == refused("later.csv:1: this comes before the first [section]")
    expect run_command("x results.csv words.txt")
      == CommandResult { exit_code: 2, stderr: "refresh: \"x\": no such file or folder\n" }
    expect read_file("x") is none

    write_file("results.csv", "city,sales\n")
    expect run_command(command)
      == refused("results.csv: the table needs a column called month or mes")
  })
}

test "a commentary that isn't UTF-8 is refused, and keeps its bytes" with scenarios {
  with_tool(stale, sales_fell, () => {
    latin_1 = concat([stale, " A", [0xf1], "o"])
    write_file("note.md", latin_1)
    expect run_command(command).exit_code == 2
    expect scenarios.read_file_bytes("note.md") == latin_1
  })
}

test "a mistyped --check changes nothing" with scenarios {
  with_tool(stale, sales_fell, () => {
    expect run_command("{command} --chek").exit_code == 2
    expect read_file("note.md") == stale
  })
}

test "whatever fails, the commentary is the old one or the new one" with scenarios {
  with_tool(stale, sales_fell, () => check_all_or_nothing(command))
}

test "two runs at once act as if one ran after the other" with scenarios {
  other = each("note.md later.csv words.txt", "note.md results.csv words.txt --check")
  with_tool(stale, sales_fell, () => {
    write_file("later.csv", adjusted_sales)
    check_concurrent(command, other)
  })
}
