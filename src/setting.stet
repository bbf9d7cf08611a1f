// The rows under the word list's [settings].
import unicode
import ./article { Articles }
import ./figure { Marks }
import ./outline { Row }
import ./phrases { NoPercentage, key }
import ./problem { Problem }

pub table SettingName | text: Str {
  decimal_mark        | "decimal mark"
  conjunction         | "and"
  tied                | "tied"
  flag                | "flag"
  from_zero           | "from zero"
  still_zero          | "still zero"
  from_negative       | "from negative"
  articles            | "articles"
}

// A setting that's missing or repeated is only refused when it's asked for.
pub type Settings {
  required_rows: List<(SettingName, Row)> = [],
  article_rows: List<(Articles, Row)> = [],
}

pub fn Settings.new() -> Settings { Settings {} }

pub fn Settings.add(edit self, row: Row) {
  match name_of(row) {
    :articles => @article_rows.push((read_articles(row), row))
    name => @required_rows.push((name, row))
  }
}

fn name_of(row: Row) -> SettingName {
  // The articles row is optional, so it's known even with a capital or a missing bar.
  if key(row.cells[0]).cut(' ').0 == SettingName.articles.text { return :articles }

  SettingName.all.first_where(name => name.text == row.cells[0]) else {
    names = SettingName.all.map(name => name.text).join(", ")
    fail row.problem("this row is under [settings], which only has: {names}")
  }
}

fn read_articles(row: Row) -> Articles {
  if row.cells.map(cell => unicode.nfc(unicode.lower(cell))) is [name, first, second]
      and name == SettingName.articles.text
      and is_word(first)
      and is_word(second)
      and key(first) != key(second) {
    return Articles { first, second }
  }

  fail row.problem("expected two different single words, as in: articles | a | an")
}

fn is_word(text: Str) -> Bool {
  not text.is_empty() and text.char_list().all(c => unicode.is_letter(c))
}

pub fn Settings.articles(self) -> Articles? {
  match @article_rows {
    [] => none
    [(articles, _)] => articles
    [_, (_, second), ..] => fail second.problem(`[settings] has "articles" twice`)
  }
}

fn Settings.row(self, name: SettingName) -> Row {
  require name is not :articles

  [(_, row)] = @required_rows.filter(((each, _)) => each == name)
    else fail Problem("[settings] needs exactly one row for \"{name.text}\"")
  if row.cells.size != 2 { fail row.problem("expected: name | value") }
  row
}

pub fn Settings.value(self, name: SettingName) -> Text { @row(name).cells[1] }

pub fn Settings.marks(self) -> Marks {
  row = @row(:decimal_mark)
  Marks.from_name(row.cells[1]) else fail row.problem("the decimal mark is point or comma")
}

pub fn Settings.no_rate(self, name: SettingName) -> NoPercentage {
  row = @row(name)
  NoPercentage.of(row.cells[1]) else fail row.problem("this can't have a digit or a percent sign")
}
