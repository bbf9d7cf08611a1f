// Splits a word list at its [titles] into rows, whose cells are separated by bars. What those may
// hold is for word_list.stet to say.
import unicode
import ./problem { Problem }

// A blank line makes no row, but a comment does, since that depends on its section.
pub data Row { line: Int, cells: List<Text> }
pub data Block { line: Int, title: Text, rows: List<Row> = [] }

// `untitled` has the rows that come before the first title.
pub data Outline { untitled: List<Row> = [], blocks: List<Block> = [] }

pub fn Row.problem(self, message: Str) -> Problem { Problem(message).at(@line) }

pub fn Outline.parse(text: Str) -> Outline {
  var outline = Outline {}
  for index, untrimmed in text.trim_prefix("\u{feff}").lines() {
    line = unicode.trim(untrimmed)
    if line.starts_with("[") {
      outline.blocks.push(Block { line: index + 1, title: line })
    } else if not line.is_empty() {
      row = Row { line: index + 1, cells: line.split('|').map(cell => copy unicode.trim(cell)) }
      if edit outline.blocks.last() is some(block) {
        block.rows.push(row)
      } else {
        outline.untitled.push(row)
      }
    }
  }

  outline
}
