// Writes what each kind of tag should say. `example` is text of the writer's that shows her style.
import ./figure { Format }
import ./fraction { Fraction }
import ./problem { Problem }
import ./word_list { WordList }

// `loses_style` means that the text doesn't show all that the example did, as -3% doesn't show
// that a rise is written with a plus sign.
pub data Wording { text: Text, loses_style: Bool = false }

fn in_format(value: Fraction, format: Format, words: WordList) -> Wording {
  text = format.write(value)
  shows_format = (Format.parse(text, words.notation) == format) catch _ { false }
  Wording { text, loses_style: not shows_format }
}

pub fn amount(pesos: Fraction, example: Str, words: WordList) -> Wording {
  format = Format.parse(example, words.notation)
  if format.is_percent() {
    fail Problem("this tag is for pesos, but \"{example}\" is a percentage")
  }

  in_format(pesos, format, words)
}
