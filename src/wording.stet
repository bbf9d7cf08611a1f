// Writes what each kind of tag should say. `example` is text of the writer's that shows her style.
import ./figure { Format }
import ./fraction { Fraction }
import ./movement { Movement }
import ./phrases { in_case_of, key }
import ./problem { Problem }
import ./word_list { WordList }

// `loses_style` means that the text doesn't show all that the example did, as -3% doesn't show
// that a rise is written with a plus sign.
pub data Wording { text: Text, loses_style: Bool = false }

fn in_format(value: Fraction, is_unsigned: Bool, format: Format, words: WordList) -> Wording {
  if is_unsigned and format.shows_plus() {
    fail Problem("an unsigned figure can't have a plus sign")
  }

  text = format.write(if is_unsigned { value.abs() } else { value })
  shows_format = (Format.parse(text, words.notation) == format) catch _ { false }
  Wording { text, loses_style: not shows_format }
}

pub fn amount(pesos: Fraction, is_unsigned: Bool, example: Str, words: WordList) -> Wording {
  format = Format.parse(example, words.notation)
  if format.is_percent() {
    fail Problem("this tag is for pesos, but \"{example}\" is a percentage")
  }

  in_format(pesos, is_unsigned, format, words)
}

pub fn growth(movement: Movement, is_unsigned: Bool, example: Str, words: WordList) -> Wording {
  // Growth from zero or less is written with no number and no percent sign.
  claim if succeeds and movement.earlier.value() <= 0 {
    every byte in result.text.bytes { byte != '%' and not ('0' <= byte <= '9') }
  }

  // She may have written "from zero" herself, and then there's no format to learn yet.
  format: Format? = if words.no_rate.has(example) { none } else { percent_format(example, words) }
  match movement.growth() {
    :no_rate(reason) => Wording {
      text: words.no_rate.pick(reason),
      loses_style: format is not none,
    }
    :percent(rate) => {
      known =
        format else fail Problem(`this is a percentage now, so add a format such as like="1.0%"`)
      in_format(rate, is_unsigned, known, words)
    }
  }
}

fn percent_format(example: Str, words: WordList) -> Format {
  format = Format.parse(example, words.notation)
  if not format.is_percent() { fail Problem("\"{example}\" isn't a percentage") }
  format
}

fn not_listed(example: Str, section: Str) -> Problem {
  Problem("\"{example}\" isn't in the word list under {section}")
}

pub fn direction(movement: Movement, example: Str, words: WordList) -> Wording {
  choices = words.directions.get(key(example)) else fail not_listed(example, "[direction]")
  phrase = choices.pick(movement)
  Wording {
    text: in_case_of(example, phrase),
    loses_style: words.directions.get(key(phrase)) != choices,
  }
}
