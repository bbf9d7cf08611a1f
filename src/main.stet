// refresh COMMENTARY RESULTS WORDS [--check]
import cli
import io
import printf
import system
import unicode
import ./problem { Problem }
import ./refresh { Refreshed, Refused }
import ./results { Results }
import ./word_list { WordList }

// Refreshes a commentary's tagged figures, and the words that depend on them.
data Options {
  commentary: cli.File,  // the tagged text, which is rewritten in place
  results: cli.File,     // a CSV table of results by city and month
  words: cli.File,       // your word list
  check: Bool,           // report what's out of date, and change nothing
}

Options is cli.Cli {
  commentary as "COMMENTARY", results as "RESULTS", words as "WORDS"
}

const needs_attention: u8 = 1
const failed: u8 = 2

type BadInput { file: Path, problems: List<Problem> }

fn refresh_bytes(file: Path, bytes: [u8], results: Results, words: WordList) -> Refreshed {
  claim if succeeds {
    bytes.utf8() is some(held) and result.text == refresh.commentary(held, results, words).text
  }

  text = bytes.utf8() else fail io.error(file, :not_utf8)
  refreshed = refresh.commentary(text, results, words) catch Refused(refused) {
    fail BadInput { file, problems: refused.problems }
  }

  if refreshed.updates.is_empty() {
    fail BadInput { file, problems: [Problem("there are no <fig> tags to refresh")] }
  }

  refreshed
}

fn rewrite(file: Path, results: Results, words: WordList) -> Refreshed {
  // The commentary is only written by one update, which replaces all of it or none.
  claim never uses files except [io.update]
  claim io.update.calls.size <= 1

  var saved: Refreshed? = none
  io.update(file, contents => {
    // What's saved is the whole refresh of what the file held.
    claim if succeeds {
      contents is some(held) and result == refresh_bytes(file, held, results, words).text.bytes
    }

    bytes = contents else fail io.error(file, :missing)
    refreshed = refresh_bytes(file, bytes, results, words)
    saved = refreshed
    copy refreshed.text.bytes
  })

  saved else panic("an update that succeeds has called its closure")
}

fn run(options: Options) -> Refreshed {
  // A check never writes to a file.
  claim if options.check { rewrite never called }
  claim never uses files except [files.read, rewrite]

  results = Results.parse(io.read_text(options.results.path())) catch Problem(problem) {
    fail BadInput { file: options.results.path(), problems: [problem] }
  }

  words = WordList.parse(io.read_text(options.words.path())) catch Problem(problem) {
    fail BadInput { file: options.words.path(), problems: [problem] }
  }

  file = options.commentary.path()
  if options.check { return refresh_bytes(file, io.read(file), results, words) }
  rewrite(file, results, words)
}

fn on_one_line(text: Str) -> Text { printf.replace_control_chars(unicode.words(text).join(" ")) }

// Prints what changed and what's flagged, and returns the exit code.
fn report(refreshed: Refreshed, is_check: Bool) -> u8 {
  spec changes = refreshed.updates.count(update => update.before.body != update.after.body)
  spec warnings = refreshed.updates.count(update => update.warning is not none)
  claim result == if warnings > 0 or (is_check and changes > 0) { 1 } else { 0 }
  claim Console.print.calls.size == changes + warnings + 1

  var changed = 0, flagged = 0
  for at, update in refreshed.updates {
    invariant Console.print.calls.size == changed + flagged
    invariant changed == refreshed.updates[..at].count(each => each.before.body != each.after.body)
    invariant flagged == refreshed.updates[..at].count(each => each.warning is not none)

    line = update.before.line
    if update.before.body != update.after.body {
      Console.print(on_one_line("line {line}: {update.before.body} → {update.after.body}"))
      changed += 1
    }

    if update.warning is some(warning) {
      Console.print(on_one_line("line {line}: FLAG: {warning}"))
      flagged += 1
    }
  }

  Console.print("{changed} {if is_check { "out of date" } else { "updated" }}, {flagged} flagged")
  if flagged > 0 or (is_check and changed > 0) { needs_attention } else { 0 }
}

fn report_problems(input: BadInput) -> u8 {
  for problem in input.problems {
    line = if problem.line is some(number) { ":{number}" } else { "" }
    io.print_error(on_one_line("{input.file.display()}{line}: {problem.message}"))
  }

  io.report(failed, "refresh: nothing was changed")
}

fn main() -> u8 {
  claim never uses files except [run]
  claim every report(_, _) returned code { result == code }

  options = cli.read<Options>("refresh") catch e { return cli.report(e) }
  refreshed = run(options) catch e {
    return match e {
      BadInput(input) => report_problems(input)
      io.Error(error) => io.report(failed, "refresh: {error}")
    }
  }

  report(refreshed, options.check)
}
