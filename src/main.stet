// stepcheck [FILE]
//
// Exits with 0 if every step is valid, rounded or close, 1 if one fails, 2 if the input can't be
// checked, and 3 if the report couldn't be written.
import cli
import io
import system
import ./report { report }
import ./review { TooCostly, review }
import ./syntax/derivation { Mistake, Unreadable }
import ./syntax/derivation_parser { parse_derivation }

// Checks each line of a derivation against the lines that it cites. With no file, it reads standard
// input. A derivation looks like this:
//
//   assume k, A, L > 0 because they're physical sizes
//   1. q = k*A*(T1 - T2)/L   given
//   2. R = L/(k*A)           given
//   3. q = (T1 - T2)/R       by substituting 2 into 1
//   4. T2 = T1 - q*R         by rearranging 3
//   5. T2 = T1 - q*L/(k*A)   by combining 2, 4
data Options {
  file: cli.FileOrDash?,
  time_limit: TimeLimit = 10s,  // give up on a line after this much computing
}

type TimeLimit = Duration where it >= 1s, "must be at least 1s"

Options is cli.Cli { file as "FILE" }

fn complain(exit_code: u8, message: Str) -> u8 {
  io.report(exit_code, "stepcheck: {system.unquoted_line(message)}")
}

// This follows the convention of compilers, so that a row isn't mistaken for a numbered line.
fn mistake_text(source: Str, mistake: Mistake) -> Text {
  column = if mistake.column is some(number) { ":{number}" } else { "" }
  "{source}:{mistake.row}{column}: {mistake.message}"
}

fn check(text: Str, time_limit: Duration) -> u8 {
  // What's printed is the review's report, and only given, valid, rounded and close lines pass.
  claim if succeeds and result <= 1 {
    any review(_, _) returned reviewed {
      reviewed.derivation == parse_derivation(text)
        and io.printed() == report(reviewed)
        and (result == 0)
          == every mark in reviewed.marks { mark is :given | :valid | :rounded | :close }
    }
  }

  derivation = parse_derivation(text)
  if derivation.lines.is_empty() { return complain(2, "there are no numbered lines to check") }

  result = review(derivation, time_limit) catch TooCostly(_) {
    return complain(2, "reducing the assumptions ran out of time or memory")
  }

  io.write_stdout(report(result)) catch e { return complain(3, "the report is incomplete: {e}") }
  if result.is_clean() { 0 } else { 1 }
}

fn main() -> u8 {
  options = cli.read<Options>("stepcheck") catch e { return cli.report(e) }
  bytes = io.reader_or_stdin(options.file?.path()).read_all() catch e { return complain(2, "{e}") }
  text = bytes.utf8() else return complain(2, "the input isn't UTF-8")

  check(text, options.time_limit) catch Unreadable(e) {
    source = options.file?.text() else "-"
    for mistake in e.mistakes { _ = complain(2, mistake_text(source, mistake)) }
    2
  }
}
