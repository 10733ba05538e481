// Holds what's said about numbers that are carried through several steps against the model.
import /src/model { Statement, Value, value_of, worlds }
import /src/printed { report_on }
import ./entries { Entry, entries_in, rows_in }
import ./pages { CarriedAnswer, any_carried_page, label_of }

fn are_equal(numbers: Str, value: Value) -> Bool {
  value_of("{numbers} - {value.text()}").top.is_zero()
}

fn CarriedAnswer.passes_for(self, value: Value) -> Bool {
  are_equal(@number, value) or value.rounds_to(@number)
}

fn CarriedAnswer.is_within_a_percent(self) -> Bool {
  exact = "({@exact.text()})"
  not Statement("({@number} - {exact})^2 > (0.01*{exact})^2").holds(worlds()[0])
}

// Returns what's said of the answers, as far as the first that fails.
fn expect_true_carrying(seed: Int) -> List<Entry> {
  (page, answers) = any_carried_page(seed)
  entries = entries_in(report_on(page.text())).filter(entry => entry.verdict != "given")
  for at, answer in answers {
    Entry { verdict, advice, .. } = entries[at]
    if are_equal(answer.number, answer.exact) {
      expect verdict == "valid"
    } else if answer.passes_for(answer.exact) {
      expect verdict.strip_prefix("rounded from ") is some(shown) and are_equal(shown, answer.exact)
    } else if answer.passes_for(answer.carried) and answer.is_within_a_percent() {
      shown = verdict.strip_prefix("close to ")?.strip_suffix(", after earlier rounding")
      expect shown is some(value) and are_equal(value, answer.exact)
    } else {
      expect verdict.starts_with("UNPROVEN: it wasn't found to follow")
      too_early = "likely slip: rounding too early, in line {label_of(2 * at - 1)}"
      expect (advice == [too_early]) == answer.passes_for(answer.carried)
      return entries[..=at]
    }
  }

  entries
}

test "whatever was rounded on the way, an answer is marked by the value that the givens make true" (
  seed: u32,
) {
  set_time_limit(120s)
  _ = expect_true_carrying(seed)
}

test "the random carried answers reach each thing that can be said of one" {
  set_time_limit(120s)
  entries = List.filled_by(300, seed => expect_true_carrying(seed)).flat_map(each => each)
  rows = rows_in(entries)
  for words in ["valid", "rounded from", "close to", "UNPROVEN", "rounding too early"] {
    expect rows.count(row => row.contains(words)) >= 5
  }
}

test "a rounding error is never a reason to divide or cancel, and never meets a condition" (
  seed: u32,
) {
  set_time_limit(120s)
  (page, answers) = any_carried_page(seed)
  (rule, step) = (label_of(page.lines.size), label_of(page.lines.size + 1))
  for at, answer in answers {
    zero = "({answer.name} - {answer.exact.text()})"
    attempts: List<(Text, Text, Text)> = [
      ("y = 1", "y/{zero} = 1/{zero}", ""),
      ("y*{zero} = 0", "y = 0", ""),
      ("y = 1 for all u", "y = 1", "[u = 1/{zero}]"),
      ("y = 1 for all u where u != 0", "y = 1", "[u = {zero}]"),
      ("y = 1 for all u where u > 0", "y = 1", "[u = {zero}^2]"),
    ]
    for (given, line, values) in attempts {
      rows =
        "{rule}. {given} given\n{step}. {line} by combining {label_of(2 * at + 1)}, {rule}{values}"
      entries = entries_in(report_on(page.text() + rows))
      expect not entries[entries.size - 1].is_trusted()
    }
  }
}
