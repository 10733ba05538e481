// Holds what's said about a page's last number against the model's rounding.
import random
import /src/model { Statement, worlds_where }
import /src/printed { report_on }
import ./entries { entries_in, statements }
import ./pages { PageLine, any_numeric_page }
import ./steps { cited_by, expect_true_report }

// Ends a page in a number that's at or next to the model's rounding of the other side, and returns
// the verdict. It has to be accepted just if it's right and the exact value would be.
fn expect_true_answer(seed: Int) -> Text? {
  var page = any_numeric_page(seed), rng = random.new(seed + 1)
  last = page.lines.size - 1
  side = copy page.lines[last].left
  possible = worlds_where(statements(page.assumed + cited_by(page, last)))
  exact = try Statement("{side} = 0").left.evaluate(try possible.first(), none)
  page.lines[last].right = exact.text()
  if_exact = copy entries_in(report_on(page.text()))[last].verdict

  places = Size(1 + rng.below(4))
  units = exact.units(places).add_int([-1, 0, 0, 0, 1][rng.below(5)]).abs()
  is_negative = (exact.top.negative != exact.bottom.negative) != (rng.below(10) == 0)
  number = "{if is_negative { "-" } else { "" }}{units}e-{places}"
  is_exact = Statement("{number} = {page.lines[last].right}").holds(possible[0])
  page.lines[last].right = number
  if rng.below(2) == 0 {
    page.lines[last] = PageLine { ..page.lines[last], left: number, right: side }
  }

  expect_true_report(page)
  verdict = copy entries_in(report_on(page.text()))[last].verdict
  if if_exact.strip_prefix("valid") is some(using) and exact.rounds_to(number) and not is_exact {
    expect verdict.starts_with("rounded from ") and verdict.ends_with(using)
  } else {
    expect not verdict.starts_with("rounded")
  }

  if if_exact.starts_with("NEEDS") and exact.rounds_to(number) { expect verdict == if_exact }

  verdict
}

test "an answer is accepted just if it's the exact value, correctly rounded" (seed: u32) {
  set_time_limit(120s)
  _ = expect_true_answer(seed)
}

test "the random answers reach each thing that can be said of one" {
  set_time_limit(120s)
  verdicts = List.filled_by(400, seed => expect_true_answer(seed)).filter_map(each => each)
  for words in [
    "rounded from -",
    "rounded from 0.",
    "/",
    "valid",
    "NEEDS",
    "wasn't found to follow",
  ] {
    expect verdicts.count(verdict => verdict.contains(words)) >= 5
  }
}
