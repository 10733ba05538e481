// Holds what's said about a step from a general line against the model.
import /src/model { Known, Statement, World, worlds_where }
import /src/printed { report_on }
import /src/syntax/derivation { Unreadable }
import ./entries { Entry, entries_in, items_in, rows_in, statements }
import ./pages { GeneralPage, any_general_page }

// Returns what's printed about the step, or none if the page is refused.
pub fn step_entry(page: GeneralPage) -> Entry? {
  text = report_on(page.text()) catch Unreadable(_) { return none }
  Console.print("{page.text()}{text}")  // This is only shown if the test fails.
  entries_in(text)[2]
}

// Values for the page's names and the step's, and whether each use may be made there.
data Case { own: World, is_allowed: Bool }

// Returns the cases in which the assumptions, the step's conditions and the ordinary given are
// true, and so is the rule for each use that it allows. Nothing is written out: the rule is
// evaluated with its names set to the values.
fn cases_of(page: GeneralPage, assumed: List<Text>) -> List<Case> {
  (rule, limits) = (Statement(page.rule.equation), statements(page.rule.conditions))
  conditions = statements(page.step.conditions)
  uses = page.step.uses.map(values => values.map(value => Statement("{value} = 0").left))
  var cases = List<Case>()
  for world in worlds_where(statements(assumed + [page.fact else "0 = 0"])) {
    for own in world.choices(page.step.names) {
      if not conditions.all(each => each.holds(own)) { continue }
      var is_allowed = true, is_granted = true
      for values in uses {
        numbers = values.filter_map(value => value.evaluate(own, Known {}))
        var there = copy world
        for at, number in numbers { there = there.setting(page.rule.names[at], number) }
        if numbers.size < values.size or not limits.all(each => each.holds(there, Known {})) {
          is_allowed = false
        } else if not rule.holds(there) or values.any(value => value.evaluate(own, none) is none) {
          is_granted = false
        }
      }

      if is_granted { cases.push(Case { own, is_allowed }) }
    }
  }

  cases
}

fn expect_general_step_to_follow(page: GeneralPage, assumed: List<Text>) {
  step = Statement(page.step.equation)
  for case in cases_of(page, assumed) { expect case.is_allowed and step.holds(case.own, Known {}) }
}

// Adds each offer where the report says to. The step then has to pass, and to follow.
fn expect_general_offer_to_work(take page: GeneralPage, entry: Entry, needs: Str) {
  own = items_in(entry.advice.last()?.strip_prefix("add to this line's conditions: ") else "")
  page.step.conditions.extend(own)
  page.assumed.extend(items_in(needs).filter(each => not own.has(each)))
  expect step_entry(page) is some(mended) and not mended.is_blamed()
  expect_general_step_to_follow(page, page.assumed)
}

fn expect_true_general_report(page: GeneralPage) {
  entry = step_entry(page) else return
  if entry.verdict.starts_with("valid") {
    expect_general_step_to_follow(page, items_in(entry.verdict.cut_text(", using ").1 else ""))
  } else if entry.verdict.strip_prefix("NEEDS AN ASSUMPTION: ") is some(needs) {
    expect_general_offer_to_work(page, entry, needs)
  } else if entry.verdict.contains("wasn't found to follow") {
    expect not page.is_right
  } else if entry.is_blamed() or entry.verdict.contains("can't be checked") {
    step = Statement(page.step.equation)
    for case in cases_of(page, page.assumed) {
      expect not case.is_allowed or step.order(case.own) is none
    }
  } else {
    expect_general_step_to_follow(page, page.assumed)
  }

  for row in entry.advice {
    (equation, needs) =
      (row.strip_prefix("this would follow: ") else continue).cut_text(", assuming ")
    var mended = copy page
    mended.step.equation = equation
    expect_general_offer_to_work(mended, entry, needs else "")
  }
}

test "all that's said about a step from a general line is true" (seed: u32) {
  set_time_limit(120s)
  expect_true_general_report(any_general_page(seed))
}

test "the random general pages reach each thing that can be said of a use" {
  set_time_limit(120s)
  entries = List.filled_by(600, seed => step_entry(any_general_page(seed))).filter_map(each => each)
  rows = rows_in(entries)
  for words in [
    "valid, using",
    "inherits",
    "NEEDS AN ASSUMPTION",
    "only holds where",
    "it divides by",
    "is one value",
    "this would follow",
    "add to this line's conditions",
  ] {
    expect rows.count(row => row.contains(words)) >= 5
  }
}
