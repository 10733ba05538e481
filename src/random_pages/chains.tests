// Checks that it makes no difference how a chain of comparisons is written.
import random
import /src/model { worlds_where }
import /src/printed { report_on }
import /src/syntax/derivation { Unreadable }
import ./entries { entries_in, statements }
import ./general { step_entry }
import ./pages {
  GeneralLine, GeneralPage, Page, PageLine, any_links, any_page, any_sides, comparable, label_of,
}
import ./steps { expect_true_report }

// Returns the first word of each verdict, or none if the page is refused.
fn marks_on(page: Page) -> List<Text>? {
  text = report_on(page.text()) catch Unreadable(_) { return none }
  entries_in(text).map(entry => copy entry.verdict.cut(' ').0.trim_suffix(","))
}

test "a chain gets the same marks however it's split into rows and turned round" (seed: u32) {
  set_time_limit(120s)
  var rng = random.new(seed)
  sides = any_sides(edit rng, most: 5)
  var lines = any_page(seed, [:divide]).lines
  for at, smaller in sides {
    for earlier in sides[..at] {
      lines.push(PageLine { left: earlier, right: smaller })
      lines.push(PageLine { left: "g(1)", right: "1/({earlier} - ({smaller}))" })
    }
  }

  // Two sides may differ by something that lacks some of their names, as a*c and c do by a - 1.
  for side in comparable { lines.push(PageLine { left: "a", right: side }) }

  split = Page { assumed: any_links(edit rng, sides), lines }
  expect marks_on(split) == marks_on(Page { assumed: [sides.join(" > ")], lines })
  expect marks_on(split) == marks_on(Page { assumed: [sides.reversed().join(" < ")], lines })
  expect_true_report(split)
}

test "a chain settles the condition on each of its gaps, however it's split and turned" (
  seed: u32,
) {
  set_time_limit(120s)
  var rng = random.new(seed)
  sides = any_sides(edit rng, most: 4)
  rows = any_links(edit rng, sides)
  if worlds_where(statements(rows)).is_empty() { return }
  rule = GeneralLine { equation: "g(a) = a", names: ["a"], conditions: ["a > 0"] }
  for first, left in sides {
    for second, right in sides {
      gap = "{left} - ({right})"
      step = GeneralLine { equation: "g({gap}) = {gap}", uses: [[gap]] }
      for assumed in [rows, [sides.join(" > ")]] {
        page = GeneralPage { assumed: assumed + ["b != 0"], rule, fact: none, step, is_right: true }
        verdict = (step_entry(page) else panic("some values meet the chain")).verdict
        if first < second {
          expect verdict.starts_with("valid")
        } else {
          expect verdict == "UNPROVEN: line {label_of(0)} only holds where a > 0"
        }
      }
    }
  }
}
