// Lets a test check a page that it spells as text, and see what's printed.
import ./report { report }
import ./review { review }
import ./syntax/derivation_parser { parse_derivation }

pub fn report_on(page: Str) -> Text { report(review(parse_derivation(page), 1m)) }

// Returns what's printed below the last line of a page whose rows are separated by semicolons.
pub fn said(rows: Str) -> Text {
  printed = report_on(rows.replace("; ", "\n"))
  below = printed.cut_text("\n\n").0.lines().split_where(row => not row.starts_with(" "))
  below[below.size - 1].map(row => row.trim()).join("; ")
}
