const wall = """
  # A plane wall
  assume k, A > 0, L ≠ 0 because they're sizes
  10. q = k*A*dT/L      given  # Fourier's law
  (2) R = L/(k*A)       given
  3. q = dT/R           by substituting (2) into 10
  4. q*R = dT           by rearranging 3
  5. dT = dT            by combining 2, 3, and 4
  assume T1 > T2 > 0
  """

test "citations become positions" {
  lines = parse_derivation(wall).lines
  expect "{lines.map(line => (line.label, line.cites.map(cited => cited.at)))}"
    == "[(10, []), (2, []), (3, [1, 0]), (4, [2]), (5, [1, 2, 3])]"
}

test "lists and chains become single comparisons" {
  assumptions = parse_derivation(wall).assumptions
  expect assumptions.map(each => each.text()).join(", ")
    == "k > 0, A > 0, L != 0, T1 > T2, T1 > 0, T2 > 0"
  expect assumptions[0].reason == "they're sizes" and assumptions[3].reason is none
}

test "a page reads the same with any of Unicode's line breaks" {
  line_break = each("\r\n", "\r", "\u{b}", "\u{c}", "\u{85}", "\u{2028}", "\u{2029}")
  expect parse_derivation(wall.replace("\n", line_break)) == parse_derivation(wall)
}

// Returns none if the page is accepted.
fn mistakes_in(text: Str) -> List<Mistake>? {
  _ = parse_derivation(text) catch e { return e.mistakes }
  none
}

fn complaints(text: Str) -> Text {
  mistakes = mistakes_in(text) else return "accepted"
  mistakes.map(each => "{each.row}: {each.message}").join("; ")
}

test "a line can only cite one that's above it" {
  expect complaints("1. x = y by rearranging 1") == "1: there's no line 1 above this one"
  expect complaints("1. x = y by rearranging 2\n2. y = x given")
    == "1: there's no line 2 above this one"
  expect complaints("1. x = y given\n1. y = x given") == "2: there's already a line 1"
}

test "each row's mistake is reported once" {
  expect complaints("1. x = y\n2. y = x by rearranging 1\n3. x = y by magic")
    == "1: expected given or by; 3: expected rearranging, substituting or combining"
  expect complaints("1.5*x = y given") == "1: expected a period and a space after the line's number"
  expect complaints("x = y given") == "1: expected assume or a line's number"
  expect complaints("1. x = {"-".repeat(999)}y given") == "1: this is nested too deeply"
}

test "a method takes its own number of lines" {
  givens = "1. x = y given\n2. y = z given\n3. x = z by"
  expect complaints("{givens} rearranging 1, 2") == "3: rearranging takes one line: write combining"
  expect complaints("{givens} combining 1, 1")
    == "3: combining takes two lines or more: write rearranging"
  expect complaints("{givens} substituting 1") == "3: expected into"
  expect complaints("{givens} substituting 1 into 1")
    == "3: substituting takes two lines or more: write rearranging"
}

test "every method counts the different lines that it cites" {
  (a, b, c) = (each(1, 2), each(1, 2), each(1, 2))
  start = "1. x = y given\n2. y = z given\n3. x = z by"
  is_one_line = a == b and b == c
  expect (complaints("{start} rearranging {a}, {b}, {c}") == "accepted") == is_one_line
  expect (complaints("{start} combining {a}, {b}, {c}") == "accepted") != is_one_line
  expect (complaints("{start} substituting {a}, {b} into {c}") == "accepted") != is_one_line
}

test "a clause names each thing once" {
  expect complaints("1. f(x) = y for all x, y given") == "accepted"
  expect complaints("1. f(x) = y for all x, y, x given") == "1: x is named twice"
  expect complaints("1. f(x) = y for x given") == "1: expected all"
  expect complaints("1. f(x) = y for all 2 given") == "1: expected a name"
}

test "a condition is > 0 or != 0" {
  line = parse_derivation("1. y = a for all a, b where a, b > 0, a - b ≠ 0 given").lines[0]
  expect line.text() == "y = a for all a, b where a > 0, b > 0, a - b != 0"
  condition = each("a < 0", "0 < a", "a > 1", "a != b")
  expect complaints("1. y = a for all a where a != 0, {condition} given")
    == "1: a condition has to be > 0 or != 0, and {condition} isn't"
}

const general = "1. F(a, b) = y for all a, b given\n2. y = z given\n3. y = z by"

test "a bracket gives each general name at most one value" {
  expect complaints("{general} rearranging (1)[b = f(a, 2), a = -1]") == "accepted"
  expect complaints("{general} rearranging 1[a = 1, a = 1]") == "3: a is named twice"
  expect complaints("{general} rearranging 1[a = 1, y = 1]") == "3: line 1 isn't for all y"
  expect complaints("{general} rearranging 2[a = 1]") == "3: line 2 isn't for all a"
  expect complaints("{general} rearranging 1[]") == "3: expected a name"
  expect complaints("1. y = for all a given\n2. y = z by rearranging 1[a = 1]").count(";") == 0
}

test "each different use counts as a cited line" {
  expect complaints("{general} combining 1[a = 0], 1[a = L]") == "accepted"
  expect complaints("{general} substituting 1[a = 0] into 1") == "accepted"
  expect complaints("{general} rearranging 1[a = 0], 1[b = 0]")
    == "3: rearranging takes one line: write combining"
  same = each("1[a = 0, b = 1], 1[b = 1, a = (0)]", "1, 1[a = a]")
  expect complaints("{general} combining {same}")
    == "3: combining takes two lines or more: write rearranging"
}

test "the words of a clause can still be names" {
  expect complaints("1. for = all*where + for(for) given") == "accepted"
}

test "an assumption has to keep its sides apart" {
  expect complaints("assume k >= 0") == "1: this allows the sides to be equal: use !=, > or <"
  expect complaints("assume a != b != c") == "1: a chain has to be all > or all <"
  expect complaints("assume a > b < c") == "1: a chain has to be all > or all <"
  expect complaints("assume k = 1") == "1: expected !=, > or <"
}

test "damaged input is read or refused, without a panic" (position: u16, inserted: Char?) {
  var chars = wall.char_list(), text = ""
  at = Int(position) % chars.size
  if inserted is some(char) { chars[at] = char } else { chars.truncate(at) }
  for char in chars { text.push_char(char) }
  _ = complaints(text)
}

// Each @ is a place for a number.
const places_for_numbers: List<Text> = [
  "assume @ < q, @*a, b^@ > -@, c != @ because it's so",
  "@. @*f(@, g(-@)^@) = F(x, @)/@ given",
  "(@) y = x for all x where @*x, x + @ > 0 given",
  "3. y = z by combining 1[a = @, b = f(@)], 2",
]

test "a comma between the digits of a number is pointed at, wherever the number is" {
  row = places_for_numbers[each(0..places_for_numbers.size)]
  for at, byte in row.bytes {
    if byte != '@' { continue }
    is_label = at <= 1
    for start in ["4", "0", "1.5", "2.", "1e3", "1e-3"] {
      if is_label and start.to_int() is none { continue }
      (before, after) = ("{row[..at].replace("@", "7")}{start}", row[at + 1..].replace("@", "7"))
      givens = "1. F(a, b) = y for all a, b given\n2. y = z given\n"
      expect complaints("{givens}{before}5{after}") == "accepted"
      mistake = Mistake {
        row: 3,
        column: before.size + 1,
        message: "this comma splits a number: drop the comma, use a decimal point, or put a space after it",
      }

      expect mistakes_in("{givens}{before},5{after}") is some([only]) and only == mistake
    }
  }
}

test "any other comma reads the same without a space after it" {
  row = each(
    "assume a, 2*b > 0, c != 0",
    "3. F(x1, 2) = F(T_1, 2) + F((1), 2) + F(1, x) + F(1, -2) + F(1, .5) + F(1 , 2) given",
    "3. y = z by combining 1, 2",
    "3. y = z by substituting 2, 1[a = 0, b = 1], 1 into 2",
    "3. y = z given # 4, 000",
  )
  page = "assume k > 0 because it's 4,000\n1. F(a, b) = y for all a, b given\n2. y = z given\n{row}"
  expect parse_derivation(page.replace(", ", ",")) == parse_derivation(page)
}
