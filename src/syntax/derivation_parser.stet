// Reads a derivation, which has an `assume` line or a numbered equation on each row.
import scan { Scanner }
import ./derivation {
  Assumption, Citation, Clause, Condition, Derivation, Line, Mistake, Relation, Unreadable,
}
import ./expr { Equation, Expr, page_variable }
import ./expr_parser {
  digits, eat_name, letters, parse_equation, parse_expr, refuse_splitting_comma,
}

// Where a line is. It has no clause if it couldn't be read.
data Known { at: Size, clause: Clause? }

type Parser {
  assumptions: List<Assumption> = [],
  lines: List<Line> = [],
  labeled: Map<Int, Known> = Map(),
}

fn eat_relation(edit input: Scanner) -> Relation? {
  if ["<=", ">=", "≤", "≥"].any(sign => input.eat_token(sign)) {
    fail input.error("this allows the sides to be equal: use !=, > or <")
  }

  if input.eat_token("≠") { return :differs }
  Relation.all.first_where(relation => input.eat_token(relation.sign))
}

// Reads `k, A > 0` or `T1 > T2 > T3`, and returns each comparison that it makes.
fn parse_comparisons(edit input: Scanner, row: Int) -> List<Assumption> {
  var lefts: List<Expr> = [parse_expr(edit input)]
  while input.eat_token(",") { lefts.push(parse_expr(edit input)) }
  relation = eat_relation(edit input) else fail input.error("expected !=, > or <")

  var comparisons = List<Assumption>()
  loop {
    right = parse_expr(edit input)
    for left in lefts {
      comparisons.push(Assumption { left, relation, right, reason: none, row })
    }

    next = eat_relation(edit input) else return comparisons
    if next != relation or relation is :differs {
      fail input.error("a chain has to be all > or all <")
    }

    lefts.push(right)
  }
}

fn parse_comparison_list(edit input: Scanner, row: Int) -> List<Assumption> {
  var comparisons = parse_comparisons(edit input, row)
  while input.eat_token(",") { comparisons.append(parse_comparisons(edit input, row)) }
  comparisons
}

fn parse_assumptions(edit input: Scanner, row: Int) -> List<Assumption> {
  assumptions = parse_comparison_list(edit input, row)
  if not input.eat_keyword("because", letters) {
    input.expect_end()
    return assumptions
  }

  reason = input.rest.trim()
  if reason.is_empty() { fail input.error("expected a reason") }
  assumptions.map(assumption => Assumption { ..assumption, reason })
}

// Reads a name that isn't one of the `earlier` ones.
fn parse_new_name(edit input: Scanner, earlier: [Text]) -> Text {
  _ = input.skip_to_token()
  start = input.offset()
  name = copy eat_name(edit input) else fail input.error("expected a name")
  if earlier.has(name) { fail input.error_at(start, "{name} is named twice") }
  name
}

fn parse_conditions(edit input: Scanner, names: [Text], row: Int) -> List<Condition> {
  if not input.eat_keyword("where", letters) { return [] }
  _ = input.skip_to_token()
  start = input.offset()
  parse_comparison_list(edit input, row).map(each => {
    if each.relation is :below or not (each.right is :number(number) and number.digits.is_zero()) {
      fail input.error_at(start, "a condition has to be > 0 or != 0, and {each.text()} isn't")
    }

    Condition { expr: each.left.for_all(names), is_positive: each.relation is :above }
  })
}

fn parse_clause(edit input: Scanner, row: Int) -> Clause {
  if not input.eat_keyword("for", letters) { return Clause {} }
  if not input.eat_keyword("all", letters) { fail input.error("expected all") }

  var names: List<Text> = [parse_new_name(edit input, [])]
  while input.eat_token(",") { names.push(parse_new_name(edit input, names)) }
  Clause { names, conditions: parse_conditions(edit input, names, row), row }
}

// Reads 3 or (3). Cited ones may be listed as 1,2.
fn parse_label(edit input: Scanner, is_cited: Bool) -> Int {
  is_bracketed = input.eat_token("(")
  label = input.eat_word(digits).to_int() else fail input.error("expected a line's number")
  if not is_cited { refuse_splitting_comma(input) }
  if is_bracketed { input.expect_token(")") }
  label
}

// Reads any [a = b, b = 2*r] after the label of a line with this clause.
fn parse_values(edit input: Scanner, label: Int, clause: Clause?) -> Map<Text, Expr> {
  var values = Map<Text, Expr>()
  if not input.eat_token("[") { return values }
  loop {
    name = parse_new_name(edit input, values.keys())
    if clause is some(cited) and not cited.names.has(name) {
      fail input.error_at(input.offset() - name.size, "line {label} isn't for all {name}")
    }

    input.expect_token("=")
    values[name] = parse_expr(edit input)
    if not input.eat_token(",") { break }
  }

  input.expect_token("]")
  values
}

// `own` has the citing line's names.
fn Parser.parse_citation(self, edit input: Scanner, own: [Text]) -> Citation {
  _ = input.skip_to_token()
  start = input.offset()
  label = parse_label(edit input, is_cited: true)
  known =
    @labeled.get(label) else fail input.error_at(start, "there's no line {label} above this one")
  written = parse_values(edit input, label, known.clause)
  names = known.clause?.names else written.keys()
  Citation {
    at: known.at,
    values: names.map(name => (written.get(name) else page_variable(name)).for_all(own)),
    left_open: names.filter(name => not written.has(name)),
  }
}

fn add_if_new(edit cites: List<Citation>, take citation: Citation) {
  if not cites.any(each => each.at == citation.at and each.values == citation.values) {
    cites.push(citation)
  }
}

fn Parser.parse_citations(self, edit input: Scanner, own: [Text]) -> List<Citation> {
  var cites: List<Citation> = [@parse_citation(edit input, own)]
  loop {
    has_comma = input.eat_token(",")
    if not input.eat_keyword("and", letters) and not has_comma { return cites }
    add_if_new(edit cites, @parse_citation(edit input, own))
  }
}

fn Parser.parse_justification(self, edit input: Scanner, own: [Text]) -> List<Citation> {
  if input.eat_keyword("given", letters) { return [] }
  if not input.eat_keyword("by", letters) { fail input.error("expected given or by") }

  if input.eat_keyword("rearranging", letters) {
    cites = @parse_citations(edit input, own)
    if cites.size > 1 {
      fail input.error("rearranging takes one line: write combining")
    }

    cites
  } else if input.eat_keyword("substituting", letters) {
    var cites = @parse_citations(edit input, own)
    if not input.eat_keyword("into", letters) { fail input.error("expected into") }
    add_if_new(edit cites, @parse_citation(edit input, own))
    if cites.size < 2 {
      fail input.error("substituting takes two lines or more: write rearranging")
    }

    cites
  } else if input.eat_keyword("combining", letters) {
    cites = @parse_citations(edit input, own)
    if cites.size < 2 {
      fail input.error("combining takes two lines or more: write rearranging")
    }

    cites
  } else {
    fail input.error("expected rearranging, substituting or combining")
  }
}

fn Parser.parse_line(self, edit input: Scanner, label: Int, row: Int) -> Line {
  Equation { left, right } = parse_equation(edit input)
  clause = parse_clause(edit input, row)
  cites = @parse_justification(edit input, clause.names)
  input.expect_end()
  equation = Equation { left: left.for_all(clause.names), right: right.for_all(clause.names) }
  Line { label, equation, clause, cites }
}

fn Parser.read_row(edit self, text: Str, row: Int) {
  var input = scan.new(text)
  first = input.skip_to_token() else return
  if input.eat_keyword("assume", letters) {
    return @assumptions.append(parse_assumptions(edit input, row))
  }

  if first is not '(' | '0'..='9' { fail input.error("expected assume or a line's number") }
  label = parse_label(edit input, is_cited: false)

  // Without the space, "1.5*x = y" would be line 1.
  if first != '(' and not (input.eat(". ") or input.eat(".\t")) {
    fail input.error("expected a period and a space after the line's number")
  }

  if @labeled.has(label) { fail input.error_at(0, "there's already a line {label}") }

  // A line with a mistake still gets its label, so that citing it isn't a second mistake.
  line = @parse_line(edit input, label, row) catch e {
    @labeled[label] = Known { at: @lines.size, clause: none }
    fail e
  }

  @labeled[label] = Known { at: @lines.size, clause: line.clause }
  @lines.push(line)
}

// Unicode's other line breaks end a row too, or a comment would hide the rows after it.
const line_breaks: List<Text> = ["\r\n", "\r", "\u{b}", "\u{c}", "\u{85}", "\u{2028}", "\u{2029}"]

fn with_plain_breaks(take text: Text) -> Text {
  for line_break in line_breaks { text = text.replace(line_break, "\n") }
  text
}

// Fails with the first mistake on every row that has one.
pub fn parse_derivation(text: Str) -> Derivation {
  var parser = Parser {}, mistakes = List<Mistake>()
  page = with_plain_breaks(text.trim_prefix("\u{feff}"))
  for index, written in page.lines() {
    row = index + 1
    parser.read_row(written.cut('#').0, row) catch e {
      mistakes.push(match e {
        scan.ParseError(error) => Mistake { row, column: error.column, message: error.message }
        TooDeep(_) => Mistake { row, column: none, message: "this is nested too deeply" }
      })
    }
  }

  if not mistakes.is_empty() { fail Unreadable { mistakes } }
  Derivation { assumptions: parser.assumptions, lines: parser.lines }
}
