// A derivation as the student wrote it.
import ./expr { Equation, Expr, whole_number }
import ./truth { World }
import ./values { put_in, put_in_sides }

pub table Relation | sign: Str {
  differs          | "!="
  above            | ">"
  below            | "<"
}

// One comparison from an `assume` line. `row` is where that is in the file, counted from 1.
pub data Assumption { left: Expr, relation: Relation, right: Expr, reason: Text?, row: Int }

pub fn Assumption.text(self) -> Text { "{@left.text()} {@relation.sign} {@right.text()}" }

// Says that an expression is above zero, or else just that it isn't zero.
pub data Condition { expr: Expr, is_positive: Bool = false }

pub fn Condition.assumption(self, row: Int) -> Assumption {
  relation: Relation = if @is_positive { :above } else { :differs }
  Assumption { left: @expr, relation, right: whole_number(0), reason: none, row }
}

pub fn Condition.at_values(self, values: [Expr]) -> Condition {
  claim every world: World {
    if world.fulfills(result, :numeric) { world.at_values(values).fulfills(self, :numeric) }
  }

  Condition { ..self, expr: put_in(values, @expr) }
}

// One that has its line's own names can't be an assumption of the page.
pub fn Condition.has_own_names(self) -> Bool {
  @expr.nodes().any(node => node is :name(variable) and variable.position is not none)
}

pub fn conditions_text(conditions: [Condition]) -> Text {
  conditions
    .map(each => "{each.expr.text()} {if each.is_positive { ">" } else { "!=" }} 0")
    .join(", ")
}

// The `for all` that follows an equation. An ordinary line's has no names.
pub data Clause { names: List<Text> = [], conditions: List<Condition> = [], row: Int = 0 }

pub fn Clause.is_general(self) -> Bool { not @names.is_empty() }

fn Clause.text(self) -> Text {
  if not @is_general() { return "" }
  limits = if @conditions.is_empty() { "" } else { " where {conditions_text(@conditions)}" }
  " for all {@names.join(", ")}{limits}"
}

// `at` is a position in the list of lines, and there's a value for each of that line's names.
pub data Citation {
  at: Size,
  values: List<Expr> = [],
  left_open: List<Text> = [],  // the names that stand for themselves, as no value was written
}

// `label` is the student's number for the line. A given cites nothing.
pub data Line { label: Int, equation: Equation, clause: Clause = Clause {}, cites: List<Citation> }

pub fn Line.text(self) -> Text { "{@equation.text()}{@clause.text()}" }

// A citation, with what the line that it names stands for.
pub data Use {
  citation: Citation,
  equation: Equation,
  clause: Clause,
  rounded: Equation? = none,  // what the student wrote, if that's not what it stands for
}

pub fn Use.is_ordinary(self) -> Bool {
  @citation.values.is_empty() and @clause.conditions.is_empty()
}

pub fn Use.written_out(self) -> Equation {
  claim every world: World {
    if world.bears_out(self) { world.satisfies(result) }
  }

  put_in_sides(@citation.values, @equation)
}

pub fn Use.conditions(self) -> List<Condition> {
  @clause.conditions.map(condition => condition.at_values(@citation.values))
}

pub data Derivation { assumptions: List<Assumption>, lines: List<Line> }
  where every at, line in lines {
    every cited in line.cites { cited.at < at }
  }

// `exact` is what the cited line stands for, if that's not what's written.
pub fn Derivation.use(self, citation: Citation, exact: Equation? = none) -> Use {
  Line { equation, clause, .. } = @lines[citation.at]
  rounded: Equation? = if exact is none { none } else { equation }
  Use { citation, equation: exact else equation, clause, rounded }
}

// Returns the givens that a line rests on, through any number of citations. A general one is only
// known to hold at the values that a sound ordinary line gave it.
pub fn Derivation.givens_behind(self, at: Size, is_sound: fn(Int) -> Bool) -> List<Equation> {
  var reached = Set.of([at]), givens = List<Equation>()
  for later in reverse 0..=at {
    if not reached.has(later) { continue }
    line = @lines[later]
    if later < at and line.cites.is_empty() and not line.clause.is_general() {
      givens.push(line.equation)
    }

    for citation in line.cites {
      reached.add(citation.at)
      cited = @lines[citation.at]
      is_general_given = cited.cites.is_empty() and cited.clause.is_general()
      if is_general_given and not line.clause.is_general() and is_sound(later) {
        givens.push(@use(citation).written_out())
      }
    }
  }

  givens
}

// Something in the file that keeps it from being checked.
pub data Mistake { row: Int, column: Int?, message: Text }

pub data Unreadable { mistakes: List<Mistake> }
