// A derivation as the student wrote it.
import ./expr { Equation, Expr }

pub table Relation | sign: Str {
  differs          | "!="
  above            | ">"
  below            | "<"
}

// One comparison from an `assume` line. `row` is where that is in the file, counted from 1.
pub data Assumption { left: Expr, relation: Relation, right: Expr, reason: Text?, row: Int }

pub fn Assumption.text(self) -> Text { "{@left.text()} {@relation.sign} {@right.text()}" }

// `label` is the student's number for the line, and `cites` holds positions in the list of lines. A
// given cites nothing.
pub data Line { label: Int, equation: Equation, cites: List<Size> }

pub data Derivation { assumptions: List<Assumption>, lines: List<Line> }
  where every at, line in lines {
    every cited in line.cites { cited < at }
  }

pub spec fn Derivation.equations_at(self, positions: [Size]) -> List<Equation> {
  require every at in positions { at < @lines.size }

  positions.map(at => @lines[at].equation)
}

pub fn Derivation.cited_by(self, at: Size) -> List<Equation> {
  require at < @lines.size
  claim result == @equations_at(@lines[at].cites)

  @lines[at].cites.map(cited => @lines[cited].equation)
}

// Returns the givens that a line rests on, through any number of citations.
pub fn Derivation.givens_behind(self, at: Size) -> List<Equation> {
  var reached = Set.of(@lines[at].cites), givens = List<Equation>()
  for earlier in reverse 0..at {
    if not reached.has(earlier) { continue }
    line = @lines[earlier]
    if line.cites.is_empty() { givens.push(line.equation) } else { reached.extend(line.cites) }
  }

  givens
}

// Something in the file that keeps it from being checked.
pub data Mistake { row: Int, column: Int?, message: Text }

pub data Unreadable { mistakes: List<Mistake> }
