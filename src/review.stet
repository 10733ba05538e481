// Checks a whole derivation.
part promises

import runtime
import tasks
import ./algebra/rational { Rational }
import ./checking/answers { judge_rounding }
import ./checking/knowledge { Powers }
import ./checking/line { Grounds, judge_line }
import ./checking/marks { Mark, are_right_marks, mark_lines, rests_on }
import ./checking/reading { Reading }
import ./checking/reasons { Reasons }
import ./checking/step { Judgment }
import ./slips/advice { Advice, advise }
import ./syntax/derivation { Citation, Clause, Derivation, Line, Mistake, Unreadable, Use }
import ./syntax/expr { Equation }
import ./syntax/truth { World, is_numeric }
import ./syntax/values { put_in }

// Each list has an item for each line.
pub type Review {
  pub readonly derivation: Derivation,
  pub readonly readings: List<Reading>,
  pub readonly marks: List<Mark>,
  pub readonly advice: List<Advice?>,
}
  claim @marks.size == @derivation.lines.size and @advice.size == @marks.size
  claim are_right_marks(@marks, @derivation.lines, @readings)
  claim @readings.size == @marks.size
  claim every at in 0..@marks.size {
    is_right_about(@derivation, @readings[..at], @readings[at], @advice[at])
  }

// Returns the citations of the line that follows the `earlier` ones, with what each stands for.
spec fn uses_after(derivation: Derivation, earlier: [Reading]) -> List<Use> {
  require earlier.size < derivation.lines.size

  derivation.lines[earlier.size].cites.map(citation => {
    (line, reading) = (derivation.lines[citation.at], earlier[citation.at])
    Use {
      citation,
      equation: reading.exact_form(line.equation),
      clause: line.clause,
      rounded: if reading.rounding is none { none } else { line.equation },
    }
  })
}

// Says that the reading of the line after the `earlier` ones, and any correction, are right
// wherever the assumptions and its conditions are met.
spec fn is_right_about(
  derivation: Derivation,
  earlier: [Reading],
  reading: Reading,
  advice: Advice?,
) -> Bool {
  line = derivation.lines.get(earlier.size) else return false
  cited = uses_after(derivation, earlier)
  every world: World {
    if world.meets_all(derivation.assumptions)
        and world.fulfills_all(line.clause.conditions, :all) {
      reading.is_right_in(world, cited, line.equation)
        and if advice is some(:slip(slip)) { slip.is_right_in(world, cited) }
    }
  }
}

pub fn Review.is_clean(self) -> Bool { @marks.all(mark => mark.is_trusted()) }

// A short line such as (a + b + c)^9999 can take any amount of work, and mustn't hold up the rest.
pub data TooCostly {}

const max_memory = 2 << 30

fn within_limits<R: Copy + Owned, E: Copy>(
  time_limit: Duration,
  work: concurrent fn() -> R fails E,
) -> R {
  limits = tasks.Limits { cpu: :total(time_limit), memory: max_memory }
  tasks.isolated(limits: limits, work) catch tasks.StopReport(stop) {
    if stop.reason is :cpu | :memory { fail TooCostly {} }
    if runtime.last_stop() is some(details) {
      Log.line("{details.file}:{details.line}: {details.message}")
    }

    panic("the check was stopped by a bug")
  }
}

// Fails if any line's conditions conflict, since anything would follow from them. If they're too
// costly to tell, so is the line.
fn refuse_conflicts(reasons: Reasons, lines: [Line], time_limit: Duration) {
  var mistakes = List<Mistake>()
  for line in lines {
    Clause { conditions, row, .. } = line.clause
    if conditions.is_empty() { continue }
    _ = within_limits(time_limit, () => reasons.assuming(conditions, [], row)) catch e {
      if e is Unreadable(conflict) { mistakes.extend(conflict.mistakes) }
    }
  }

  if not mistakes.is_empty() { fail Unreadable { mistakes } }
}

// Returns the powers of the cited lines, with the values put in.
fn cited_powers(cites: [Citation], earlier: [Reading]) -> Powers {
  var powers = Powers {}
  for cited in cites {
    Powers { divisions, undecided } = earlier[cited.at].judgment.powers
    powers.divisions.append(divisions.map(each => put_in(cited.values, each)))
    powers.undecided.append(undecided.map(each => put_in(cited.values, each)))
  }

  powers
}

// Returns what the line that follows the `earlier` ones may rely on.
fn grounds_after(derivation: Derivation, earlier: [Reading]) -> Grounds {
  require earlier.size < derivation.lines.size
  claim result.cited == uses_after(derivation, earlier)

  Line { clause, cites, .. } = derivation.lines[earlier.size]
  cited = cites.map(each => derivation.use(each, earlier[each.at].rounding?.equation()))
  Grounds { clause, cited, powers: cited_powers(cites, earlier) }
}

fn judge_within_limits(
  reasons: Reasons,
  grounds: Grounds,
  equation: Equation,
  time_limit: Duration,
) -> Reading {
  claim every world: World {
    if reasons.hold_in(world) and world.fulfills_all(grounds.clause.conditions, :all) {
      result.is_right_in(world, grounds.cited, equation)
    }
  }

  judgment = within_limits(
    time_limit,
    () => judge_line(reasons, grounds, equation),
  ) catch TooCostly(_) {
    Judgment { finding: :doubtful(:too_costly) }
  }

  literal = Reading { judgment }
  if literal.judgment.finding is not :doubtful(:does_not_follow) { return literal }
  rounded = within_limits(
    time_limit,
    () => judge_rounding(reasons, grounds, equation),
  ) catch TooCostly(_) {
    none
  }

  rounded else literal
}

// `time_limit` is for each line's check, and again for its rounding and for its advice. This fails
// with TooCostly only if the assumptions are.
pub fn review(take derivation: Derivation, time_limit: Duration) -> Review {
  claim if succeeds { result.derivation == derivation }

  reasons = within_limits(time_limit, () => Reasons(derivation.assumptions))
  refuse_conflicts(reasons, derivation.lines, time_limit)

  var readings = List<Reading>(), advice = List<Advice?>()
  for at, line in derivation.lines {
    invariant readings.size == at and advice.size == at
    invariant every done in 0..at {
      is_right_about(derivation, readings[..done], readings[done], advice[done])
    }

    grounds = grounds_after(derivation, readings)
    reading = judge_within_limits(reasons, grounds, line.equation, time_limit)
    advice.push(
      within_limits(time_limit, () => {
        advise(derivation, reasons, at, grounds, reading.judgment.finding, above => {
          readings[above].judgment.finding.is_correct()
        })
      }) catch TooCostly(_) {
        some(:unfinished)
      }
    )
    readings.push(reading)
  }

  marks = mark_lines(derivation, readings)
  Review { derivation, readings, marks, advice }
}
