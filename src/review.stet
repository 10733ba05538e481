// Checks a whole derivation.
part promises

import runtime
import tasks
import ./algebra/rational { Rational }
import ./checking/answers { judge_rounding }
import ./checking/knowledge { Powers }
import ./checking/line { Grounds, judge_line }
import ./checking/marks { Mark, are_right_marks, mark_lines, rests_on }
import ./checking/reading { Reading }
import ./checking/reasons { Reasons }
import ./checking/step { Finding, Judgment }
import ./slips/advice { Advice, advise }
import ./syntax/derivation { Citation, Clause, Derivation, Line, Mistake, Unreadable, Use }
import ./syntax/expr { Equation, Expr }
import ./syntax/truth { World, is_numeric }
import ./syntax/values { put_in }

// What's found about a line's own step. Its mark also depends on the faults in those that it cites.
pub data LineResult { reading: Reading, advice: Advice? }

pub fn LineResult.finding(self) -> read Finding { @reading.judgment.finding }

pub type Review {
  pub readonly derivation: Derivation,
  pub readonly results: List<LineResult>,
  pub readonly marks: List<Mark>,
}
  claim @marks.size == @derivation.lines.size and @results.size == @marks.size
  claim are_right_results(@results, @derivation)
  claim are_right_marks(@marks, @derivation.lines, @results.map(each => each.reading))

spec fn are_right_results(results: [LineResult], derivation: Derivation) -> Bool {
  every at, each in results { each.is_right_after(derivation, results[..at]) }
}

// Says that the reading of the line that follows the `earlier` ones, and any correction, are right
// wherever the assumptions and its conditions are met.
spec fn LineResult.is_right_after(self, derivation: Derivation, earlier: [LineResult]) -> Bool {
  line = derivation.lines.get(earlier.size) else return false
  cited = uses_after(derivation, earlier)
  every world: World {
    if world.meets_all(derivation.assumptions)
        and world.fulfills_all(line.clause.conditions, :all) {
      @reading.is_right_in(world, cited, line.equation)
        and if @advice is some(:slip(slip)) { slip.is_right_in(world, cited) }
    }
  }
}

// Returns the citations of the line that follows the `earlier` ones, with what each stands for.
spec fn uses_after(derivation: Derivation, earlier: [LineResult]) -> List<Use> {
  require earlier.size < derivation.lines.size

  derivation.lines[earlier.size].cites.map(citation => {
    (line, reading) = (derivation.lines[citation.at], earlier[citation.at].reading)
    Use {
      citation,
      equation: reading.exact_form(line.equation),
      clause: line.clause,
      rounded: if reading.rounding is none { none } else { line.equation },
    }
  })
}

pub fn Review.is_clean(self) -> Bool { @marks.all(mark => mark.is_trusted()) }

// A short line such as (a + b + c)^9999 can take any amount of work, and mustn't hold up the rest.
pub data TooCostly {}

const max_memory = 2 << 30

fn within_limits<R: Copy + Owned, E: Copy>(
  time_limit: Duration,
  work: concurrent fn() -> R fails E,
) -> R {
  limits = tasks.Limits { cpu: :total(time_limit), memory: max_memory }
  tasks.isolated(limits: limits, work) catch tasks.StopReport(stop) {
    if stop.reason is :cpu | :memory { fail TooCostly {} }
    if runtime.last_stop() is some(details) {
      Log.line("{details.file}:{details.line}: {details.message}")
    }

    panic("the check was stopped by a bug")
  }
}

// Fails if any line's conditions conflict, since anything would follow from them. If they're too
// costly to tell, so is the line.
fn refuse_conflicts(reasons: Reasons, lines: [Line], time_limit: Duration) {
  var mistakes = List<Mistake>()
  for line in lines {
    Clause { conditions, row, .. } = line.clause
    if conditions.is_empty() { continue }
    _ = within_limits(time_limit, () => reasons.assuming(conditions, [], row)) catch e {
      if e is Unreadable(conflict) { mistakes.extend(conflict.mistakes) }
    }
  }

  if not mistakes.is_empty() { fail Unreadable { mistakes } }
}

// Returns the powers of the cited lines, with the values put in.
fn cited_powers(cites: [Citation], earlier: [LineResult]) -> Powers {
  var powers = Powers {}
  for cited in cites {
    Powers { divisions, undecided } = earlier[cited.at].reading.judgment.powers
    powers.divisions.append(divisions.map(each => put_in(cited.values, each)))
    powers.undecided.append(undecided.map(each => put_in(cited.values, each)))
  }

  powers
}

// Returns what the line that follows the `earlier` ones may rely on.
fn grounds_after(derivation: Derivation, earlier: [LineResult]) -> Grounds {
  require earlier.size < derivation.lines.size
  claim result.cited == uses_after(derivation, earlier)

  Line { clause, cites, .. } = derivation.lines[earlier.size]
  cited = cites.map(each => derivation.use(each, earlier[each.at].reading.rounding?.equation()))
  Grounds { clause, cited, powers: cited_powers(cites, earlier) }
}

fn judge_within_limits(
  reasons: Reasons,
  grounds: Grounds,
  equation: Equation,
  time_limit: Duration,
) -> Reading {
  claim every world: World {
    if reasons.hold_in(world) and world.fulfills_all(grounds.clause.conditions, :all) {
      result.is_right_in(world, grounds.cited, equation)
    }
  }

  judgment = within_limits(
    time_limit,
    () => judge_line(reasons, grounds, equation),
  ) catch TooCostly(_) {
    Judgment { finding: :doubtful(:too_costly) }
  }

  literal = Reading { judgment }
  if literal.judgment.finding is not :doubtful(:does_not_follow) { return literal }
  rounded = within_limits(
    time_limit,
    () => judge_rounding(reasons, grounds, equation),
  ) catch TooCostly(_) {
    none
  }

  rounded else literal
}

fn check_next_line(
  derivation: Derivation,
  reasons: Reasons,
  earlier: [LineResult],
  time_limit: Duration,
) -> LineResult {
  require earlier.size < derivation.lines.size
  proved require every world: World {
    if world.meets_all(derivation.assumptions) { reasons.hold_in(world) }
  }

  claim result.is_right_after(derivation, earlier)

  (at, grounds) = (earlier.size, grounds_after(derivation, earlier))
  reading = judge_within_limits(reasons, grounds, derivation.lines[at].equation, time_limit)
  finding = reading.judgment.finding
  advice = within_limits(time_limit, () => {
    advise(derivation, reasons, at, grounds, finding, line => earlier[line].finding().is_correct())
  }) catch TooCostly(_) {
    some(:unfinished)
  }

  LineResult { reading, advice }
}

// `time_limit` is for each line's check, and again for its rounding and for its advice. This fails
// with TooCostly only if the assumptions are.
pub fn review(take derivation: Derivation, time_limit: Duration) -> Review {
  claim if succeeds { result.derivation == derivation }

  reasons = within_limits(time_limit, () => Reasons(derivation.assumptions))
  refuse_conflicts(reasons, derivation.lines, time_limit)

  var results = List<LineResult>()
  for at in 0..derivation.lines.size {
    invariant results.size == at and are_right_results(results, derivation)

    results.push(check_next_line(derivation, reasons, results, time_limit))
  }

  marks = mark_lines(derivation, results.map(each => each.reading))
  Review { derivation, results, marks }
}
