// Checks a whole derivation.
part promises

import runtime
import tasks
import ./algebra/rational { Rational }
import ./checking/knowledge { Powers }
import ./checking/line { Grounds, Reading, judge_line, judge_rounding }
import ./checking/marks { Mark, are_right_marks, mark_lines, rests_on }
import ./checking/reasons { Reasons }
import ./checking/step { Finding, Judgment }
import ./slips/advice { Advice, advise }
import ./syntax/derivation { Citation, Clause, Derivation, Line, Mistake, Unreadable, Use }
import ./syntax/expr { Equation }
import ./syntax/truth { World, is_numeric }
import ./syntax/values { put_in }

// Each list has an item for each line.
pub type Review {
  pub readonly derivation: Derivation,
  pub readonly findings: List<Finding>,
  pub readonly powers: List<Powers>,      // as in a Judgment
  pub readonly meanings: List<Equation>,  // as in a Reading
  pub readonly marks: List<Mark>,
  pub readonly advice: List<Advice?>,
}
  claim @marks.size == @derivation.lines.size and @advice.size == @marks.size
  claim are_right_marks(@marks, @derivation.lines, @findings)
  claim @findings.size == @marks.size
    and @powers.size == @marks.size
    and @meanings.size == @marks.size
  claim every at in 0..@marks.size {
    is_right_about(@derivation, @meanings, at, @findings[at], @powers[at], @advice[at])
  }

// Says that a line's finding and meaning, and any correction, are right wherever the assumptions
// and its conditions are met.
spec fn is_right_about(
  derivation: Derivation,
  meanings: [Equation],
  at: Int,
  finding: Finding,
  powers: Powers,
  advice: Advice?,
) -> Bool {
  line = derivation.lines.get(at) else return false
  meaning = meanings.get(at) else return false
  reading = Reading { judgment: Judgment { finding, powers }, meaning }
  cited = derivation.uses_of(line.cites, meanings)
  every world: World {
    if world.meets_all(derivation.assumptions)
        and world.fulfills_all(line.clause.conditions, :all) {
      reading.is_right_in(world, cited, line.equation)
        and if advice is some(:slip(slip)) { slip.is_right_in(world, cited) }
    }
  }
}

proof fn later_meanings_change_nothing(
  derivation: Derivation,
  meanings: [Equation],
  later: Equation,
  at: Int,
) {
  require 0 <= at < derivation.lines.size, at <= meanings.size

  spec cites = derivation.lines[at].cites
  claim derivation.uses_of(cites, meanings + [later]) == derivation.uses_of(cites, meanings)
}

pub fn Review.is_clean(self) -> Bool { @marks.all(mark => mark.is_trusted()) }

// A short line such as (a + b + c)^9999 can take any amount of work, and mustn't hold up the rest.
pub data TooCostly {}

const max_memory = 2 << 30

fn within_limits<R: Copy + Owned, E: Copy>(
  time_limit: Duration,
  work: concurrent fn() -> R fails E,
) -> R {
  limits = tasks.Limits { cpu: :total(time_limit), memory: max_memory }
  tasks.isolated(limits: limits, work) catch tasks.StopReport(stop) {
    if stop.reason is :cpu | :memory { fail TooCostly {} }
    if runtime.last_stop() is some(details) {
      Log.line("{details.file}:{details.line}: {details.message}")
    }

    panic("the check was stopped by a bug")
  }
}

// Fails if any line's conditions conflict, since anything would follow from them. If they're too
// costly to tell, so is the line.
fn refuse_conflicts(reasons: Reasons, lines: [Line], time_limit: Duration) {
  var mistakes = List<Mistake>()
  for line in lines {
    Clause { conditions, row, .. } = line.clause
    if conditions.is_empty() { continue }
    _ = within_limits(time_limit, () => reasons.assuming(conditions, [], row)) catch e {
      if e is Unreadable(conflict) { mistakes.extend(conflict.mistakes) }
    }
  }

  if not mistakes.is_empty() { fail Unreadable { mistakes } }
}

// Returns the powers of the cited lines, with the values put in.
fn cited_powers(cites: [Citation], earlier: [Powers]) -> Powers {
  var powers = Powers {}
  for cited in cites {
    powers.divisions.append(earlier[cited.at].divisions.map(each => put_in(cited.values, each)))
    powers.undecided.append(earlier[cited.at].undecided.map(each => put_in(cited.values, each)))
  }

  powers
}

fn judge_within_limits(
  reasons: Reasons,
  grounds: Grounds,
  equation: Equation,
  time_limit: Duration,
) -> Reading {
  claim every world: World {
    if reasons.hold_in(world) and world.fulfills_all(grounds.clause.conditions, :all) {
      result.is_right_in(world, grounds.cited, equation)
    }
  }

  judgment = within_limits(
    time_limit,
    () => judge_line(reasons, grounds, equation),
  ) catch TooCostly(_) {
    Judgment { finding: :doubtful(:too_costly) }
  }

  literal = Reading { judgment, meaning: equation }
  prove literal.judgment.finding is not :rounded(_, _) | :close(_, _)
  if literal.judgment.finding is not :doubtful(:does_not_follow) { return literal }
  rounded = within_limits(
    time_limit,
    () => judge_rounding(reasons, grounds, equation),
  ) catch TooCostly(_) {
    none
  }

  rounded else literal
}

// `time_limit` is for each line's check, and again for its rounding and for its advice. This fails
// with TooCostly only if the assumptions are.
pub fn review(take derivation: Derivation, time_limit: Duration) -> Review {
  claim if succeeds { result.derivation == derivation }

  reasons = within_limits(time_limit, () => Reasons(derivation.assumptions))
  refuse_conflicts(reasons, derivation.lines, time_limit)

  var findings = List<Finding>(), powers = List<Powers>(), advice = List<Advice?>()
  var meanings = List<Equation>()
  for at, line in derivation.lines {
    invariant findings.size == at
      and powers.size == at
      and advice.size == at
      and meanings.size == at
    invariant every done in 0..at {
      is_right_about(derivation, meanings, done, findings[done], powers[done], advice[done])
    }

    grounds = Grounds {
      clause: line.clause,
      cited: derivation.cited_by(at, meanings),
      powers: cited_powers(line.cites, powers),
    }

    Reading { judgment, meaning } = judge_within_limits(reasons, grounds, line.equation, time_limit)
    finding = judgment.finding
    advice.push(
      within_limits(
        time_limit,
        () => advise(derivation, reasons, at, grounds, finding, findings),
      ) catch TooCostly(_) {
        some(:unfinished)
      }
    )
    findings.push(finding)
    powers.push(judgment.powers)
    prove every done in 0..at {
      is_right_about(
        derivation,
        meanings + [meaning],
        done,
        findings[done],
        powers[done],
        advice[done],
      )
    } by {
      later_meanings_change_nothing(derivation, meanings, meaning, done)
    }

    proof later_meanings_change_nothing(derivation, meanings, meaning, at)
    prove is_right_about(derivation, meanings + [meaning], at, findings[at], powers[at], advice[at])
    meanings.push(meaning)
  }

  marks = mark_lines(derivation, findings)
  Review { derivation, findings, powers, meanings, marks, advice }
}
