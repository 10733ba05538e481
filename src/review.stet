// Checks a whole derivation.
import runtime
import tasks
import ./checking/marks { Mark, are_right_marks, mark_lines }
import ./checking/reasons { Reasons }
import ./checking/step { Finding, judge }
import ./slips/advice { Advice, advise }
import ./syntax/derivation { Derivation }

// Each list has an item for each line.
pub type Review {
  pub readonly derivation: Derivation,
  pub readonly findings: List<Finding>,
  pub readonly marks: List<Mark>,
  pub readonly advice: List<Advice?>,
}
  claim @marks.size == @derivation.lines.size and @advice.size == @marks.size
  claim are_right_marks(@marks, @derivation.lines, @findings)

pub fn Review.is_clean(self) -> Bool { @marks.all(mark => mark.is_trusted()) }

// A short line such as (a + b + c)^9999 can take any amount of work, and mustn't hold up the rest.
pub data TooCostly {}

const max_memory = 2 << 30

fn within_limits<R: Copy + Owned, E: Copy>(
  time_limit: Duration,
  work: concurrent fn() -> R fails E,
) -> R {
  limits = tasks.Limits { cpu: :total(time_limit), memory: max_memory }
  tasks.isolated(limits: limits, work) catch tasks.StopReport(stop) {
    if stop.reason is :cpu | :memory { fail TooCostly {} }
    if runtime.last_stop() is some(details) {
      Log.line("{details.file}:{details.line}: {details.message}")
    }

    panic("the check was stopped by a bug")
  }
}

// `time_limit` is for each line's check, and again for its advice. This fails with TooCostly only
// if the assumptions are.
pub fn review(take derivation: Derivation, time_limit: Duration) -> Review {
  claim if succeeds { result.derivation == derivation }

  reasons = within_limits(time_limit, () => Reasons(derivation.assumptions))
  var findings = List<Finding>(), advice = List<Advice?>()
  for at, line in derivation.lines {
    finding: Finding = within_limits(
      time_limit,
      () => judge(reasons, derivation.cited_by(at), line.equation),
    ) catch TooCostly(_) {
      :doubtful(:too_costly)
    }

    advice.push(
      within_limits(time_limit, () => advise(derivation, reasons, at, finding)) catch TooCostly(_) {
        some(:unfinished)
      }
    )
    findings.push(finding)
  }

  marks = mark_lines(derivation, findings)
  Review { derivation, findings, marks, advice }
}
