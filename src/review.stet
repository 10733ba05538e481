// Checks a whole derivation.
import ./checking/marks { Mark, mark_lines }
import ./checking/reasons { Reasons }
import ./checking/step { Finding, judge }
import ./slips/advice { Advice, advise }
import ./syntax/derivation { Derivation }

// Each list has an item for each line.
pub data Review {
  derivation: Derivation,
  findings: List<Finding>,
  marks: List<Mark>,
  advice: List<Advice?>,
}

pub fn Review.is_clean(self) -> Bool { @marks.all(mark => mark.is_trusted()) }

pub fn review(take derivation: Derivation) -> Review {
  reasons = Reasons(derivation.assumptions)
  var findings = List<Finding>(), advice = List<Advice?>()
  for at, line in derivation.lines {
    finding = judge(reasons, derivation.cited_by(at), line.equation)
    advice.push(advise(derivation, reasons, at, finding))
    findings.push(finding)
  }

  marks = mark_lines(derivation, findings)
  Review { derivation, findings, marks, advice }
}
