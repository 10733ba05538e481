// Checks a whole derivation.
import /src/syntax/derivation { Derivation }
import ./marks { Mark, mark_lines }
import ./reasons { Reasons }
import ./step { Finding, judge }

// There's a finding and a mark for each line.
pub data Review { derivation: Derivation, findings: List<Finding>, marks: List<Mark> }

pub fn Review.is_clean(self) -> Bool { @marks.all(mark => mark.is_trusted()) }

pub fn review(take derivation: Derivation) -> Review {
  reasons = Reasons(derivation.assumptions)
  findings = derivation.lines.map(line => {
    judge(reasons, line.cites.map(cited => derivation.lines[cited].equation), line.equation)
  })

  marks = mark_lines(derivation, findings)
  Review { derivation, findings, marks }
}
