// Turns the findings about single steps into marks, by following faults through the citations.
import /src/syntax/derivation { Derivation }
import ./step { Finding }

pub type Mark =
  | given
  | valid
  | needs_assumption
  | unproven
  | inherits(origins: List<Size>)  // the positions of the lines that are to blame

pub fn Mark.is_trusted(self) -> Bool { self is :given | :valid }

pub fn Mark.is_to_blame(self) -> Bool { self is :needs_assumption | :unproven }

// Says that only lines that are to blame are named, and that there's at least one.
pub spec fn blames_rightly(mark: Mark, earlier: [Mark]) -> Bool {
  if mark is :inherits(origins) {
    origins.size > 0
      and every origin in origins { origin < earlier.size and earlier[origin].is_to_blame() }
  }
}

// Returns the lines to blame for any faults in the cited ones.
fn origins_of(cites: [Size], earlier: [Mark]) -> List<Size> {
  require every cited in cites { cited < earlier.size }
  proved require every mark in earlier { blames_rightly(mark, earlier) }
  claim result.is_empty() == every cited in cites { earlier[cited].is_trusted() }
  claim every origin in result { origin < earlier.size and earlier[origin].is_to_blame() }

  var origins = List<Size>()
  for cited in cites {
    match earlier[cited] {
      :given | :valid => {}
      :needs_assumption | :unproven => origins.push(cited)
      :inherits(inherited) => origins.extend(inherited)
    }
  }

  origins.sort()
  origins.dedup()
  origins
}

fn mark_line(finding: Finding, cites: [Size], take origins: List<Size>) -> Mark {
  match finding {
    :needs(_) => :needs_assumption
    :doubtful(_) => :unproven
    :sound(_) | :unusable_citations if not origins.is_empty() => :inherits(origins)
    :sound(_) => if cites.is_empty() { :given } else { :valid }
    :unusable_citations => :unproven
  }
}

// `findings` has one finding for each line.
pub fn mark_lines(derivation: Derivation, findings: [Finding]) -> List<Mark> {
  require findings.size == derivation.lines.size
  claim result.size == derivation.lines.size

  // A line is trusted exactly when its own step is sound and all that it cites is trusted.
  claim every at, line in derivation.lines {
    result[at].is_trusted()
      == (findings[at] is :sound(_) and every cited in line.cites { result[cited].is_trusted() })
  }

  // A correct step is never blamed, and a failed one is never excused by an earlier fault.
  claim every at, finding in findings {
    (if finding is :sound(_) { not result[at].is_to_blame() })
      and (if finding is :needs(_) | :doubtful(_) { result[at].is_to_blame() })
  }

  // An inherited fault leads to an earlier line that failed by itself.
  claim every at, mark in result { blames_rightly(mark, result[..at]) }

  var marks = List<Mark>()
  for at, line in derivation.lines {
    marks.push(mark_line(findings[at], line.cites, origins_of(line.cites, marks)))
  }

  marks
}
