// Turns the readings of single steps into marks, by following faults through the citations.
import /src/syntax/derivation { Citation, Derivation, Line }
import ./reading { Reading }

pub type Mark =
  | given
  | valid
  | rounded
  | close
  | needs_assumption
  | unproven
  | inherits(origins: List<Size>)  // the positions of the lines that are to blame

pub fn Mark.is_trusted(self) -> Bool { self is :given | :valid | :rounded | :close }

pub fn Mark.is_to_blame(self) -> Bool { self is :needs_assumption | :unproven }

// Says that only lines that are to blame are named, and that there's at least one.
pub spec fn blames_rightly(mark: Mark, earlier: [Mark]) -> Bool {
  if mark is :inherits(origins) {
    origins.size > 0
      and every origin in origins { origin < earlier.size and earlier[origin].is_to_blame() }
  }
}

// Says that citing the line at `cited`, which has this mark, passes on the fault in `origin`.
pub spec fn passes_on(cited: Int, mark: Mark, origin: Size) -> Bool {
  (mark.is_to_blame() and origin == cited) or (mark is :inherits(origins) and origins.has(origin))
}

// Returns the lines to blame for any faults in the cited ones.
fn origins_of(cites: [Citation], earlier: [Mark]) -> List<Size> {
  require every cited in cites { cited.at < earlier.size }
  proved require every mark in earlier { blames_rightly(mark, earlier) }
  claim result.is_empty() == every cited in cites { earlier[cited.at].is_trusted() }
  claim every origin in result { origin < earlier.size and earlier[origin].is_to_blame() }
  claim every origin: Size {
    result.has(origin) == any cited in cites { passes_on(cited.at, earlier[cited.at], origin) }
  }

  var origins = List<Size>()
  for done, cited in cites {
    invariant every origin: Size {
      origins.has(origin)
        == any each in cites[..done] { passes_on(each.at, earlier[each.at], origin) }
    }

    match earlier[cited.at] {
      :given | :valid | :rounded | :close => {}
      :needs_assumption | :unproven => origins.push(cited.at)
      :inherits(inherited) => origins.extend(inherited)
    }
  }

  origins.sort()
  origins.dedup()
  origins
}

fn mark_line(reading: Reading, cites: [Citation], take origins: List<Size>) -> Mark {
  match reading.judgment.finding {
    :needs(_) => :needs_assumption
    :doubtful(_) => :unproven
    :sound(_) | :unusable_citations if not origins.is_empty() => :inherits(origins)
    :unusable_citations => :unproven
    :sound(_) => match reading.rounding?.accuracy {
      none => if cites.is_empty() { :given } else { :valid }
      some(:rounded) => :rounded
      some(:close) => :close
    }
  }
}

// Says when a line gets each mark, and which lines an inherited fault names.
pub spec fn is_right_mark(
  mark: Mark,
  reading: Reading,
  cites: [Citation],
  earlier: [Mark],
) -> Bool {
  if any cited in cites { cited.at >= earlier.size } { return false }
  cites_no_fault = every cited in cites { earlier[cited.at].is_trusted() }
  (finding, accuracy) = (reading.judgment.finding, reading.rounding?.accuracy)
  match mark {
    :given => finding is :sound(_) and accuracy is none and cites.is_empty()
    :valid => finding is :sound(_) and accuracy is none and not cites.is_empty() and cites_no_fault
    :rounded => finding is :sound(_) and accuracy is some(:rounded) and cites_no_fault
    :close => finding is :sound(_) and accuracy is some(:close) and cites_no_fault
    :needs_assumption => finding is :needs(_)
    :unproven => finding is :doubtful(_) or (finding is :unusable_citations and cites_no_fault)
    :inherits(origins) => finding is :sound(_) | :unusable_citations
      and not cites_no_fault
      and every origin: Size {
        origins.has(origin) == any cited in cites { passes_on(cited.at, earlier[cited.at], origin) }
      }
  }
}

pub spec fn are_right_marks(marks: [Mark], lines: [Line], readings: [Reading]) -> Bool {
  marks.size <= lines.size and marks.size <= readings.size and every at, mark in marks {
    is_right_mark(mark, readings[at], lines[at].cites, marks[..at])
  }
}

pub fn mark_lines(derivation: Derivation, readings: [Reading]) -> List<Mark> {
  require readings.size == derivation.lines.size
  claim result.size == derivation.lines.size
  claim are_right_marks(result, derivation.lines, readings)

  // A line is trusted exactly when its own step is correct and all that it cites is trusted.
  claim every at, line in derivation.lines {
    result[at].is_trusted()
      == (readings[at].judgment.finding.is_correct()
        and every cited in line.cites { result[cited.at].is_trusted() })
  }

  // A correct step is never blamed, and a failed one is never excused by an earlier fault.
  claim every at, reading in readings {
    finding = reading.judgment.finding
    (if finding.is_correct() { not result[at].is_to_blame() })
      and (if finding is :needs(_) | :doubtful(_) { result[at].is_to_blame() })
  }

  // An inherited fault leads to an earlier line that failed by itself.
  claim every at, mark in result { blames_rightly(mark, result[..at]) }

  var marks = List<Mark>()
  for at, line in derivation.lines {
    marks.push(mark_line(readings[at], line.cites, origins_of(line.cites, marks)))
  }

  marks
}

// Says that the line at `at` cites the one at `other`, directly or through other lines.
pub spec fn rests_on(lines: [Line], at: Int, other: Int) -> Bool {
  decreases at

  0 <= at < lines.size and any cited in lines[at].cites {
    cited.at < at and (cited.at == other or rests_on(lines, cited.at, other))
  }
}

// I'm never sent to a line that has nothing to do with mine.
pub proof fn named_lines_are_behind(
  marks: [Mark],
  lines: [Line],
  readings: [Reading],
  at: Size,
  origin: Size,
) {
  require are_right_marks(marks, lines, readings), at < marks.size
  require marks[at] is :inherits(origins) and origins.has(origin)
  decreases at
  claim rests_on(lines, at, origin)

  if lines[at].cites.first_where(
    each => each.at < at and passes_on(each.at, marks[each.at], origin)
  ) is some(cited) {
    if cited.at != origin or not marks[cited.at].is_to_blame() {
      named_lines_are_behind(marks, lines, readings, cited.at, origin)
    }
  }
}

// No fault behind my line is hidden from me. Unless my line has a fault of its own, it names that
// one, or else a later one that rests on it.
pub proof fn no_fault_is_left_out(
  marks: [Mark],
  lines: [Line],
  readings: [Reading],
  at: Size,
  faulty: Size,
) {
  require are_right_marks(marks, lines, readings), faulty < marks.size, at < marks.size
  require rests_on(lines, at, faulty), marks[faulty].is_to_blame()
  decreases at
  claim marks[at].is_to_blame()
    or (marks[at] is :inherits(origins)
      and any origin in origins { origin == faulty or rests_on(lines, origin, faulty) })

  prove is_right_mark(marks[at], readings[at], lines[at].cites, marks[..at])

  if lines[at].cites.first_where(
    each => each.at < at and (each.at == faulty or rests_on(lines, each.at, faulty))
  ) is some(cited) {
    if cited.at != faulty {
      no_fault_is_left_out(marks, lines, readings, cited.at, faulty)
    }
  }
}
