import /src/syntax/derivation { Citation, Line }
import /src/syntax/written { equation_of }
import ./step { Finding, Judgment }

type Kind = sound | needs | doubtful | unusable

table finding_of(kind: Kind) -> Finding {
  :sound    => :sound([])
  :needs    => :needs([])
  :doubtful => :doubtful(:does_not_follow)
  :unusable => :unusable_citations
}

fn marks_of(steps: [(Kind, List<Size>)]) -> List<Mark> {
  lines = steps.map(((_, cites)) => Line {
    label: 0,
    equation: equation_of("x = x"),
    cites: cites.map(at => Citation { at }),
  })

  readings = steps.map(((kind, _)) => Reading { judgment: Judgment { finding: finding_of(kind) } })
  mark_lines(Derivation { assumptions: [], lines }, readings)
}

test "a fault is inherited along the citations, and nowhere else" {
  expect marks_of([(:sound, []), (:doubtful, [0]), (:sound, [1]), (:sound, [2]), (:sound, [0])])
    == [:given, :unproven, :inherits([1]), :inherits([1]), :valid]
}

test "each origin is named once, in order" {
  expect marks_of([(:needs, []), (:doubtful, []), (:sound, [1, 0]), (:sound, [2, 1])])
    == [:needs_assumption, :unproven, :inherits([0, 1]), :inherits([0, 1])]
}

test "a second fault is the line's own" {
  expect marks_of([(:needs, []), (:doubtful, [0]), (:sound, [1])])
    == [:needs_assumption, :unproven, :inherits([1])]
}

test "contradictory citations are put down to an earlier fault, if there is one" {
  expect marks_of([(:sound, []), (:doubtful, [0]), (:unusable, [0, 1]), (:unusable, [0])])
    == [:given, :unproven, :inherits([1]), :unproven]
}
