// Judges a line that may be general, or use general lines, as a step between written-out equations.
import /src/syntax/derivation { Clause, Condition, Unreadable, Use }
import /src/syntax/expr { Equation, Expr }
import /src/syntax/truth { World }
import ./knowledge { Knowledge, Powers }
import ./offers { are_ambiguous, doubt_about, merged }
import ./reasons { Reason, Reasons, Scope }
import ./reduction { DividesByZero, Symbols }
import ./step { Finding, Judgment, judge, judge_condition, judge_power, judge_value }

// What a line may rely on besides the assumptions. `powers` has those of the cited lines'
// judgments, with the values put in.
pub data Grounds { clause: Clause, cited: List<Use>, powers: Powers }

pub fn Grounds.written_out(self) -> List<Equation> {
  claim result.size == @cited.size
  claim every world: World {
    if every use in @cited { world.bears_out(use) } { world.satisfies_all(result) }
  }

  @cited.map(use => use.written_out())
}

fn Grounds.ordinary_lines(self) -> List<Equation> {
  claim every world: World {
    if every use in @cited {
      if use.is_ordinary() { world.bears_out(use) }
    } {
      world.satisfies_all(result)
    }
  }

  @cited.filter(use => use.is_ordinary()).map(use => use.written_out())
}

fn Grounds.has_general_use(self) -> Bool { @cited.any(use => not use.is_ordinary()) }

// Returns the positions of the cited lines that stand for an exact value: those that are rounded or
// close, and the answers that would be if they had the assumptions that they lack.
pub fn Grounds.rounded_lines(self) -> List<Size> {
  @cited.filter_map(use => if use.rounded is none { none } else { use.citation.at })
}

// Returns the values that the uses give, and their conditions with those put in.
fn Grounds.demanded(self) -> List<Expr> {
  @cited.flat_map(use => use.citation.values + use.conditions().map(each => each.expr))
}

// Returns the reasons within the line, where its conditions and any `offers` count as assumptions.
// Fails if they conflict.
pub fn Grounds.scope(self, reasons: Reasons, offers: [Condition], equation: Equation) -> Scope {
  sides = (@written_out() + [equation]).flat_map(each => [each.left, each.right])
  reasons.assuming(@clause.conditions + offers, sides + @demanded(), @clause.row)
}

// Returns the reasons that could bear on the step, with its conditions among them.
pub fn Grounds.reasons_about(self, reasons: Reasons, equation: Equation) -> List<Reason> {
  equations = @written_out() + [equation]
  if @clause.conditions.is_empty() { return reasons.about(equations) }
  scope = @scope(reasons, [], equation) catch Unreadable(_) {
    panic("conflicting conditions have been refused")
  }

  scope.reasons.about(equations)
}

// Says that a line's judgment is right in this world, where the cited lines may be general. Most
// doubts say nothing of it.
pub spec fn is_right_about_line(
  judgment: Judgment,
  world: World,
  cited: [Use],
  equation: Equation,
) -> Bool {
  match judgment.finding {
    :sound(_) => world.justifies(equation, cited, [])
      and if world.grants(cited) {
        world.defines_sides(equation, :numeric_or_in(judgment.powers.divisions))
      }
    :needs(needs) => needs.size > 0 and world.justifies(equation, cited, needs)
    :unusable_citations => not every use in cited { world.bears_out(use) }
    :doubtful(:impossible_given) => not world.satisfies(equation)
    :doubtful(_) => true
  }
}

// Returns the finding about two things that both have to hold.
fn both(take first: Finding, take second: Finding) -> Finding {
  claim (result is :sound(_)) == (first is :sound(_) and second is :sound(_))
  claim if first.is_about_values() and second.is_about_values() { result.is_about_values() }
  claim if first is :sound(_) and second is not :sound(_) { result == second }

  match (first, second) {
    (:sound(sources), :sound(more)) => :sound(Set.of(sources + more).keys().sorted())
    (:needs(needs), :needs(more)) => :needs(Set.of(needs + more).keys())
    (:doubtful(_) | :unusable_citations, _) | (:needs(_), :sound(_)) => first
    else => second
  }
}

fn judge_values(knowledge: Knowledge, cited: [Use]) -> Finding {
  claim result.is_about_values()
  claim every world: World {
    if result is :sound(_) and knowledge.is_true_in(world) {
      every use in cited { world.defines_each(use.citation.values, :numeric) }
    }
  }

  var finding: Finding = :sound([])
  for use in cited {
    for value in use.citation.values { finding = both(finding, judge_value(knowledge, value)) }
  }

  finding
}

// Judges whether each use's values meet its line's conditions.
fn judge_conditions(knowledge: Knowledge, reasons: [Reason], cited: [Use]) -> Finding {
  claim result.is_about_values()
  claim every world: World {
    if result is :sound(_)
        and knowledge.is_true_in(world)
        and every reason in reasons { reason.holds_in(world) } {
      every use in cited {
        world.at_values(use.citation.values).fulfills_all(use.clause.conditions, :numeric)
      }
    }
  }

  var finding: Finding = :sound([])
  for use in cited {
    for condition in use.clause.conditions {
      found = judge_condition(knowledge, reasons, condition.at_values(use.citation.values))
        else return :doubtful(:breaks_condition(use.citation.at, condition))
      finding = both(finding, found)
    }
  }

  finding
}

// Judges whether the general lines may be used at their values. None of them can be a reason for
// that, since each is only known to be true once it's settled.
fn judge_uses(reasons: Reasons, grounds: Grounds, equation: Equation) -> Finding {
  claim result.is_about_values() or result is :unusable_citations
  claim grounds.has_general_use() or result is :sound(_)
  claim every world: World {
    if reasons.hold_in(world) and world.grants(grounds.cited) {
      result is not :unusable_citations
        and if result is :sound(_) {
          every use in grounds.cited { world.allows(use) }
        }
    }
  }

  if not grounds.has_general_use() { return :sound([]) }

  ordinary = grounds.ordinary_lines()
  demanded = grounds.demanded() + grounds.powers.undecided
  relevant = reasons.about(ordinary + demanded.map(expr => Equation { left: expr, right: expr }))
  symbols = Symbols.ordered_like(equation)
  knowledge = Knowledge(symbols, relevant, ordinary, grounds.powers) catch DividesByZero(_) {
    return :unusable_citations
  }

  prove every world: World {
    knowledge.symbols.fit(world, knowledge.symbols.point_in(world))
  }

  if knowledge.is_contradictory() { return :unusable_citations }

  var finding = both(
    judge_values(knowledge, grounds.cited),
    judge_conditions(knowledge, relevant, grounds.cited),
  )

  for power in grounds.powers.undecided {
    finding = both(finding, judge_power(copy knowledge, power))
  }

  finding
}

// What a use is found to need may not be all that the step does.
spec fn Grounds.may_need_more(self, judgment: Judgment) -> Bool {
  judgment.finding is :needs(_) and @has_general_use()
}

fn judge_step(reasons: Reasons, grounds: Grounds, equation: Equation) -> Judgment {
  claim every world: World {
    if reasons.hold_in(world) and not grounds.may_need_more(result) {
      is_right_about_line(result, world, grounds.cited, equation)
    }
  }

  demands = judge_uses(reasons, grounds, equation)
  if demands is :doubtful(_) | :unusable_citations { return Judgment { finding: demands } }
  step = judge(reasons, grounds.written_out(), equation, grounds.powers)

  // What else the step needs, and whether it follows, may change once the uses have what they need.
  if demands is :needs(_) and step.finding is :sound(_) | :needs(_) | :doubtful(:does_not_follow) {
    return Judgment { finding: demands }
  }

  Judgment { ..step, finding: both(demands, step.finding) }
}

// Judges the line as it would be if the offers were taken. If the page would then be refused, this
// returns none.
fn judge_assuming(
  reasons: Reasons,
  grounds: Grounds,
  offers: [Condition],
  equation: Equation,
) -> Judgment? {
  claim if result is some(judgment) and not grounds.may_need_more(judgment) {
    every world: World {
      if reasons.hold_in(world)
          and world.fulfills_all(grounds.clause.conditions, :all)
          and world.fulfills_all(offers, :all) {
        is_right_about_line(judgment, world, grounds.cited, equation)
      }
    }
  }

  if grounds.clause.conditions.is_empty() and offers.is_empty() {
    return judge_step(reasons, grounds, equation)
  }

  scope = grounds.scope(reasons, offers, equation) catch Unreadable(_) { return none }
  judgment = judge_step(scope.reasons, grounds, equation)
  :sound(sources) = judgment.finding else return judgment

  // This leaves out the conditions, which aren't the page's.
  Judgment { ..judgment, finding: :sound(sources.filter_map(at => scope.positions.get(at))) }
}

// Returns the first offer that can't be taken along with those before it. The last one can't.
fn first_conflict(
  reasons: Reasons,
  grounds: Grounds,
  offers: [Condition],
  equation: Equation,
) -> Condition {
  for count in 1..offers.size {
    finding = judge_assuming(reasons, grounds, offers[..count], equation)?.finding
    if finding is none | some(:unusable_citations) { return offers[count - 1] }
  }

  offers[offers.size - 1]
}

// An offer of z > 0 may settle more of the step, or make a new division, or conflict with what's
// known. So offers for a use are only made once the line has been found sound with all of them.
fn try_offers(
  reasons: Reasons,
  grounds: Grounds,
  take needs: List<Condition>,
  equation: Equation,
) -> Judgment {
  claim every world: World {
    if reasons.hold_in(world) and world.fulfills_all(grounds.clause.conditions, :all) {
      is_right_about_line(result, world, grounds.cited, equation)
    }
  }

  var offers = List<Condition>()
  loop {
    larger = merged(copy offers, needs)
    if larger == offers or are_ambiguous(offers + copy needs, grounds.clause) {
      return Judgment { finding: :doubtful(:does_not_follow) }
    }

    offers = larger
    judgment = judge_assuming(reasons, grounds, offers, equation) else break
    match judgment.finding {
      :sound(_) => return Judgment { ..judgment, finding: :needs(offers) }
      :needs(more) => needs = more
      :doubtful(:impossible_given) | :unusable_citations => break
      :doubtful(_) => return judgment
    }
  }

  conflict = first_conflict(reasons, grounds, offers, equation)
  Judgment { finding: :doubtful(doubt_about(conflict, grounds.cited)) }
}

pub fn judge_line(reasons: Reasons, grounds: Grounds, equation: Equation) -> Judgment {
  claim every world: World {
    if reasons.hold_in(world) and world.fulfills_all(grounds.clause.conditions, :all) {
      is_right_about_line(result, world, grounds.cited, equation)
    }
  }

  judgment = judge_assuming(reasons, grounds, [], equation)
    else panic("conflicting conditions have been refused")
  :needs(needs) = judgment.finding else return judgment
  if grounds.has_general_use() { return try_offers(reasons, grounds, needs, equation) }
  if not are_ambiguous(needs, grounds.clause) { return judgment }
  Judgment { ..judgment, finding: :doubtful(:does_not_follow) }
}
