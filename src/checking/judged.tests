// Lets a test judge a step that it spells as text.
import /src/syntax/derivation_parser { parse_derivation }
import /src/syntax/written { equation_of }
import ./reasons { Reasons }
import ./step { judge }

// Judges the last of some equations against the others.
pub fn judged(assumed: Str, equations: Str) -> Text {
  assumptions =
    parse_derivation(if assumed.is_empty() { "" } else { "assume {assumed}" }).assumptions
  var cited = equations.split(';').map(text => equation_of(text))
  last = cited.pop() else panic("there's an equation")
  match judge(Reasons(assumptions), cited, last).finding {
    :sound(sources) => "sound {sources.map(at => assumptions[at].text()).join(", ")}".trim()
    :needs(needs) => "needs {needs.map(each => each.expr.text()).sorted().join(", ")}"
    :doubtful(:divides_by_zero(divisor)) => "{divisor.text()} is zero"
    :doubtful(:does_not_follow) => "doesn't follow"
    :doubtful(:impossible_given) => "impossible"
    :doubtful(:breaks_condition(_, _)) => "breaks a condition"
    :doubtful(:too_costly) => "too costly"
    :unusable_citations => "unusable"
  }
}
