import /src/model { Statement, worlds_where }
import /src/syntax/derivation { Unreadable }
import ./judged { judged }
import ./signs/assumed { ways_to_sign }

test "an assumption that's false in itself is refused" {
  expect judged(each("x != x", "1 > 2", "x + 1 < x", "1/0 != x"), "x = y") fails Unreadable { .. }
}

test "an assumption that some values meet isn't refused" {
  expect judged(each("-1/x > 0", "x - 1 != x", "x^2 < x"), "y = z") == "sound"
}

test "assumptions that give something both signs are refused, in either order" {
  assumed = ways_to_sign[each(0..ways_to_sign.size)]
  world = worlds_where(assumed.split(',').map(text => Statement(text)))[0]
  extra = "{each("a", "-a", "a*b", "-2/b")} {each(">", "<")} 0"
  page = each("{assumed}, {extra}", "{extra}, {assumed}")
  if Statement(extra).holds(world) {
    expect judged(page, "y = z") == "sound"
  } else {
    expect judged(page, "y = z") fails Unreadable { .. }
  }
}
