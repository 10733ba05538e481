import /src/syntax/written { equation_of }

fn mended(text: Str, kind: SlipKind) -> List<Text> {
  vocabulary = Vocabulary.of([equation_of("u = v/w")])
  edits(equation_of(text), kind, vocabulary).map(each => each.mended.text())
}

test "a sign can be flipped on any term, or on a whole sum" {
  expect mended("y = -f(a - b)", :sign)
    == ["y = f(a - b)", "y = -f(a + b)", "y = -f(b - a)", "y = -f(-a - b)", "-y = -f(a - b)"]
}

test "factors move across the fraction bar" {
  found = mended("y = q*k/(L*A)", :inversion)
  expect ["y = L*A/(q*k)", "y = q/(L*A*k)", "y = q*k*A/L", "y = q*L/(k*A)"].all(
    each => found.has(each)
  )
}

test "what was dropped or mixed up comes from the cited lines" {
  expect mended("0 = a", :symbol) == ["0 = u", "0 = v", "0 = w"]
  expect ["y = a*w", "y = 1", "y = 2*a", "y/v = a"].all(each => mended("y = a", :factor).has(each))
  expect ["y = a - v/w", "y = 0"].all(each => mended("y = a", :term).has(each))
}

test "every edit is printed so that it reads back the same" {
  for text in mended("-q = 1/(a - b*c^-n)/f(x, 2)", each(SlipKind.all)) {
    expect equation_of(text).text() == text
  }
}
