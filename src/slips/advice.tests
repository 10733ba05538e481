import tasks
import /src/printed { said }
import /src/syntax/derivation { Citation, Clause }
import /src/syntax/written { equation_of }

// Looks for a slip in the last of some equations, which cites the others.
fn slip_in(equations: Str) -> Text {
  var cited = equations.split(';').map(text => equation_of(text))
  last = cited.pop() else panic("there's an equation")
  uses = cited.map(equation => Use { citation: Citation { at: 0 }, equation, clause: Clause {} })
  grounds = Grounds { clause: Clause {}, cited: uses, powers: Powers {} }
  slip = find_slip(Reasons([]), grounds, last) else return "none"
  "{slip.description}: {slip.mended.text()}"
}

const fourier = "q = k*A*(T1 - T2)/L"

test "a flipped sign is found wherever it is" {
  expect slip_in("{fourier}; T2 = T1 + q*L/(k*A)")
    == "a flipped sign on q*L/(k*A): T2 = T1 - q*L/(k*A)"
  expect slip_in("{fourier}; q*L = k*A*(T2 - T1)")
    == "flipped signs in T2 - T1: q*L = k*A*(T1 - T2)"
  expect slip_in("y = c - (a - b); y = c - a - b") == "a flipped sign on b: y = c - a + b"
  expect slip_in("m = 2*n; y = exp(-m*x); y = exp(2*n*x)")
    == "a flipped sign on 2*n*x: y = exp(-2*n*x)"
}

test "a flipped sign is found beside a power whose exponent is known" {
  expect slip_in("m*L = 1; y = S + D*e^(-m*L); y = S - D/e") == "a flipped sign on D/e: y = S + D/e"
}

test "a fraction's parts are found on the wrong side of the bar" {
  expect slip_in("R*k*A = L; R = k*A/L") == "k*A/L is upside down: R = L/(k*A)"
  expect slip_in("R*k*A = L; R = L*A/k") == "multiplying by A instead of dividing: R = L/(k*A)"
  expect slip_in("R*k*A = L; R = k/(L*A)") == "k and L have changed places: R = L/(k*A)"
}

test "a wrong symbol, a lost factor and a lost term are found" {
  expect slip_in("y = k1*a + k2*b; y - k1*a = k1*b") == "k1 in place of k2: y - k1*a = k2*b"
  expect slip_in("{fourier}; T1 - T2 = q*L/k") == "a dropped divisor A: T1 - T2 = q*L/(k*A)"
  expect slip_in("y = c*(a + b); y = c*a + b") == "a dropped factor c: y = c*a + b*c"
  expect slip_in("y = a + b + c*d; a = y - b") == "a dropped term c*d: a = y - b - c*d"
}

test "a wrong number is found" {
  expect slip_in("E = s*(T^4 - S^4); E/s = T^3 - S^4") == "3 in place of 4: E/s = T^4 - S^4"
  expect slip_in("Q = 2*pi*k*d; d = Q/(pi*k)") == "a dropped divisor 2: d = Q/(2*pi*k)"
}

test "no slip is named if no small edit would mend the line" {
  expect slip_in("{fourier}; q = k^3 + L^5") == "none"
  expect slip_in("a + b = c*c*c + 7; a = b") == "none"
}

// The first line of each takes a root, so there's no sample to discard an edit. # is a number.
const slips_beside_numbers: List<(Text, Text)> = [
  ("T^4 = #; q = c*s*(T^4 - S^4); q = s*(# - S^4)", "a dropped factor c"),
  ("T^4 = #; q = s*(T^4 - S^4); q/s = #", "a dropped term S^4"),
  ("T^4 = #; q = s*(T^4 - S^4); q = s*(# - S^3)", "3 in place of 4"),
  ("m^2 = #; y = m^2*(a + b)^2 + c; y = #*(a + b)^2", "a dropped term c"),
  ("m^2 = #; y = c*m^2*(R + 1)^0.5; y = #*(R + 1)^0.5", "a dropped factor c"),
  ("m^2 = #; y = m^2*f((a - b)^(-2)) + c; y = #*f((a - b)^(-2))", "a dropped term c"),
  ("T^4 = #; q = s*(T^4 - S^4); q = (s + S)^3 + 7*z", "none"),
]

test "a slip is named as promptly whatever the size of the numbers, and however they're written" {
  number = each("81", "300", "2000", "50000", "8.1e9", "8.1*10^9", "300^4", "1e-8", "5.67*10^(-8)")
  for (lines, slip) in slips_beside_numbers {
    limits = tasks.Limits { cpu: :total(5s), memory: 64 << 20 }
    expect tasks.isolated(limits: limits, () => slip_in(lines.replace("#", number))).cut(':').0
      == slip
  }
}

test "a large exponent is put right if the step's own exponents lead to it" {
  expect slip_in("y = x^400; 2*y = 2*x^4") == "4 in place of 400: 2*y = 2*x^400"
  expect slip_in("n = 400; y = x^n; y = x^4") == "4 in place of 400: y = x^400"
  expect slip_in("y = x^70*x^50; y = x^70") == "a dropped factor x^50: y = x^70*x^50"
  expect slip_in("y = x^70*z^50; z = x; y = x^70").starts_with("a dropped")
  expect slip_in("y = x^70; y*y = x^70").starts_with("a dropped factor")
  expect slip_in("3*y = (x^20)^3; 3*y = x^20") == "a dropped factor 3: 3*y = x^(3*20)"
}

test "a slip is named in a step that cancels a disguised positive sum" {
  sum = "(1/a + 1/b - 1)"
  givens =
    "assume a, b, p, r > 0; 1. p = 1/a - 1 given; 2. r = 1/b - 1 given; 3. x*{sum} = y*{sum} given"
  expect said("{givens}; 4. x = -y by combining 1, 2, 3").ends_with("this would follow: x = y")
}

test "a step that doesn't follow gets the first advice that applies" {
  start = "1. F(a, b) = a - b + c for all a, b given; 2. G(s) = x for all s given; 3."
  expect said("{start} F(x, c) = x + c for all x, c by combining 1[a = x, b = c], 2")
    .ends_with("; the c in line 1 is one value, not every value")
  expect said("{start} F(a, b) = a + b + c by rearranging 1")
    .ends_with("; likely slip: a flipped sign on b; this would follow: F(a, b) = a - b + c")
  expect said("{start} F(7, 8) = G(9) by combining 1[a = 7], 2")
    .ends_with("lines 1 and 2; line 1 holds for all b: give it a value, as in 1[b = 0]")
  expect said("{start} F(7, 8) = t^9 for all t by rearranging 1[a = 7]")
    .contains("; nothing is known about F(7, b) and F(7, 8); ")
}

test "a general given makes a divisor zero only at values that it was rightly used at" {
  steps = "2. f(z)*p = f(z)*q by rearranging 1[x = z]; 3. p = q by rearranging 2"
  needs = "NEEDS AN ASSUMPTION: f(z) != 0"
  expect said("1. f(x) = 0 for all x given; {steps}")
    == "{needs}; but the givens make f(z) zero, so this step divides by zero"
  expect said("1. f(x) = 0 for all x where x > 0 given; {steps}") == needs
}

test "a general given makes a divisor zero at the values that a rounded line used" {
  rounded =
    "1. f(x) = 0 for all x given; 2. 3*y = 1 + f(z) given; 3. y = 0.33 by combining 1[x = z], 2"
  expect said("{rounded}; 4. 3*y/f(z) = 1/f(z) by rearranging 3")
    == "NEEDS AN ASSUMPTION: f(z) != 0; but the givens make f(z) zero, so this step divides by zero"
}
