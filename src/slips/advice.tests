import /src/syntax/derivation { Citation, Clause }
import /src/syntax/written { equation_of }

// Looks for a slip in the last of some equations, which cites the others.
fn slip_in(equations: Str) -> Text {
  var cited = equations.split(';').map(text => equation_of(text))
  last = cited.pop() else panic("there's an equation")
  uses = cited.map(equation => Use { citation: Citation { at: 0 }, equation, clause: Clause {} })
  grounds = Grounds { clause: Clause {}, cited: uses, powers: Powers {} }
  slip = find_slip(Reasons([]), grounds, last) else return "none"
  "{slip.description}: {slip.mended.text()}"
}

const fourier = "q = k*A*(T1 - T2)/L"

test "a flipped sign is found wherever it is" {
  expect slip_in("{fourier}; T2 = T1 + q*L/(k*A)")
    == "a flipped sign on q*L/(k*A): T2 = T1 - q*L/(k*A)"
  expect slip_in("{fourier}; q*L = k*A*(T2 - T1)")
    == "flipped signs in T2 - T1: q*L = k*A*(T1 - T2)"
  expect slip_in("y = c - (a - b); y = c - a - b") == "a flipped sign on b: y = c - a + b"
  expect slip_in("m = 2*n; y = exp(-m*x); y = exp(2*n*x)")
    == "a flipped sign on 2*n*x: y = exp(-2*n*x)"
}

test "a flipped sign is found beside a power whose exponent is known" {
  expect slip_in("m*L = 1; y = S + D*e^(-m*L); y = S - D/e") == "a flipped sign on D/e: y = S + D/e"
}

test "a fraction's parts are found on the wrong side of the bar" {
  expect slip_in("R*k*A = L; R = k*A/L") == "k*A/L is upside down: R = L/(k*A)"
  expect slip_in("R*k*A = L; R = L*A/k") == "multiplying by A instead of dividing: R = L/(k*A)"
  expect slip_in("R*k*A = L; R = k/(L*A)") == "k and L have changed places: R = L/(k*A)"
}

test "a wrong symbol, a lost factor and a lost term are found" {
  expect slip_in("y = k1*a + k2*b; y - k1*a = k1*b") == "k1 in place of k2: y - k1*a = k2*b"
  expect slip_in("{fourier}; T1 - T2 = q*L/k") == "a dropped divisor A: T1 - T2 = q*L/(k*A)"
  expect slip_in("y = c*(a + b); y = c*a + b") == "a dropped factor c: y = c*a + b*c"
  expect slip_in("y = a + b + c*d; a = y - b") == "a dropped term c*d: a = y - b - c*d"
}

test "a wrong number is found" {
  expect slip_in("E = s*(T^4 - S^4); E/s = T^3 - S^4") == "3 in place of 4: E/s = T^4 - S^4"
  expect slip_in("Q = 2*pi*k*d; d = Q/(pi*k)") == "a dropped divisor 2: d = Q/(2*pi*k)"
}

test "no slip is named if no small edit would mend the line" {
  expect slip_in("{fourier}; q = k^3 + L^5") == "none"
  expect slip_in("a + b = c*c*c + 7; a = b") == "none"
}
