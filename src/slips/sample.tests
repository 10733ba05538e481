import /src/checking/reduction { Symbols }
import /src/syntax/written { equation_of }

fn sample_of(lines: Str) -> Sample? {
  cited = lines.split(';').map(text => equation_of(text))
  Sample.satisfying(Knowledge(Symbols(), [], cited), cited)
}

test "a sample agrees with what follows, and contradicts a slip" {
  var sample = sample_of("m^2 = h/k; x = 0.5*L; y = exp(-m*x)*Re^0.8") else panic("it's solvable")
  for text in ["h*m^-2 = k", "y = Re^(4/5)*exp(-m*L/2)", "f(z, x) = f(z, L/2)", "1/(2*x - L) = 1"] {
    expect not sample.contradicts(equation_of(text))
  }

  for text in ["h*m^2 = k", "y = Re^0.8*exp(m*x)", "f(z, x) = f(x, z)"] {
    expect sample.contradicts(equation_of(text))
  }
}

test "a sample never contradicts the lines that it's made from" {
  fact = each("n = 2", "n = -1", "n = 50", "n = m", "a*n = a*m", "a*n = a", "n = 1/2")
  terms: List<Text> = ["r^n", "r^(-n)", "r^m", "f(n)", "f(m)", "f(1)", "f(r^n)", "f(1/r)"]
  for first in terms {
    for second in terms {
      lines = "{fact}; y = {first}; z = {second}"
      var sample = sample_of(lines) else continue
      for line in lines.split(';') { expect not sample.contradicts(equation_of(line)) }
    }
  }
}

test "there's no sample if it would take a root" { expect sample_of("x^2 = 2") is none }
