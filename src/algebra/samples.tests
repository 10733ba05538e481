// Small polynomials for the tests to generate.
import big { Integer }
import ./poly { Poly }

pub type Small = Int where -3 <= it <= 3
pub type Exponent = Int where 0 <= it <= 2
pub data SampleTerm { coefficient: Small, x: Exponent, y: Exponent, z: Exponent }
pub type Sample = List<SampleTerm> where it.size <= 4

pub fn number(value: Int) -> Poly { Poly.constant(Integer.from_int(value)) }

pub fn xyz() -> (Poly, Poly, Poly) { (Poly.symbol(0), Poly.symbol(1), Poly.symbol(2)) }

pub fn poly_of(sample: Sample) -> Poly {
  (x, y, z) = xyz()
  var sum = Poly.zero()
  for term in sample {
    sum = sum.add(number(term.coefficient).mul(x.pow(term.x)).mul(y.pow(term.y)).mul(z.pow(term.z)))
  }

  sum
}
