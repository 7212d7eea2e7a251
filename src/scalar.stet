// The numbers that a path's coordinates can be: F64 for speed, or Fraction for exact answers.

import ./exact_dot { ProductSum, exact_dot, exact_half_dot }
import ./fraction { Fraction }
import ./rational { Rational }

pub trait Scalar: Owned + Copy + Equal {
  // True only of F64, for which `LogSignature.exp` limits the depth, and whose numbers never get
  // longer. Other scalars leave it out.
  const is_float: Bool = false

  // Set this if the arithmetic is exact and `==` compares values. Then `Signature.from_terms`
  // refuses terms that no path has. With a scalar that rounds, it would refuse real signatures too.
  const never_rounds: Bool = false

  // A scalar that never rounds says so, and says which number each of its values is. These two are
  // only for proofs, and the signatures' laws follow from the claims below.
  spec is_exact() -> Bool { false }
  spec exact(self) -> Rational { rational.whole(0) }

  whole(n: Int) -> Self uses nothing
    claim if Self.is_exact() { result.exact() == rational.whole(n) }

  plus(self, other: Self) -> Self uses nothing
    claim if Self.is_exact() { result.exact() == @exact().plus(other.exact()) }

  negated(self) -> Self uses nothing
    claim result.is_real() == @is_real()
    claim if Self.is_exact() { result.exact() == @exact().negated() }

  times(self, other: Self) -> Self uses nothing
    claim if Self.is_exact() { result.exact() == @exact().times(other.exact()) }

  over(self, divisor: Int) -> Self uses nothing
    require divisor > 0
    claim if Self.is_exact() { result.exact() == @exact().over(divisor) }

  exceeds(self, other: Self) -> Bool uses nothing

  // False for an infinity or a NaN.
  is_real(self) -> Bool uses nothing
    claim if Self.is_exact() { result }

  // Returns the sum of a[i] * b[i], for items that are real. Only the total may be rounded, so that
  // products which cancel give exactly zero.
  dot(a: [Self], b: [Self]) -> Self uses nothing
    require a.size == b.size

  // Returns half of that sum. A scalar that rounds should halve it first, and then round.
  half_dot(a: [Self], b: [Self]) -> Self uses nothing {
    require a.size == b.size

    Self.dot(a, b).over(2)
  }

  // Adds more products to an exact sum, which starts as none, and returns what `half_dot` would for
  // all of them so far. A scalar may leave these two out, and then each window's lead is worked out
  // from all of its points.
  type RunningSum: Owned + Copy = Self
  running_half_dot(edit _sum: Self.RunningSum?, _a: [Self], _b: [Self]) -> Self? uses nothing {
    none
  }
}

pub fn Scalar.minus(self, other: Self) -> Self { @plus(other.negated()) }

pub F64 is Scalar {
  is_float = true
  RunningSum = ProductSum

  fn whole(n: Int) -> F64 { F64(n) }
  fn plus(self, other: F64) -> F64 { self + other }
  fn negated(self) -> F64 { 0.0 - self }  // Unlike -self, this never makes a negative zero.
  fn times(self, other: F64) -> F64 { self * other }
  fn over(self, divisor: Int) -> F64 { self / F64(divisor) }
  fn exceeds(self, other: F64) -> Bool { self > other }
  fn is_real(self) -> Bool { @is_finite() }
  fn dot(a: [F64], b: [F64]) -> F64 { exact_dot(a, b) }
  fn half_dot(a: [F64], b: [F64]) -> F64 { exact_half_dot(a, b) }

  fn running_half_dot(edit sum: ProductSum?, a: [F64], b: [F64]) -> F64? {
    var total = sum.take() else ProductSum.new()
    total.add_dot(a, b)
    half = total.over(2)
    sum = total
    half
  }
}

pub Fraction is Scalar {
  never_rounds = true

  spec fn is_exact() -> Bool { true }
  spec fn exact(self) -> Rational { @value() }
  fn whole(n: Int) -> Fraction { Fraction(n) }
  fn plus(self, other: Fraction) -> Fraction { @add(other) }
  fn negated(self) -> Fraction { @neg() }
  fn times(self, other: Fraction) -> Fraction { @mul(other) }
  fn over(self, divisor: Int) -> Fraction { @div_int(divisor) }
  fn exceeds(self, other: Fraction) -> Bool { other.is_less(self) }
  fn is_real(self) -> Bool { true }
  fn dot(a: [Fraction], b: [Fraction]) -> Fraction { fraction.dot(a, b) }

  fn running_half_dot(edit sum: Fraction?, a: [Fraction], b: [Fraction]) -> Fraction? {
    total = (sum else Fraction(0)).add(fraction.dot(a, b))
    sum = total
    total.div_int(2)
  }
}
