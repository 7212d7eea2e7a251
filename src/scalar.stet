// The numbers that a path's coordinates can be: F64 for speed, or Fraction for exact answers.

import ./exact_dot { ProductSum, exact_dot, exact_half_dot }
import ./fraction { Fraction }
import ./rational { Rational }

// A scalar of your own has to give the eight functions from `whole` to `dot`, and nothing else.
// Their claims that mention `is_exact` ask nothing of a scalar that leaves it out.
pub trait Scalar: Owned + Copy + Equal {
  // Returns the whole number n.
  whole(n: Int) -> Self uses nothing
    claim if Self.is_exact() { result.exact() == rational.whole(n) }

  plus(self, other: Self) -> Self uses nothing
    claim if Self.is_exact() { result.exact() == @exact().plus(other.exact()) }

  // This has to keep a real number real, and every scalar has to prove that.
  negated(self) -> Self uses nothing
    claim result.is_real() == @is_real()
    claim if Self.is_exact() { result.exact() == @exact().negated() }

  times(self, other: Self) -> Self uses nothing
    claim if Self.is_exact() { result.exact() == @exact().times(other.exact()) }

  // Divides by a whole number.
  over(self, divisor: Int) -> Self uses nothing
    require divisor > 0
    claim if Self.is_exact() { result.exact() == @exact().over(divisor) }

  // Whether this number is greater than the other.
  exceeds(self, other: Self) -> Bool uses nothing

  // False for an infinity or a NaN. A scalar that has neither returns true.
  is_real(self) -> Bool uses nothing
    claim if Self.is_exact() { result }

  // Returns the sum of a[i] * b[i], for items that are real. Only the total may be rounded, so that
  // products which cancel give exactly zero.
  dot(a: [Self], b: [Self]) -> Self uses nothing
    require a.size == b.size

  // Everything from here on is optional.

  // Set this if the arithmetic is exact and `==` compares values. Then `Signature.from_terms`
  // refuses terms that no path has. With a scalar that rounds, it would refuse real signatures too.
  const never_rounds: Bool = false

  // These two tell the prover what `never_rounds` tells the running code, and never run themselves.
  // A scalar whose `is_exact` is true gives the number that each value stands for, as `exact`. It
  // then has to prove the claims above, which are all that the signatures' proofs know of it.
  //
  // Neither setting implies the other, since `never_rounds` is taken on trust and needs no proof.
  // A scalar that sets `is_exact` should set both, as Fraction does.
  spec is_exact() -> Bool { false }
  spec exact(self) -> Rational { rational.whole(0) }

  // This has no effect of its own. It's short for setting both of the next two, as F64 does.
  const is_float: Bool = false

  // Set this to have `LogSignature.exp` refuse a depth above 10, with two or more channels.
  const limits_exp_depth: Bool = Self.is_float

  // Set this if numbers never get longer as they're worked on. Windows then take a long stride a
  // step at a time, which is faster for such numbers, and rounds differently.
  const has_fixed_length: Bool = Self.is_float

  // Returns half of `dot`, which is how an area is found. A scalar that rounds should replace this,
  // so that it halves the exact sum first, and rounds only once.
  half_dot(a: [Self], b: [Self]) -> Self uses nothing {
    require a.size == b.size

    Self.dot(a, b).over(2)
  }

  // These two let overlapping windows share the work on their leads. A `RunningSum` holds a sum of
  // products exactly. `running_half_dot` adds each a[i] * b[i] to one, and returns what `half_dot`
  // would for all of the products so far.
  //
  // The argument and the result are optional for different reasons:
  // - The sum is none before the first call. Start it from zero, and store it for the next call.
  // - The result is none only from this default, and means that the scalar has no running sum.
  //   Each window's lead is then worked out from all of its points. Yours should return a number.
  type RunningSum: Owned + Copy = Self
  running_half_dot(edit _sum: Self.RunningSum?, _a: [Self], _b: [Self]) -> Self? uses nothing {
    none
  }
}

pub fn Scalar.minus(self, other: Self) -> Self { @plus(other.negated()) }

pub F64 is Scalar {
  is_float = true
  RunningSum = ProductSum

  fn whole(n: Int) -> F64 { F64(n) }
  fn plus(self, other: F64) -> F64 { self + other }
  fn negated(self) -> F64 { 0.0 - self }  // Unlike -self, this never makes a negative zero.
  fn times(self, other: F64) -> F64 { self * other }
  fn over(self, divisor: Int) -> F64 { self / F64(divisor) }
  fn exceeds(self, other: F64) -> Bool { self > other }
  fn is_real(self) -> Bool { @is_finite() }
  fn dot(a: [F64], b: [F64]) -> F64 { exact_dot(a, b) }
  fn half_dot(a: [F64], b: [F64]) -> F64 { exact_half_dot(a, b) }

  fn running_half_dot(edit sum: ProductSum?, a: [F64], b: [F64]) -> F64? {
    var total = sum.take() else ProductSum.new()
    total.add_dot(a, b)
    half = total.over(2)
    sum = total
    half
  }
}

pub Fraction is Scalar {
  never_rounds = true

  spec fn is_exact() -> Bool { true }
  spec fn exact(self) -> Rational { @value() }
  fn whole(n: Int) -> Fraction { Fraction(n) }
  fn plus(self, other: Fraction) -> Fraction { @add(other) }
  fn negated(self) -> Fraction { @neg() }
  fn times(self, other: Fraction) -> Fraction { @mul(other) }
  fn over(self, divisor: Int) -> Fraction { @div_int(divisor) }
  fn exceeds(self, other: Fraction) -> Bool { other.is_less(self) }
  fn is_real(self) -> Bool { true }
  fn dot(a: [Fraction], b: [Fraction]) -> Fraction { fraction.dot(a, b) }

  fn running_half_dot(edit sum: Fraction?, a: [Fraction], b: [Fraction]) -> Fraction? {
    total = (sum else Fraction(0)).add(fraction.dot(a, b))
    sum = total
    total.div_int(2)
  }
}
