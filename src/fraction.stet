// Fractions of any size, which are the package's exact scalars.
//
// The claims give each answer's `value`, which is the Rational that it stands for.

part proofs/fraction

import big { Integer }
import ./divisor { gcd, greatest_common }
import ./rational { Rational }

// A fraction that never rounds or overflows. It's kept in lowest terms, so `==` compares values.
pub type Fraction { pub readonly numerator: Integer, pub readonly denominator: Integer }
  claim @denominator.value() > 0 and gcd(@numerator.value(), @denominator.value()) == 1

Fraction is Equal

pub spec fn Fraction.value(self) -> Rational {
  opaque

  claim result.top == @numerator.value() and result.bottom == @denominator.value()

  (top, bottom) = (@numerator.value(), @denominator.value())
  number = Rational(top, bottom)
  proof rational.lowest_terms_are_unique(number.top, number.bottom, top, bottom)
  number
}

// These three are short for the same on the fraction's value.
pub spec fn Fraction.top(self) -> Int { @value().top }
pub spec fn Fraction.bottom(self) -> Int { @value().bottom }

pub spec fn Fraction.is_ratio(self, top: Int, bottom: Int) -> Bool {
  @value().is_ratio(top, bottom)
}

// Makes a fraction, as in `Fraction(3, 4)`, or a whole number, as in `Fraction(3)`. The
// denominator can be anything but zero, so `Fraction(1, -2)` is -1/2.
pub fn Fraction.new(numerator: Int, denominator: Int = 1) -> Fraction {
  require denominator != 0

  claim result.value() == Rational(numerator, denominator)

  reduced(Integer.from_int(numerator), Integer.from_int(denominator))
}

// Makes a fraction from parts of any size, or returns none if the denominator is zero.
pub fn Fraction.from_integers(numerator: Integer, denominator: Integer) -> Fraction? {
  claim (result is not none) == (denominator.value() != 0)
  claim if result is some(made) {
    made.value() == Rational(numerator.value(), denominator.value())
  }

  if denominator.is_zero() { return none }
  reduced(numerator, denominator)
}

// Returns exactly the number that a float holds, or none for an infinity or a NaN. The float 0.1
// isn't quite a tenth, so write that as `Fraction(1, 10)`.
pub fn Fraction.from_float(x: F64) -> Fraction? {
  (mantissa, exponent) = x.frexp()
  digits = try Integer.from_float(mantissa.ldexp(53))
  shift = exponent - 53
  reduced(digits.shl(max(shift, 0)), Integer.from_int(1).shl(max(-shift, 0)))
}

// Returns the nearest float, or none if that would be infinite.
pub fn Fraction.to_float(self) -> F64? { @numerator.divide_to_float(@denominator) }

pub fn Fraction.add(self, other: Fraction) -> Fraction {
  claim result.value() == @value().plus(other.value())

  if @is_long() or other.is_long() { return long_sum(self, other) }
  numerator = @numerator.mul(other.denominator).add(other.numerator.mul(@denominator))
  reduced(numerator, @denominator.mul(other.denominator))
}

pub fn Fraction.sub(self, other: Fraction) -> Fraction {
  claim result.value() == @value().minus(other.value())

  @add(other.neg())
}

pub fn Fraction.neg(self) -> Fraction {
  claim result.value() == @value().negated()

  proof divisor.signs_are_ignored(@top(), @bottom())
  Fraction { numerator: @numerator.neg(), denominator: @denominator }
}

pub fn Fraction.mul(self, other: Fraction) -> Fraction {
  claim result.value() == @value().times(other.value())

  if @is_long() or other.is_long() { return long_product(self, other) }
  reduced(@numerator.mul(other.numerator), @denominator.mul(other.denominator))
}

pub fn Fraction.div_int(self, divisor: Int) -> Fraction {
  require divisor != 0

  claim result.value() == @value().over(divisor) by {
    rational.is_made_from(result.value(), @top(), @bottom() * divisor)
  }

  if @is_long() { return long_product(self, Fraction(1, divisor)) }
  reduced(@numerator, @denominator.mul_int(divisor))
}

pub fn Fraction.is_less(self, other: Fraction) -> Bool {
  claim result == @value().is_less(other.value())

  @numerator.mul(other.denominator).compare(other.numerator.mul(@denominator)) < 0
}

// Returns the sum of a[i] * b[i].
pub fn dot(a: [Fraction], b: [Fraction]) -> Fraction {
  require a.size == b.size

  claim result.value() == sum_of_products(a, b, a.size)

  var total = Fraction(0)
  for i, x in a {
    invariant total.value() == sum_of_products(a, b, i)

    total = total.add(x.mul(b[i]))
  }

  total
}

// The sum of the first n products.
pub spec fn sum_of_products(a: [Fraction], b: [Fraction], n: Int) -> Rational {
  require 0 <= n <= a.size, a.size == b.size

  if n == 0 { return rational.whole(0) }
  sum_of_products(a, b, n - 1).plus(a[n - 1].value().times(b[n - 1].value()))
}

// A fraction prints as "-3/4", or as "5" if it's whole.
pub Fraction is Shown {
  fn text(self) -> Text {
    if @denominator.to_int() == 1 { "{@numerator}" } else { "{@numerator}/{@denominator}" }
  }
}

// A limb is 64 bits, so a fraction is long if its denominator is at least 2^256, which has 78
// decimal digits. Both ways of working give the same answer, so this only affects the speed.
const most_short_limbs = 4

// Reducing a result takes the square of its length, even if one operand was short, as in a running
// total. So for a long fraction, the factors that could cancel are looked for in the operands,
// which are each in lowest terms already. For short ones, that extra work costs more than it saves.
fn Fraction.is_long(self) -> Bool { @denominator.magnitude.limbs.size > most_short_limbs }

// Over the least common denominator, only a factor that both denominators have can cancel.
fn long_sum(x: Fraction, y: Fraction) -> Fraction {
  claim result.value() == x.value().plus(y.value()) by {
    rational.is_made_from(
      result.value(),
      x.top() * y.bottom() + y.top() * x.bottom(),
      x.bottom() * y.bottom(),
    )
  }

  shared = greatest_common(x.denominator.magnitude, y.denominator.magnitude).to_integer()
  (x_only, y_only) = (quotient(x.denominator, shared), quotient(y.denominator, shared))
  over_shared = reduced(x.numerator.mul(y_only).add(y.numerator.mul(x_only)), shared)
  proof sum_is_reduced(x, y, x_only.value(), y_only.value(), over_shared)
  Fraction {
    numerator: over_shared.numerator,
    denominator: over_shared.denominator.mul(x_only).mul(y_only),
  }
}

// Each numerator can only cancel against the other's denominator.
fn long_product(x: Fraction, y: Fraction) -> Fraction {
  claim result.value() == x.value().times(y.value()) by {
    rational.is_made_from(result.value(), x.top() * y.top(), x.bottom() * y.bottom())
  }

  left = reduced(copy x.numerator, copy y.denominator)
  right = reduced(copy y.numerator, copy x.denominator)
  proof product_is_reduced(x, y, left, right)
  Fraction {
    numerator: left.numerator.mul(right.numerator),
    denominator: left.denominator.mul(right.denominator),
  }
}

fn reduced(take numerator: Integer, take denominator: Integer) -> Fraction {
  proved require denominator.value() != 0

  claim result.value() == Rational((old numerator).value(), (old denominator).value()) by {
    rational.is_made_from(result.value(), (old numerator).value(), (old denominator).value())
  }

  // The common factor has the denominator's sign, so dividing by it leaves that above zero.
  greatest = greatest_common(numerator.magnitude, denominator.magnitude)
  common = Integer.from_sign_and_magnitude(denominator.negative, greatest)
  if common.to_int() == 1 { return Fraction { numerator, denominator } }
  (top, bottom) = (quotient(numerator, common), quotient(denominator, common))
  spec size = common.value().abs()
  proof divisor.factor_comes_out(top.value(), bottom.value(), size)
  proof divisor.signs_are_ignored(top.value() * size, bottom.value() * size)
  Fraction { numerator: top, denominator: bottom }
}

fn quotient(multiple: Integer, divisor: Integer) -> Integer {
  claim result.value() * divisor.value() == multiple.value()

  division = multiple.div_rem_truncated(divisor) else panic("a common divisor is never zero")
  if not division.remainder.is_zero() { panic("a common divisor leaves no remainder") }
  division.quotient
}
