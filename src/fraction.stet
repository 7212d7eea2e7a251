// Fractions of any size, which are the package's exact scalars.
//
// The claims compare fractions by cross-multiplying, since a/b = c/d means that a*d = c*b.

import big { Integer }

// A fraction that never rounds or overflows. It's kept in lowest terms, so `==` compares values.
pub type Fraction { pub readonly numerator: Integer, pub readonly denominator: Integer }
  claim @bottom() > 0

Fraction is Equal

pub spec fn Fraction.top(self) -> Int { @numerator.value() }
pub spec fn Fraction.bottom(self) -> Int { @denominator.value() }

// Whether this fraction has the value top/bottom.
pub spec fn Fraction.is_ratio(self, top: Int, bottom: Int) -> Bool {
  @top() * bottom == top * @bottom()
}

// Makes a fraction, as in `Fraction(3, 4)`, or a whole number, as in `Fraction(3)`.
pub fn Fraction.new(numerator: Int, denominator: Int = 1) -> Fraction {
  require denominator > 0

  claim result.is_ratio(numerator, denominator)

  reduced(Integer.from_int(numerator), Integer.from_int(denominator))
}

// Returns exactly the number that a float holds, or none for an infinity or a NaN. The float 0.1
// isn't quite a tenth, so write that as `Fraction(1, 10)`.
pub fn Fraction.from_float(x: F64) -> Fraction? {
  (mantissa, exponent) = x.frexp()
  digits = try Integer.from_float(mantissa.ldexp(53))
  shift = exponent - 53
  reduced(digits.shl(max(shift, 0)), Integer.from_int(1).shl(max(-shift, 0)))
}

// Returns the nearest float, or none if that would be infinite.
pub fn Fraction.to_float(self) -> F64? { @numerator.divide_to_float(@denominator) }

pub fn Fraction.add(self, other: Fraction) -> Fraction {
  claim result.is_ratio(
    @top() * other.bottom() + other.top() * @bottom(),
    @bottom() * other.bottom(),
  )

  numerator = @numerator.mul(other.denominator).add(other.numerator.mul(@denominator))
  reduced(numerator, @denominator.mul(other.denominator))
}

pub fn Fraction.sub(self, other: Fraction) -> Fraction {
  claim result.is_ratio(
    @top() * other.bottom() - other.top() * @bottom(),
    @bottom() * other.bottom(),
  )

  @add(other.neg())
}

pub fn Fraction.neg(self) -> Fraction {
  claim result.top() == -@top() and result.bottom() == @bottom()

  Fraction { numerator: @numerator.neg(), denominator: @denominator }
}

pub fn Fraction.mul(self, other: Fraction) -> Fraction {
  claim result.is_ratio(@top() * other.top(), @bottom() * other.bottom())

  reduced(@numerator.mul(other.numerator), @denominator.mul(other.denominator))
}

pub fn Fraction.div_int(self, divisor: Int) -> Fraction {
  require divisor > 0

  claim result.is_ratio(@top(), @bottom() * divisor)

  reduced(@numerator, @denominator.mul_int(divisor))
}

pub fn Fraction.is_less(self, other: Fraction) -> Bool {
  claim result == (@top() * other.bottom() < other.top() * @bottom())

  @numerator.mul(other.denominator).compare(other.numerator.mul(@denominator)) < 0
}

// A fraction prints as "-3/4", or as "5" if it's whole.
pub Fraction is Shown {
  fn text(self) -> Text {
    if @denominator.to_int() == 1 { "{@numerator}" } else { "{@numerator}/{@denominator}" }
  }
}

fn reduced(numerator: Integer, denominator: Integer) -> Fraction {
  proved require denominator.value() > 0

  claim result.is_ratio(numerator.value(), denominator.value())

  common = numerator.magnitude.gcd(denominator.magnitude).to_integer()
  if common.to_int() == 1 { return Fraction { numerator, denominator } }
  Fraction { numerator: quotient(numerator, common), denominator: quotient(denominator, common) }
}

// The library's gcd isn't proved, so this checks that what it returned is a divisor.
fn quotient(multiple: Integer, divisor: Integer) -> Integer {
  claim result.value() * divisor.value() == multiple.value()

  division = multiple.div_rem_truncated(divisor) else panic("a common divisor is never zero")
  if not division.remainder.is_zero() { panic("a common divisor leaves no remainder") }
  division.quotient
}
