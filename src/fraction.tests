import sim
import tasks

expect "{Fraction(-6, 8)} {Fraction(10, 2)} {Fraction(0, 7)}" == "-3/4 5 0"
expect Fraction(1, 6).add(Fraction(1, 3)) == Fraction(1, 2)
expect Fraction(1, 6).sub(Fraction(1, 6)) == Fraction(0)
expect Fraction(-2, 3).mul(Fraction(9, 4)) == Fraction(-3, 2)
expect Fraction(4, 3).div_int(6) == Fraction(2, 9)
expect Fraction(-1, 2).is_less(Fraction(-1, 3)) and not Fraction(1, 2).is_less(Fraction(2, 4))

test "a fraction can outgrow an Int and a float" {
  var power = Fraction(Int.min_value())
  expect "{power.neg()}" == "9223372036854775808"
  for _ in 0..5 { power = power.mul(power) }
  expect power.add(Fraction(1, 3)).sub(power) == Fraction(1, 3)
  expect power.to_float() is none
}

test "a large fraction can be restored from its parts" {
  large = Fraction(Int.max_value(), 3).mul(Fraction(-5, Int.max_value() - 1)).div_int(1 << 62)
  expect Fraction.from_integers(large.numerator.mul_int(6), large.denominator.mul_int(6)) == large
  expect Fraction.from_integers(large.numerator.neg(), large.denominator.neg()) == large
  expect Fraction.from_integers(large.numerator, Integer.from_int(-1))?.numerator
    == large.numerator.neg()
  expect Fraction.from_integers(large.numerator, Integer.from_int(0)) is none
}

test "a negative denominator gives its sign to the numerator" {
  expect Fraction(1, -2) == Fraction(-1, 2)
  expect "{Fraction(1, -2)} {Fraction(-6, -4)} {Fraction(0, -5)}" == "-1/2 3/2 0"
}

expect "{Fraction(3, 4).div_int(-6)}" == "-1/8"
expect Fraction.from_integers(Integer.from_int(4), Integer.from_int(-6)) == Fraction(-2, 3)

test "the smallest Int can be a denominator or a divisor" {
  m = Int.min_value()
  expect "{each(Fraction(1, m), Fraction(1).div_int(m))}" == "-1/9223372036854775808"
  expect "{Fraction(m, -1)} {Fraction(m, m)}" == "9223372036854775808 1"
}

test "zero is never a denominator" {
  sim.allow_panics(2)
  expect Fraction.from_integers(Integer.from_int(each(4, 0)), Integer.from_int(0)) is none
  expect tasks.isolated(() => Fraction(4, 0)) fails tasks.StopReport { .. }
  expect tasks.isolated(() => Fraction(4).div_int(0)) fails tasks.StopReport { .. }
}

type Nonzero = Int where it != 0

test "each way to divide gives the quotient, whatever the signs" (n: Int, d: Nonzero) {
  x = Fraction(n, d)
  expect x.numerator.mul_int(d) == x.denominator.mul_int(n) and x.denominator.sign() == 1
  expect Fraction(n).div_int(d) == x
  expect Fraction.from_integers(Integer.from_int(n), Integer.from_int(d)) == x
}

test "fractions are == exactly when they're the same number" {
  (low, high) = (Int.min_value(), Int.max_value())
  numbers = [low, low / 2, -high, -6, -4, -3, -2, -1, 0, 1, 2, 3, 4, 6, high]
  parts = numbers.flat_map(n => numbers.filter(d => d != 0).map(d => (n, d)))
  for (a, b) in parts {
    for (c, d) in parts {
      expect (Fraction(a, b) == Fraction(c, d)) == (i128(a) * i128(d) == i128(c) * i128(b))
    }
  }
}

test "equal values are ==, however they were reached" (a: Int, b: Nonzero, c: Int, d: Nonzero) {
  x = Fraction(a, b)
  y = Fraction(c, d)
  expect x.add(y).sub(y) == x
  expect x.mul(Fraction(d)).div_int(d) == x
  expect x.mul(x.add(y)) == x.mul(x).add(y.mul(x))
}

type Factors = List<u8> where it.size <= 6

// Multiplies powers of small numbers, so that two results often have many factors in common.
fn long_number(factors: [u8]) -> Integer {
  var product = Integer.from_int(1)
  for factor in factors {
    product = product.mul(Integer.from_int(Int(factor) + 1).pow(40))
  }

  product
}

test "long fractions follow the textbook formulas" (
  factors: [Factors; 4],
  n: Int,
  divisor: Nonzero,
) {
  (a, b) = (long_number(factors[0]).mul_int(n), long_number(factors[1]))
  (c, d) = (long_number(factors[2]), long_number(factors[3]))
  x = Fraction.from_integers(a, b) else panic("no factor is zero")
  y = Fraction.from_integers(c, d) else panic("no factor is zero")
  expect x.add(y) == Fraction.from_integers(a.mul(d).add(c.mul(b)), b.mul(d))
  expect x.mul(y) == Fraction.from_integers(a.mul(c), b.mul(d))
  expect x.div_int(divisor) == Fraction.from_integers(a, b.mul_int(divisor))
  expect x.add(y).sub(y) == x and y.sub(y) == Fraction(0)
}

type Operation = add | sub | mul | div_int | is_less

fn apply(operation: Operation, x: Fraction, y: Fraction, divisor: Nonzero) -> Fraction {
  match operation {
    :add => x.add(y)
    :sub => x.sub(y)
    :mul => x.mul(y)
    :div_int => x.div_int(divisor)
    :is_less => if x.is_less(y) { x } else { y }
  }
}

// A running total is long, and what's added to it is short. If one such step took the square of the
// length, a sum would take the cube. A test counts steps for CPU time, so this limit is the same on
// any machine.
test "a long fraction meets a short one in time that goes with its length" (
  operation: Operation,
  numerator: Int,
  denominator: Nonzero,
  is_long_first: Bool,
) {
  power = each(2_000, 8_000)
  long = Fraction.from_integers(Integer.from_int(77).pow(power), Integer.from_int(60).pow(power))
    else panic("a power of 60 isn't zero")
  short = Fraction(numerator, denominator)
  (x, y) = if is_long_first { (long, short) } else { (short, long) }
  limits = tasks.Limits { cpu: :total(1us * (power / 10)) }
  expect tasks.isolated(limits: limits, () => apply(operation, x, y, denominator)) succeeds
}

expect Fraction.from_float(-0.375) == Fraction(-3, 8)
expect Fraction.from_float(0.1) == Fraction(3602879701896397, 1 << 55)

test "a finite float survives a round trip" (x: F64) {
  expect Fraction.from_float(x)?.to_float() == if x.is_finite() { some(x) } else { none }
}

test "the extreme floats convert exactly" {
  x = each(5e-324, F64.smallest_normal(), F64.max_value(), -F64.max_value(), -0.0)
  expect Fraction.from_float(x)?.to_float() == x
  expect Fraction.from_float(each(F64.nan(), F64.infinity())) is none
}
