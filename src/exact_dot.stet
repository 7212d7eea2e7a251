// Sums of products of floats that are rounded just once, over the whole range of finite floats.

import big { Integer }
import math

// math.exact_dot may round a product that's below 1e-291, and takes one that overflows as infinite.
const smallest_exact_product = 1e-290

// Returns the float that's nearest to the sum of a[i] * b[i], or one that isn't finite if the sum
// is too large. The items have to be finite.
pub fn exact_dot(a: [F64], b: [F64]) -> F64 {
  require a.size == b.size

  for i, x in a {
    is_exact =
      x == 0.0 or b[i] == 0.0 or smallest_exact_product <= (x * b[i]).abs() <= F64.max_value()
    if not is_exact { return dot_by_integers(a, b, 1) }
  }

  math.exact_dot(a, b)
}

// The same, for half of the sum.
pub fn exact_half_dot(a: [F64], b: [F64]) -> F64 {
  require a.size == b.size

  // Halving a rounded sum is right, unless the sum overflowed or its half would be rounded again.
  sum = exact_dot(a, b)
  if sum == 0.0 or 2.0 * F64.smallest_normal() <= sum.abs() <= F64.max_value() { return sum / 2.0 }
  dot_by_integers(a, b, 2)
}

// Every finite float is a whole number of units of 2^-unit_bits. The smallest float is 2^-1074, but
// `in_units` gives even that one 53 binary digits, as 2^52 units. A larger unit would need a
// negative shift there.
const unit_bits = 1074 + 52

fn dot_by_integers(a: [F64], b: [F64], divisor: Int) -> F64 {
  var sum = ProductSum.new()
  sum.add_dot(a, b)
  sum.over(divisor)
}

// A sum of products of finite floats, which never rounds or overflows.
pub type ProductSum { square_units: Integer }

pub fn ProductSum.new() -> ProductSum { ProductSum { square_units: Integer.from_int(0) } }

pub fn ProductSum.add_dot(edit self, a: [F64], b: [F64]) {
  for i, x in a {
    (x_digits, x_shift) = in_units(x)
    (y_digits, y_shift) = in_units(b[i])
    product = Integer.from_i128(i128(x_digits) * y_digits).shl(x_shift + y_shift)
    @square_units = @square_units.add(product)
  }
}

// Returns the float that's nearest to the quotient, or a NaN if that's too large.
pub fn ProductSum.over(self, divisor: Int) -> F64 {
  @square_units.divide_to_float(Integer.from_int(divisor).shl(2 * unit_bits)) else F64.nan()
}

// Returns (digits, shift), where x is digits * 2^shift units.
fn in_units(x: F64) -> (Int, Size) {
  (mantissa, exponent) = x.frexp()
  digits = mantissa.ldexp(53).to_int() else panic("the items of a dot product are finite")
  (digits, exponent - 53 + unit_bits)
}
