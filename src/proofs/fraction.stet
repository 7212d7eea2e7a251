part of fraction

// Two fractions are `==` exactly when they're the same number.
pub proof fn equals_by_value(a: Fraction, b: Fraction) {
  claim (a == b) == a.is_ratio(b.top(), b.bottom())
  claim (a == b) == (a.value() == b.value())

  if a.is_ratio(b.top(), b.bottom()) {
    rational.lowest_terms_are_unique(a.top(), a.bottom(), b.top(), b.bottom())
  }

  a.numerator.equals_by_value(b.numerator)
  a.denominator.equals_by_value(b.denominator)
}

// Returns what was divided out of top/bottom to leave this fraction.
spec fn cancelled(x: Fraction, top: Int, bottom: Int) -> Int {
  opaque

  require x.is_ratio(top, bottom)

  claim top == x.top() * result and bottom == x.bottom() * result

  (s, t) = divisor.bezout(x.top(), x.bottom())
  s * top + t * bottom
}

proof fn sum_is_reduced(x: Fraction, y: Fraction, x_only: Int, y_only: Int, over_shared: Fraction) {
  spec shared = gcd(x.bottom(), y.bottom())
  spec top = x.top() * y_only + y.top() * x_only
  spec bottom = over_shared.bottom() * x_only * y_only

  require x.bottom() == x_only * shared, y.bottom() == y_only * shared
  require over_shared.is_ratio(top, shared)

  claim bottom > 0 and gcd(over_shared.top(), bottom) == 1
  claim over_shared.top() * (x.bottom() * y.bottom())
    == (x.top() * y.bottom() + y.top() * x.bottom()) * bottom

  divisor.factor_comes_out(x_only, y_only, shared)
  divisor.factors_stay_coprime(x_only, 1, y_only, 1)
  factor = cancelled(over_shared, top, shared)
  own_part_stays(x, x_only, shared, y_only, y.top(), over_shared.top(), factor)
  own_part_stays(y, y_only, shared, x_only, x.top(), over_shared.top(), factor)

  // The numerator has nothing in common with any of the denominator's three factors.
  divisor.product_stays_coprime(over_shared.top(), over_shared.bottom(), x_only)
  divisor.product_stays_coprime(over_shared.top(), over_shared.bottom() * x_only, y_only)
}

// The part that only x's denominator has divides one term of the sum, and has nothing in common
// with the other. So none of it cancels.
proof fn own_part_stays(
  x: Fraction,
  own: Int,
  shared: Int,
  other: Int,
  n: Int,
  top: Int,
  factor: Int,
) {
  require x.bottom() == own * shared, gcd(own, other) == 1
  require top * factor == x.top() * other + n * own

  claim gcd(top, own) == 1

  divisor.factors_stay_coprime(x.top(), 1, own, shared)
  divisor.product_stays_coprime(own, x.top(), other)
  divisor.multiples_are_ignored(x.top() * other, own, n)
  divisor.factors_stay_coprime(top, factor, own, 1)
}

proof fn product_is_reduced(x: Fraction, y: Fraction, left: Fraction, right: Fraction) {
  spec top = left.top() * right.top()
  spec bottom = left.bottom() * right.bottom()

  require left.is_ratio(x.top(), y.bottom()), right.is_ratio(y.top(), x.bottom())

  claim bottom > 0 and gcd(top, bottom) == 1
  claim top * (x.bottom() * y.bottom()) == x.top() * y.top() * bottom

  (m, n) = (cancelled(left, x.top(), y.bottom()), cancelled(right, y.top(), x.bottom()))
  divisor.factors_stay_coprime(left.top(), m, right.bottom(), n)
  divisor.factors_stay_coprime(right.top(), n, left.bottom(), m)
  divisor.product_stays_coprime(left.top(), left.bottom(), right.bottom())

  // The same goes for the other numerator.
  divisor.product_stays_coprime(right.top(), left.bottom(), right.bottom())

  // The denominator has nothing in common with either numerator, and so nor with their product.
  divisor.product_stays_coprime(bottom, left.top(), right.top())
}
