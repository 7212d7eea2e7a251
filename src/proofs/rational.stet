part of rational

// A number has only one form in lowest terms.
pub proof fn lowest_terms_are_unique(a: Int, b: Int, c: Int, d: Int) {
  require b > 0, d > 0, gcd(a, b) == 1, gcd(c, d) == 1, a * d == c * b

  claim a == c and b == d

  divisor.factor_comes_out(a, b, d)
  divisor.factor_comes_out(c, d, b)
}

// Any number with the value top/bottom is the one that `Rational(top, bottom)` makes.
pub proof fn is_made_from(x: Rational, top: Int, bottom: Int) {
  require bottom > 0, x.is_ratio(top, bottom)

  claim x == Rational(top, bottom)

  made = Rational(top, bottom)
  lowest_terms_are_unique(x.top, x.bottom, made.top, made.bottom)
}
