part of rational

// A number has only one form in lowest terms.
pub proof fn lowest_terms_are_unique(a: Int, b: Int, c: Int, d: Int) {
  require b > 0, d > 0, gcd(a, b) == 1, gcd(c, d) == 1, a * d == c * b

  claim a == c and b == d

  divisor.factor_comes_out(a, b, d)
  divisor.factor_comes_out(c, d, b)
}

// Any number with the value top/bottom is the one that `Rational(top, bottom)` makes.
pub proof fn is_made_from(x: Rational, top: Int, bottom: Int) {
  require bottom != 0, x.is_ratio(top, bottom)

  claim x == Rational(top, bottom)

  made = Rational(top, bottom)
  lowest_terms_are_unique(x.top, x.bottom, made.top, made.bottom)
}

// Sums and products can be worked out from any form of their numbers.
proof fn works_unreduced(x: Rational, a: Int, b: Int, y: Rational, c: Int, d: Int) {
  require b > 0, d > 0, x.is_ratio(a, b), y.is_ratio(c, d)

  claim x.plus(y).is_ratio(a * d + c * b, b * d)
  claim x.times(y).is_ratio(a * c, b * d)
}

proof fn are_the_same(x: Rational, a: Int, b: Int, y: Rational, c: Int, d: Int) {
  require b > 0, d > 0, x.is_ratio(a, b), y.is_ratio(c, d), a * d == c * b

  claim x == y

  lowest_terms_are_unique(x.top, x.bottom, y.top, y.bottom)
}

pub proof fn commutes(x: Rational, y: Rational) {
  claim x.plus(y) == y.plus(x) and x.times(y) == y.times(x)
}

pub proof fn zero_and_one(x: Rational) {
  claim x.plus(whole(0)) == x and whole(0).plus(x) == x
  claim x.times(whole(0)) == whole(0) and whole(0).times(x) == whole(0)
  claim x.times(whole(1)) == x and whole(1).times(x) == x

  are_the_same(x.plus(whole(0)), x.top, x.bottom, x, x.top, x.bottom)
  are_the_same(x.times(whole(0)), 0, 1, whole(0), 0, 1)
}

pub proof fn sums_regroup(x: Rational, y: Rational, z: Rational) {
  claim x.plus(y).plus(z) == x.plus(y.plus(z))

  works_unreduced(
    x.plus(y),
    x.top * y.bottom + y.top * x.bottom,
    x.bottom * y.bottom,
    z,
    z.top,
    z.bottom,
  )
  works_unreduced(
    x,
    x.top,
    x.bottom,
    y.plus(z),
    y.top * z.bottom + z.top * y.bottom,
    y.bottom * z.bottom,
  )
  top = (x.top * y.bottom + y.top * x.bottom) * z.bottom + z.top * x.bottom * y.bottom
  bottom = x.bottom * y.bottom * z.bottom
  are_the_same(x.plus(y).plus(z), top, bottom, x.plus(y.plus(z)), top, bottom)
}

pub proof fn products_regroup(x: Rational, y: Rational, z: Rational) {
  claim x.times(y).times(z) == x.times(y.times(z))

  works_unreduced(x.times(y), x.top * y.top, x.bottom * y.bottom, z, z.top, z.bottom)
  works_unreduced(x, x.top, x.bottom, y.times(z), y.top * z.top, y.bottom * z.bottom)
  (top, bottom) = (x.top * y.top * z.top, x.bottom * y.bottom * z.bottom)
  are_the_same(x.times(y).times(z), top, bottom, x.times(y.times(z)), top, bottom)
}

pub proof fn distributes(x: Rational, y: Rational, z: Rational) {
  claim x.times(y.plus(z)) == x.times(y).plus(x.times(z))
  claim y.plus(z).times(x) == y.times(x).plus(z.times(x))

  (top, bottom) = (y.top * z.bottom + z.top * y.bottom, y.bottom * z.bottom)
  works_unreduced(x, x.top, x.bottom, y.plus(z), top, bottom)
  works_unreduced(
    x.times(y),
    x.top * y.top,
    x.bottom * y.bottom,
    x.times(z),
    x.top * z.top,
    x.bottom * z.bottom,
  )
  are_the_same(
    x.times(y.plus(z)),
    x.top * top,
    x.bottom * bottom,
    x.times(y).plus(x.times(z)),
    x.top * top * x.bottom,
    x.bottom * bottom * x.bottom,
  )
}

pub proof fn sums_interleave(a: Rational, b: Rational, c: Rational, d: Rational) {
  claim a.plus(b).plus(c.plus(d)) == a.plus(c).plus(b.plus(d))

  sums_regroup(b, c, d)
  sums_regroup(c, b, d)
}

pub proof fn factors_swap(x: Rational, y: Rational, z: Rational) {
  claim x.times(y.times(z)) == y.times(x.times(z))

  products_regroup(x, y, z)
  products_regroup(y, x, z)
}

pub proof fn wholes_add(m: Int, n: Int) {
  claim whole(m).plus(whole(n)) == whole(m + n)

  are_the_same(whole(m).plus(whole(n)), m + n, 1, whole(m + n), m + n, 1)
}

// Dividing by n is multiplying by 1/n, and undoes multiplying by n.
pub proof fn divides(x: Rational, n: Int) {
  require n > 0

  claim x.over(n) == Rational(1, n).times(x)
  claim whole(n).times(x.over(n)) == x and whole(n).times(x).over(n) == x

  are_the_same(x.over(n), x.top, x.bottom * n, Rational(1, n).times(x), x.top, x.bottom * n)
  works_unreduced(whole(n), n, 1, x.over(n), x.top, x.bottom * n)
  are_the_same(whole(n).times(x.over(n)), n * x.top, x.bottom * n, x, x.top, x.bottom)

  // Dividing n x by n gives (n top)/(bottom n).
  works_unreduced(whole(n), n, 1, x, x.top, x.bottom)
  are_the_same(whole(n).times(x).over(n), n * x.top, x.bottom * n, x, x.top, x.bottom)
}

// With its `about`, a caller's proof can divide a sum or a product without citing this.
pub proof fn divides_unreduced(x: Rational, a: Int, b: Int, n: Int) {
  require n != 0, x.is_ratio(a, b)

  about x.is_ratio(a, b), x.over(n)

  claim x.over(n).is_ratio(a, b * n)
}

pub proof fn divisor_comes_out(x: Rational, n: Int, y: Rational) {
  require n > 0

  claim x.over(n).times(y) == x.times(y).over(n)

  divides(x, n)
  divides(x.times(y), n)
  products_regroup(Rational(1, n), x, y)
}

pub proof fn cancels(x: Rational) {
  claim x.minus(x) == whole(0) and x.negated().plus(x) == whole(0)

  are_the_same(x.minus(x), 0, x.bottom * x.bottom, whole(0), 0, 1)
}

pub proof fn subtracts(x: Rational, y: Rational) {
  claim x.plus(y).minus(x) == y

  sums_regroup(y, x, x.negated())
  cancels(x)
  zero_and_one(y)
}

pub proof fn differences_add(x: Rational, y: Rational, z: Rational) {
  claim y.minus(x).plus(z.minus(y)) == z.minus(x)

  sums_interleave(y, x.negated(), y.negated(), z)
  cancels(y)
  zero_and_one(z.minus(x))
}

pub proof fn negates(x: Rational, y: Rational) {
  claim x.negated().negated() == x
  claim x.negated().plus(y.negated()) == x.plus(y).negated()
  claim x.negated().times(y) == x.times(y).negated()
    and x.times(y.negated()) == x.times(y).negated()

  is_times_minus_one(x)
  distributes(whole(-1), x, y)
  products_regroup(whole(-1), x, y)
  factors_swap(whole(-1), x, y)
}

proof fn is_times_minus_one(x: Rational) {
  claim x.negated() == whole(-1).times(x)

  are_the_same(x.negated(), -x.top, x.bottom, whole(-1).times(x), -x.top, x.bottom)
}

pub proof fn adds_a_square(total: Rational, x: Rational, y: Rational) {
  spec sum = total.plus(x.minus(y).times(x.minus(y)))

  require total.top >= 0

  claim sum.top >= 0 and (sum.top == 0) == (total.top == 0 and x == y)

  gap = x.minus(y)
  works_unreduced(x, x.top, x.bottom, y.negated(), -y.top, y.bottom)
  if gap.top == 0 { are_the_same(x, x.top, x.bottom, y, y.top, y.bottom) }
  square = gap.times(gap)
  prove square.top >= 0 and (square.top == 0) == (gap.top == 0)
}
