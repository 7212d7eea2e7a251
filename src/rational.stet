// Rational numbers for claims. Each has just one form, so equal numbers are `==`, and a proof can
// put one in place of the other. Each operation claims its textbook formula, which callers' own
// proofs about fractions rely on.

part proofs/rational

import ./divisor { cofactors, gcd }

pub spec type Rational { pub readonly top: Int, pub readonly bottom: Int }
  claim @bottom > 0 and gcd(@top, @bottom) == 1

// Returns the number top/bottom.
pub spec fn Rational.new(top: Int, bottom: Int) -> Rational {
  opaque

  require bottom != 0

  claim result.is_ratio(top, bottom)

  (p, q) = cofactors(top, bottom)
  proof divisor.factor_comes_out(p, q, gcd(top, bottom))
  proof divisor.signs_are_ignored(p, q)
  proof divisor.signs_are_ignored(-p, -q)
  if bottom > 0 { Rational { top: p, bottom: q } } else { Rational { top: -p, bottom: -q } }
}

pub spec fn Rational.is_ratio(self, top: Int, bottom: Int) -> Bool {
  @top * bottom == top * @bottom
}

pub spec fn whole(n: Int) -> Rational {
  opaque

  claim result.is_ratio(n, 1)

  Rational(n, 1)
}

pub spec fn Rational.plus(self, other: Rational) -> Rational {
  opaque

  claim result.is_ratio(@top * other.bottom + other.top * @bottom, @bottom * other.bottom)

  Rational(@top * other.bottom + other.top * @bottom, @bottom * other.bottom)
}

pub spec fn Rational.times(self, other: Rational) -> Rational {
  opaque

  claim result.is_ratio(@top * other.top, @bottom * other.bottom)

  Rational(@top * other.top, @bottom * other.bottom)
}

pub spec fn Rational.negated(self) -> Rational {
  opaque

  claim result.top == -@top and result.bottom == @bottom

  proof divisor.signs_are_ignored(@top, @bottom)

  Rational { top: -@top, bottom: @bottom }
}

pub spec fn Rational.minus(self, other: Rational) -> Rational {
  claim result.is_ratio(@top * other.bottom - other.top * @bottom, @bottom * other.bottom)

  @plus(other.negated())
}

pub spec fn Rational.over(self, n: Int) -> Rational {
  opaque

  require n != 0

  claim result.is_ratio(@top, @bottom * n)

  Rational(@top, @bottom * n)
}

pub spec fn Rational.abs(self) -> Rational {
  if @top < 0 { @negated() } else { self }
}

pub spec fn Rational.is_less(self, other: Rational) -> Bool {
  @top * other.bottom < other.top * @bottom
}
