// What's proved about leads, for each of the two scalars, and about restoring floats. The package's
// users can't import this. The laws of signatures are in src/laws.stet.

import ./src/fraction { Fraction, sum_of_products }
import ./src/polyline { Lead, Polyline, lead_for, shoelace_factors }
import ./src/rational { Rational }
import ./src/scalar { Scalar }
import ./src/signature { Signature }
import ./src/sizes

// With fractions, the signed area is exactly the shoelace sum.
pub fn exact_area(path: Polyline<Fraction>, x: Int, y: Int) -> Fraction {
  require 0 <= x < path.channels, 0 <= y < path.channels

  claim succeeds and result.value() == true_area(path, x, y)
  claim succeeds and result == path.signed_area(x, y)

  area = path.signed_area(x, y)
  (across, up) = shoelace_factors(path, x, y)
  proof dot_is_shoelace(path, x, y, across, up, path.samples.size / path.channels)
  sum = fraction.dot(across, up)
  prove area == sum.div_int(2)
  area
}

// With fractions, the answer follows the path's true area.
pub fn exact_lead(path: Polyline<Fraction>, a: Int, b: Int, noise: Fraction) -> Lead<Fraction>? {
  spec area = true_area(path, a, b)

  claim succeeds == (0 <= a < path.channels and 0 <= b < path.channels and noise.value().top >= 0)

  // No lead is invented, and the leader is never the wrong one.
  claim if succeeds and result is some(lead) {
    area.top != 0 and (lead.leader, lead.follower) == if area.top > 0 { (a, b) } else { (b, a) }
  }

  // Its area is the true one.
  claim if succeeds and result is some(lead) { lead.area.value() == area.abs() }

  // No lead is missed.
  claim if succeeds { (result is not none) == noise.value().is_less(area.abs()) }

  lead = path.lead(a, b, noise)
  found = exact_area(path, a, b)
  proof exact_decision(found, a, b, noise, lead)
  lead
}

// With floats, the answer follows `signed_area`, whose rounding is only tested.
pub fn float_lead(path: Polyline<F64>, a: Int, b: Int, noise: F64) -> Lead<F64>? {
  claim succeeds == (noise.is_finite() and noise >= 0.0 and path.signed_area(a, b) returns _)
  claim if succeeds { follows_area(result, path.signed_area(a, b), a, b, noise) }

  lead = path.lead(a, b, noise)
  area = path.signed_area(a, b)
  proof float_decision(area, a, b, noise)
  lead
}

// A float signature's own terms are never refused, and each comes back to the last bit.
pub fn float_restored(original: Signature<F64>) -> Signature<F64> {
  proved require sizes.is_possible(original.channels(), original.depth())

  claim succeeds and result.channels() == original.channels() and result.depth() == original.depth()
  claim if succeeds and result.terms() returns terms { identical(terms, original.terms()) }

  Signature<F64>.from_terms(original.channels(), original.depth(), original.terms())
}

// The claims about input say `is_real`, as the code does. For a float, that's just being finite.
pub proof fn real_means_finite(x: F64) { claim x.is_real() == x.is_finite() }

// The claim of `LogSignature.exp` says `limits_exp_depth`, as the code does. That picks out floats.
pub proof fn only_floats_are_limited() {
  claim F64.limits_exp_depth and not Fraction.limits_exp_depth
}

// Whether the answer is the right one for this area. A lead needs an area that's above the noise.
spec fn follows_area(answer: Lead<F64>?, area: F64, a: Int, b: Int, noise: F64) -> Bool {
  lead = answer else return -noise <= area <= noise
  (area > noise >= 0.0 and lead.leader == a and lead.follower == b and lead.area == area)
    or (-area > noise >= 0.0 and lead.leader == b and lead.follower == a and lead.area == -area)
}

spec fn true_area(path: Polyline<Fraction>, x: Int, y: Int) -> Rational {
  require 0 <= x < path.channels, 0 <= y < path.channels

  shoelace(path, x, y, path.samples.size / path.channels).over(2)
}

// The sum of x[i] * y[i + 1] - x[i] * y[i - 1] over the first n points, taken as a ring. Over all
// of them, that's twice the signed area.
spec fn shoelace(path: Polyline<Fraction>, x: Int, y: Int, n: Int) -> Rational {
  require 0 <= x < path.channels, 0 <= y < path.channels, n <= path.samples.size / path.channels

  if n <= 0 { return rational.whole(0) }
  last = path.samples.size / path.channels - 1
  i = n - 1
  next = if i == last { 0 } else { i + 1 }
  previous = if i == 0 { last } else { i - 1 }
  across = path.samples[i * path.channels + x].value()
  shoelace(path, x, y, i)
    .plus(across.times(path.samples[next * path.channels + y].value()))
    .minus(across.times(path.samples[previous * path.channels + y].value()))
}

// The rest of this file is lemmas for the claims above.

proof fn dot_is_shoelace(
  path: Polyline<Fraction>,
  x: Int,
  y: Int,
  across: [Fraction],
  up: [Fraction],
  n: Int,
) {
  spec count = path.samples.size / path.channels

  require 0 <= x < path.channels, 0 <= y < path.channels, 0 <= n <= count
  require across.size == 2 * count, up.size == 2 * count
  require every i in 0..count {
    across[2 * i] == path.samples[i * path.channels + x]
      and across[2 * i + 1] == across[2 * i]
      and up[2 * i] == path.samples[(if i == count - 1 { 0 } else { i + 1 }) * path.channels + y]
      and up[2 * i + 1].value()
        == path.samples[(if i == 0 { count - 1 } else { i - 1 }) * path.channels + y].value()
          .negated()
  }

  claim sum_of_products(across, up, 2 * n) == shoelace(path, x, y, n)

  if n == 0 { return }
  dot_is_shoelace(path, x, y, across, up, n - 1)
  previous = if n == 1 { count - 1 } else { n - 2 }
  rational.negates(across[2 * (n - 1)].value(), path.samples[previous * path.channels + y].value())
}

proof fn exact_decision(area: Fraction, a: Int, b: Int, noise: Fraction, answer: Lead<Fraction>?) {
  require noise.value().top >= 0
  require lead_for(area, a, b, noise) returns _, identical(lead_for(area, a, b, noise), answer)

  claim if answer is some(lead) {
    area.value().top != 0
      and (lead.leader, lead.follower) == (if area.value().top > 0 { (a, b) } else { (b, a) })
      and lead.area.value() == area.value().abs()
  }

  claim (answer is not none) == noise.value().is_less(area.value().abs())
}

proof fn float_decision(area: F64, a: Int, b: Int, noise: F64) {
  require area.is_finite(), noise.is_finite(), noise >= 0.0

  claim follows_area(lead_for(area, a, b, noise), area, a, b, noise)
}
