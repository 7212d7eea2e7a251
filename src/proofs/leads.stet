part of laws

proof fn dot_is_shoelace(
  path: Polyline<Fraction>,
  x: Int,
  y: Int,
  across: [Fraction],
  up: [Fraction],
  n: Int,
) {
  spec count = path.samples.size / path.channels

  require 0 <= x < path.channels, 0 <= y < path.channels, 0 <= n <= count
  require across.size == 2 * count, up.size == 2 * count
  require every i in 0..count {
    across[2 * i] == path.samples[i * path.channels + x]
      and across[2 * i + 1] == across[2 * i]
      and up[2 * i] == path.samples[(if i == count - 1 { 0 } else { i + 1 }) * path.channels + y]
      and up[2 * i + 1].value()
        == path.samples[(if i == 0 { count - 1 } else { i - 1 }) * path.channels + y].value()
          .negated()
  }

  claim sum_of_products(across, up, 2 * n) == shoelace(path, x, y, n)

  if n == 0 { return }
  dot_is_shoelace(path, x, y, across, up, n - 1)
  previous = if n == 1 { count - 1 } else { n - 2 }
  rational.negates(across[2 * (n - 1)].value(), path.samples[previous * path.channels + y].value())
}

proof fn exact_decision(area: Fraction, a: Int, b: Int, noise: Fraction, answer: Lead<Fraction>?) {
  require noise.value().top >= 0
  require lead_for(area, a, b, noise) returns _, identical(lead_for(area, a, b, noise), answer)

  claim if answer is some(lead) {
    area.value().top != 0
      and (lead.leader, lead.follower) == (if area.value().top > 0 { (a, b) } else { (b, a) })
      and lead.area.value() == area.value().abs()
  }

  claim (answer is not none) == noise.value().is_less(area.value().abs())
}

proof fn float_decision(area: F64, a: Int, b: Int, noise: F64) {
  require area.is_finite(), noise.is_finite(), noise >= 0.0

  claim follows_area(lead_for(area, a, b, noise), area, a, b, noise)
}
