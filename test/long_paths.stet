// Checks the package's rules on paths that are far longer or deeper than the generated tests draw.
import math { pi, tau }
import random
import signatures { Fraction, Polyline, Scalar, Signature }
import ./checks { check }

fn a_million_points_around_a_circle() {
  steps = 1_000_000
  points = List.filled_by(steps + 1, i => {
    angle = tau * F64(i) / F64(steps)
    [angle.cos(), angle.sin()].list()
  })

  circle = Polyline<F64>.new(points)
  log = Signature.of(circle, 4).log()
  check(log.terms[2].is_near(pi, 1e-9), "the logarithm holds the circle's area")
  check(log.terms[4].is_near(0.0, 1e-9), "the circle is balanced about its start's height")
  check(circle.lead(0, 1)?.leader == 0, "a cosine leads a sine")
  check(
    Polyline<F64>.new(points + points.reversed()).lead(0, 1) is none,
    "a retraced path has no lead",
  )
}

fn exact_signature(points: [List<Fraction>]) -> Signature<Fraction> {
  Signature.of(Polyline<Fraction>.new(points), 4)
}

fn a_long_exact_recording() {
  var rng = random.new(7)
  points = List.filled_by(2_000, _ => List.filled_by(3, _ => Fraction(rng.below(1 << 40), 1000)))
  whole = exact_signature(points)
  beginning = exact_signature(points[..701])
  rest = exact_signature(points[700..])
  check(beginning.join(rest) == whole, "joined paths have the product of their signatures")
  check(whole.without_beginning(beginning) == rest, "removing the beginning leaves the rest")
  check(exact_signature(points.reversed()) == whole.reversed(), "a reversed path has the inverse")
  check(whole.log().exp() == whole, "the logarithm loses nothing")
}

fn restore_a_deep_signature<T: Scalar>(depth: Int) {
  samples = [1, 7, 4, -2, 13, 9, 6, 3].map(n => T.whole(n).over(10))
  original = Signature.of(Polyline<T>.from_samples(samples, 2), depth)
  restored = Signature<T>.from_terms(2, depth, original.terms())
  check(restored == original, "a signature is restored from its own terms")
}

fn main() {
  a_million_points_around_a_circle()
  a_long_exact_recording()
  restore_a_deep_signature<F64>(20)
  restore_a_deep_signature<Fraction>(14)
}
