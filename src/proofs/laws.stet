part of laws

spec fn values_of(point: [Fraction]) -> List<Rational> { point.map(x => x.value()) }

spec fn steps_of(points: [Point]) -> [Step] {
  opaque

  claim result.size == max(points.size - 1, 0)
  claim every i in 0..result.size {
    result[i] == step_from(values_of(points[i]), values_of(points[i + 1]))
  }

  steps_between(points.map(point => values_of(point)))
}

proof fn keeps_points(path: Polyline<Fraction>, points: [Point]) {
  spec found = tensor.points_in(path.samples, path.channels)

  require path.has_points(points)

  claim steps_between(found) == steps_of(points)

  prove found.size == points.size
  prove every i in 0..points.size { found[i] == values_of(points[i]) }
}

proof fn steps_split(points: [Point], cut: Int) {
  require 0 <= cut < points.size

  claim steps_of(points) == steps_of(points[..cut + 1]) + steps_of(points[cut..])
}

// Two signatures of the same steps are `==`.
proof fn are_equal(a: Signature<Fraction>, b: Signature<Fraction>, steps: [Step]) {
  require a.tensor.has_shape_of(b.tensor),
    a.tensor.is_signature_of(steps),
    b.tensor.is_signature_of(steps)

  claim a == b

  prove every k, level in a.tensor.levels { level == b.tensor.levels[k] } by {
    levels_are_equal(level, b.tensor.levels[k], k, a.channels(), steps)
  }
}

proof fn levels_are_equal(a: [Fraction], b: [Fraction], k: Int, channels: Int, steps: [Step]) {
  require tensor.has_brackets(a, k, channels, steps, 1),
    tensor.has_brackets(b, k, channels, steps, 1)

  claim a == b

  prove every i in 0..a.size { a[i] == b[i] } by { fraction.equals_by_value(a[i], b[i]) }
}
