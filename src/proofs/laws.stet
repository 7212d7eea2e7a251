part of laws

spec fn values_of(point: [Fraction]) -> List<Rational> { point.map(x => x.value()) }

spec fn steps_of(points: [Point]) -> [Step] {
  opaque

  claim result.size == max(points.size - 1, 0)
  claim every i in 0..result.size {
    result[i] == step_from(values_of(points[i]), values_of(points[i + 1]))
  }

  steps_between(points.map(point => values_of(point)))
}

proof fn keeps_points(path: Polyline<Fraction>, points: [Point]) {
  spec found = series.points_in(path.samples, path.channels)

  require path.has_points(points)

  claim steps_between(found) == steps_of(points)

  prove every i in 0..points.size { found[i] == values_of(points[i]) }
}

// Two signatures of the same steps are `==`.
proof fn are_equal(a: Signature<Fraction>, b: Signature<Fraction>, steps: [Step]) {
  require a.tensor.has_shape_of(b.tensor),
    a.tensor.is_signature_of(steps),
    b.tensor.is_signature_of(steps)

  claim a == b

  prove every k, level in a.tensor.levels { level == b.tensor.levels[k] } by {
    levels_are_equal(level, b.tensor.levels[k], k, a.channels(), steps)
  }
}

proof fn levels_are_equal(a: [Fraction], b: [Fraction], k: Int, channels: Int, steps: [Step]) {
  require tensor.has_horner_sums(a, k, channels, steps, 1),
    tensor.has_horner_sums(b, k, channels, steps, 1)

  claim a == b

  prove every i in 0..a.size { a[i] == b[i] } by { fraction.equals_by_value(a[i], b[i]) }
}

proof fn extra_point_is_alike(
  points: [Point],
  at: Int,
  extra: Point,
  share: Rational,
  finer: [Point],
) {
  spec start = values_of(points[at])
  spec end = values_of(points[at + 1])

  require 0 <= at < points.size - 1, extra.size == start.size, end.size == start.size
  require every c, x in extra {
    x.value() == start[c].plus(end[c].minus(start[c]).times(share))
  }

  require finer == points[..at + 1] + [extra] + points[at + 1..]

  claim series.are_alike(steps_of(finer), steps_of(points))

  middle = values_of(extra)
  (a, b, c) = (step_from(start, middle), step_from(middle, end), step_from(start, end))
  lies_between(start, middle, end, share)
  series.straight_steps_merge(a, b, c)
  (before, after) = (steps_of(points)[..at], steps_of(points)[at + 1..])
  series.alike_within(before, [a, b], [c], after)
}

proof fn lies_between(
  start: List<Rational>,
  middle: List<Rational>,
  end: List<Rational>,
  share: Rational,
) {
  spec a = step_from(start, middle)
  spec b = step_from(middle, end)
  spec c = step_from(start, end)

  require middle.size == start.size, end.size == start.size
  require every i, x in middle { x == start[i].plus(end[i].minus(start[i]).times(share)) }

  claim series.is_straight(a, b, c)

  prove every i in 0..c.size { a[i].plus(b[i]) == c[i] and a[i] == c[i].times(share) } by {
    rational.differences_add(start[i], middle[i], end[i])
    rational.subtracts(start[i], c[i].times(share))
  }

  prove every i in 0..c.size {
    every j in 0..c.size { a[i].times(c[j]) == c[i].times(a[j]) }
  } by {
    rational.products_regroup(c[i], share, c[j])
  }
}

proof fn steps_reverse(points: [Point]) {
  require are_points(points)

  claim steps_of(points.reversed()) == backward(steps_of(points))

  prove every i in 0..points.size - 1 {
    steps_of(points.reversed())[i] == backward(steps_of(points))[i]
  } by {
    step_reverses(values_of(points[points.size - 2 - i]), values_of(points[points.size - 1 - i]))
  }
}

proof fn step_reverses(start: List<Rational>, end: List<Rational>) {
  require start.size == end.size

  claim step_from(end, start) == series.opposite(step_from(start, end))

  prove every c in 0..start.size { start[c].minus(end[c]) == end[c].minus(start[c]).negated() } by {
    rational.negates(end[c], start[c].negated())
  }
}

// The last point is repeated, so there's a step of no length between the two halves.
proof fn retraced_points_cancel(points: [Point]) {
  require are_points(points)

  claim series.are_alike(steps_of(points + points.reversed()), [])

  (steps, turn) = (steps_of(points), values_of(points[points.size - 1]))
  still = step_from(turn, turn)
  prove every c in 0..turn.size { still[c] == rational.whole(0) } by { rational.cancels(turn[c]) }
  steps_reverse(points)
  prove steps_of(points + points.reversed()) == steps + [still] + steps_of(points.reversed())
  series.standing_still_is_nothing(still)
  series.alike_within(steps, [still], [], backward(steps))
  series.retracing_cancels(steps)
}

proof fn steps_stay(points: [Point], offset: Point, moved: [Point]) {
  require moved.size == points.size
  require every i, point in points {
    is_moved(values_of(point), values_of(offset), values_of(moved[i]))
  }

  claim steps_of(moved) == steps_of(points)

  prove every i in 0..points.size - 1 { steps_of(moved)[i] == steps_of(points)[i] } by {
    step_stays(
      values_of(points[i]),
      values_of(points[i + 1]),
      values_of(offset),
      values_of(moved[i]),
      values_of(moved[i + 1]),
    )
  }
}

spec fn is_moved(point: [Rational], offset: [Rational], moved: [Rational]) -> Bool {
  offset.size == point.size
    and moved.size == point.size
    and every c, x in point { moved[c] == x.plus(offset[c]) }
}

proof fn step_stays(
  start: List<Rational>,
  end: List<Rational>,
  offset: [Rational],
  new_start: List<Rational>,
  new_end: List<Rational>,
) {
  require is_moved(start, offset, new_start), is_moved(end, offset, new_end)

  claim step_from(new_start, new_end) == step_from(start, end)

  prove every c in 0..start.size { new_end[c].minus(new_start[c]) == end[c].minus(start[c]) } by {
    rational.negates(start[c], offset[c])
    rational.sums_interleave(end[c], offset[c], start[c].negated(), offset[c].negated())
    rational.cancels(offset[c])
    rational.zero_and_one(end[c].minus(start[c]))
  }
}

proof fn gaps_add_up(a: Tensor<Fraction>, b: Tensor<Fraction>, k: Int, position: Int) {
  spec total = signature.squared_gaps(a, b, k, position)

  require a.has_shape_of(b), 0 <= k <= a.levels.size
  require position == 0 or (k < a.levels.size and 0 < position <= a.levels[k].size)
  decreases (k, position)

  claim total.top >= 0
  claim (total.top == 0)
    == (a.levels[..k] == b.levels[..k]
      and (position == 0 or a.levels[k][..position] == b.levels[k][..position]))

  if position == 0 {
    if k > 0 { gaps_add_up(a, b, k - 1, a.levels[k - 1].size) }
    return
  }

  (x, y) = (a.levels[k][position - 1], b.levels[k][position - 1])
  gaps_add_up(a, b, k, position - 1)
  fraction.equals_by_value(x, y)
  rational.adds_a_square(signature.squared_gaps(a, b, k, position - 1), x.value(), y.value())
}

// There's only one way to cut a list of terms into levels of given sizes.
proof fn terms_fix_levels(a: [List<Fraction>], b: [List<Fraction>]) {
  require a.size == b.size, every k in 0..a.size { a[k].size == b[k].size }
  require identical(a.flat_map(level => level), b.flat_map(level => level))

  claim identical(a, b)

  if a.size > 0 { terms_fix_levels(a[..a.size - 1], b[..b.size - 1]) }
}
