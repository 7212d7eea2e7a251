import math { tau }
import ./fixtures { Steps, float_signature, nearly_straight, numbers, walk, whole_points }
import ./fraction { Fraction }
import ./model

test "points and interleaved samples make the same path" {
  path = Polyline<F64>.new([[0.0, 1.0], [2.0, 3.0], [4.0, 5.0]])
  expect path.channels == 2 and path.point_count() == 3
  expect path == Polyline<F64>.from_samples([0.0, 1.0, 2.0, 3.0, 4.0, 5.0], 2)
}

test "bad points are refused with a reason" {
  expect Polyline<F64>.new([]) fails :no_points
  expect Polyline<F64>.new([[], []]) fails :no_channels
  expect Polyline<F64>.new([[0.0, 0.0], [1.0], [1.0, 2.0, 3.0]]) fails :uneven_point(1)

  bad = each(F64.nan(), F64.infinity(), -F64.infinity())
  expect Polyline<F64>.new([[0.0, 0.0], [1.0, 1.0], [2.0, bad]]) fails :not_finite(2)
}

// With twice as many coordinates, the samples would still make a whole number of points.
test "a point with too few or too many coordinates is refused, wherever it is" {
  at = each(1..=3)
  var points = List.filled(4, [0.0, 0.0].list())
  points[at] = List.filled(each(0, 1, 3, 4), 1.0)
  expect Polyline<F64>.new(points) fails :uneven_point(at)
}

expect Polyline<F64>.new([[0.0, 0.0], [1.0, 2.0, 3.0, 4.0]]) fails :uneven_point(1)

test "bad samples are refused with a reason" {
  expect Polyline<F64>.from_samples([], 2) fails :no_points
  expect Polyline<F64>.from_samples([1.0], each(0, -1)) fails :no_channels
  expect Polyline<F64>.from_samples([1.0, 2.0, 3.0], 2) fails :uneven_point(1)
  expect Polyline<F64>.from_samples([1.0], Int.max_value()) fails :uneven_point(0)
}

test "an uneven point is reported before a NaN, even an earlier one" {
  nan = F64.nan()
  expect Polyline<F64>.new([[0.0, nan], [1.0]]) fails :uneven_point(1)
  expect Polyline<F64>.from_samples([0.0, nan, 1.0], 2) fails :uneven_point(1)
  expect Polyline<F64>.from_samples([0.0, 0.0, 1.0, nan], 2) fails :not_finite(1)
}

expect "{Problem.uneven_point(1)}" == "point 1 doesn't have one coordinate for each channel"
expect "{Problem.not_finite(1)}" == "there's an infinity or a NaN at position 1"

test "the channel that moves first leads" {
  corner = Polyline<F64>.new([[0.0, 0.0], [2.0, 0.0], [2.0, 3.0]])
  expect corner.signed_area(0, 1) == 3.0 and corner.signed_area(1, 0) == -3.0
  expect corner.lead(0, 1) == Lead { leader: 0, follower: 1, area: 3.0 }
  expect corner.lead(1, 0) == corner.lead(0, 1)
  expect corner.lead(1, 1) is none
}

test "a wave leads its delayed copy, unless the copy is negated" {
  waves = Polyline<F64>.new(List.filled_by(201, i => {
    time = tau * F64(i) / 50.0
    [(time - 0.3).sin(), time.sin(), -(time - 0.3).sin()].list()
  }))

  expect waves.lead(0, 1)?.leader == 1
  expect waves.lead(1, 2)?.leader == 2
  expect waves.lead(0, 2) is none
}

test "a figure of eight, a segment and a point have no lead" {
  eight = whole_points([[0, 0], [1, 1], [1, 0], [0, 1], [0, 0]])
  expect Polyline<Fraction>.new(eight[..each(1, 2, 5)]).lead(0, 1) is none
}

type Channel = Int where 0 <= it <= 2

test "a lead follows the area in the signature" (steps: Steps, a: Channel, b: Channel) {
  points = walk([Fraction(7), Fraction(-1, 3), Fraction(2)], steps)
  path = Polyline<Fraction>.new(points)
  area =
    model.iterated_integral(points, [a, b]).sub(model.iterated_integral(points, [b, a])).div_int(2)
  expect path.signed_area(a, b) == area
  expect path.lead(a, b) == match area.numerator.sign() {
    1 => some(Lead { leader: a, follower: b, area })
    -1 => some(Lead { leader: b, follower: a, area: area.neg() })
    else => none
  }
}

test "rounding doesn't invent a lead" {
  // This path retraces itself, though rounding leaves some area in its signature.
  there: List<List<F64>> = [[0.1, 0.7], [0.35, 0.2], [1.3, 0.9], [0.6, 2.3]]
  points = there + there.reversed()
  signature = float_signature(points, 2)
  expect signature.term([0, 1]) != signature.term([1, 0])
  expect Polyline<F64>.new(points).lead(0, 1) is none
}

test "rounding doesn't hide a lead far from the origin" {
  far = each(1e15, -1e15)
  corner = Polyline<F64>.new([[far, far], [far + 1.0, far], [far + 1.0, far + 1.0]])
  expect corner.lead(0, 1) == Lead { leader: 0, follower: 1, area: 0.5 }
}

test "products may overflow if the area doesn't" {
  expect Polyline<F64>.new([[1e300, 1e300], [-1e300, -1e300], [0.0, 0.0]]).lead(0, 1) is none
  expect Polyline<F64>.new([[0.0, 0.0], [1e300, 0.0], [1e300, 1e300]]).lead(0, 1) fails :overflow
}

test "an area that's too small for a float gives no lead" {
  expect Polyline<F64>.new([[0.0, 0.0], [1e-200, 0.0], [1e-200, 1e-200]]).lead(0, 1) is none
}

test "an area near the largest float is reported" {
  triangle = Polyline<F64>.new([[0.0, 0.0], [F64.max_value(), 0.0], [0.0, 2.0]])
  expect triangle.lead(0, 1) == Lead { leader: 0, follower: 1, area: F64.max_value() }
}

test "an area near the smallest float is the nearest float" {
  // The areas are 0.7 and 1.3 times the smallest float.
  (width, height) = (each(1.4, 2.6).ldexp(-537), 1.0.ldexp(-537))
  triangle = Polyline<F64>.new([[0.0, 0.0], [width, 0.0], [0.0, height]])
  expect triangle.lead(0, 1) == Lead { leader: 0, follower: 1, area: 5e-324 }
}

test "a straight line has no lead at any scale" {
  scale = 1.0.ldexp(each(-1074, -545, -540, -538, -520, -490, 0, 510, 1000))
  line =
    [1.0, 2.0, 4.0, 7.0, 12.0, 13.0, 29.0].map(t => [t * scale, (3.0 * t + 5.0) * scale].list())
  expect Polyline<F64>.new(line).lead(0, 1) is none
}

fn exact_area(samples: [F64]) -> Fraction {
  exact = samples.map(x => Fraction.from_float(x) else panic("a test's floats are finite"))
  Polyline<Fraction>.from_samples(exact, 2).signed_area(0, 1)
}

fn expect_nearest_area(samples: List<F64>) {
  path = Polyline<F64>.from_samples(samples, 2)
  match exact_area(samples).to_float() {
    some(nearest) => expect path.signed_area(0, 1) == nearest
    none => expect path.signed_area(0, 1) fails :overflow
  }
}

test "a float area is the exact one, rounded" (first: [i32; 6], rest: List<[i32; 2]>) {
  scale = each(-1060, -530, -490, 0, 485, 510, 990)
  numbers = first.list() + rest.flat_map(point => point.list())
  expect_nearest_area(numbers.map(n => (F64(n) / 7.0).ldexp(scale)))
}

// Each path is stretched until its area is where floats begin, gain their last bit, or end.
test "an area at an edge of the floats is the exact one, rounded" (numbers: [i32; 8]) {
  samples = numbers.list().map(n => F64(n) / 7.0)
  (_, exponent) = (exact_area(samples).to_float() else panic("this area is small")).frexp()
  for edge in [-1074, -1022, 1024] {
    for target in edge - 2..=edge + 2 {
      stretch = target - exponent
      expect_nearest_area(List.filled_by(8, i => samples[i].ldexp((stretch + i % 2).floor_div(2))))
    }
  }
}

test "an area within the noise gives no lead" {
  corner = Polyline<F64>.new([[0.0, 0.0], [2.0, 0.0], [2.0, 3.0]])
  (a, b) = each((0, 1), (1, 0))
  expect corner.lead(a, b, noise: 2.9)?.leader == 0
  expect corner.lead(a, b, noise: 3.0) is none
  expect corner.lead(a, b, noise: each(-1.0, F64.nan(), F64.infinity())) fails :bad_noise
}

test "decimals that only look collinear have a lead in floats, unless there's noise" {
  path = Polyline<F64>.new(nearly_straight())
  expect path.lead(0, 1) == Lead { leader: 0, follower: 1, area: 1.0.ldexp(-57) }
  expect path.lead(0, 1, noise: 1e-15) is none

  tenths = numbers<Fraction>("1/10, 3/10, 2/10, 6/10, 3/10, 9/10")
  expect Polyline<Fraction>.from_samples(tenths, 2).lead(0, 1) is none
}

test "bad noise is reported before a missing channel, and the first channel before the second" {
  path = Polyline<F64>.new(nearly_straight())
  expect path.lead(0, 5, noise: -1.0) fails :bad_noise
  expect path.lead(7, 5) fails :no_such_channel(7)
}

test "a channel that isn't there is refused" {
  path = Polyline<F64>.new([[0.0, 0.0]])
  expect path.lead(0, 2) fails :no_such_channel(2)
  expect path.lead(-1, 0) fails :no_such_channel(-1)
}
