import ./problem { Problem }
import ./scalar { Scalar }

// A path that goes straight from each point to the next. Each point has one coordinate for each
// channel, and `samples` holds them a point at a time.
pub type Polyline<T: Scalar> { pub readonly channels: Int, pub readonly samples: List<T> }
  claim @channels >= 1 and @samples.size >= @channels and @samples.size % @channels == 0
  claim @samples.all(x => x.is_real())

// Makes a path from its points, as in `Polyline<F64>.new([[0.0, 0.0], [1.0, 2.0]])`.
pub fn Polyline.new(points: [List<T>]) -> Polyline<T> fails Problem {
  claim succeeds == are_points(points)
  claim if succeeds {
    result.channels == points[0].size and result.has_points(points)
  }

  first = points.first() else fail :no_points
  Polyline<T>.from_samples(interleave(points, first.size, 0), first.size)
}

// Whether there's at least one point, and each has the same number of finite coordinates.
internal spec fn are_points<T: Scalar>(points: [List<T>]) -> Bool {
  points.size > 0
    and points[0].size > 0
    and every point in points { point.size == points[0].size and point.all(x => x.is_real()) }
}

internal spec fn Polyline.has_points(self, points: [List<T>]) -> Bool {
  is_in_rows(@samples, points, @channels)
}

internal spec fn is_in_rows<T: Scalar>(samples: [T], points: [List<T>], channels: Int) -> Bool {
  samples.size == points.size * channels and every i, point in points {
    point.size == channels and every c, x in point { identical(samples[i * channels + c], x) }
  }
}

proof fn flattens_in_rows<T: Scalar>(points: [List<T>], channels: Int) {
  require every point in points { point.size == channels }

  claim is_in_rows(points.flat_map(point => point), points, channels)

  if points.size > 0 { flattens_in_rows(points[..points.size - 1], channels) }
}

// Makes a path from an interleaved recording, such as x, y, x, y for two channels.
pub fn Polyline.from_samples(take samples: List<T>, channels: Int) -> Polyline<T> fails Problem {
  claim succeeds
    == (channels >= 1
      and (old samples).size > 0
      and (old samples).size % channels == 0
      and (old samples).all(x => x.is_real()))
  claim if succeeds {
    result.channels == channels and identical(result.samples, old samples)
  }

  if channels < 1 { fail :no_channels }
  if samples.is_empty() { fail :no_points }
  check_samples(samples, channels, 0)
  Polyline { channels, samples }
}

// Returns the samples of these points, unless one is uneven. They may be a piece of a recording, so
// a refusal counts the points that came earlier too.
pub fn interleave<T: Scalar>(points: [List<T>], channels: Int, earlier_points: Int) -> List<T>
    fails Problem {
  claim succeeds == every point in points { point.size == channels }
  claim if succeeds {
    identical(result, points.flat_map(point => point)) and is_in_rows(result, points, channels)
  }

  if points.find_where(point => point.size != channels) is some(at) {
    fail :uneven_point(earlier_points + at)
  }

  proof flattens_in_rows(points, channels)
  points.flat_map(point => point)
}

// Refuses samples unless they're whole points of finite numbers, and counts points in the same way.
pub fn check_samples<T: Scalar>(samples: [T], channels: Int, earlier_points: Int) fails Problem {
  proved require channels >= 1

  claim succeeds == (samples.size % channels == 0 and samples.all(x => x.is_real()))

  if samples.size % channels != 0 { fail :uneven_point(earlier_points + samples.size / channels) }
  if samples.find_where(x => not x.is_real()) is some(at) {
    fail :not_finite(earlier_points + at / channels)
  }
}

pub fn Polyline.point_count(self) -> Int { @samples.size / @channels }

// Returns the area between the path and the chord from its end back to its start, with channel x
// across and channel y up. It's positive where the path turns counterclockwise.
//
// With floats, the area is worked out exactly before it's rounded, so it never has the wrong sign.
pub fn Polyline.signed_area(self, x: Int, y: Int) -> T fails Problem {
  claim if succeeds { result.is_real() }

  check_channels(x, y, @channels)
  (across, up) = shoelace_factors(self, x, y)
  area = T.half_dot(across, up)
  check_overflow(area)
  area
}

// Input is always finite, so an answer that isn't has overflowed.
pub fn check_overflow<T: Scalar>(answer: T) fails Problem {
  if not answer.is_real() { fail :overflow }
}

pub fn check_channels(x: Int, y: Int, channels: Int) fails Problem {
  if not (0 <= x < channels) { fail :no_such_channel(x) }
  if not (0 <= y < channels) { fail :no_such_channel(y) }
}

// Twice the signed area is the sum of x[i] * y[i + 1] - x[i] * y[i - 1], with the points taken as a
// ring. This returns the two factors of each product. Subtracting first would halve the work, but
// would round.
pub fn shoelace_factors<T: Scalar>(path: Polyline<T>, x: Int, y: Int) -> (List<T>, List<T>) {
  count = path.point_count()
  across = List.filled_by(2 * count, k => path.coordinate(k / 2, x))
  up = List.filled_by(2 * count, k => {
    i = k / 2
    if k % 2 == 0 {
      path.coordinate(if i == count - 1 { 0 } else { i + 1 }, y)
    } else {
      path.coordinate(if i == 0 { count - 1 } else { i - 1 }, y).negated()
    }
  })

  (across, up)
}

fn Polyline.coordinate(self, point: Int, channel: Int) -> T {
  @samples[point * @channels + channel]
}

// One channel tends to move before another. The area is the signed area of the leader against the
// follower, and is above zero.
pub data Lead<T: Scalar> { leader: Int, follower: Int, area: T }

// Says which of two channels tends to lead the other, or returns none if their signed area is zero.
// Noise nearly always leaves some area, so set `noise` to ignore any that's no larger than that.
//
// This assumes that the channels rise and fall together, about a steady level. If one mirrors the
// other, negate it first. If they have a trend, as running totals do, take it out first, or a
// delayed copy can be named as the leader. README.md shows how.
pub fn Polyline.lead(self, a: Int, b: Int, noise: T = T.whole(0)) -> Lead<T>? fails Problem {
  claim if succeeds {
    noise.is_real()
      and not T.whole(0).exceeds(noise)
      and identical(result, lead_for(@signed_area(a, b), a, b, noise))
  }

  check_noise(noise)
  lead_for(@signed_area(a, b), a, b, noise)
}

pub fn check_noise<T: Scalar>(noise: T) fails Problem {
  if not noise.is_real() or T.whole(0).exceeds(noise) { fail :bad_noise }
}

// Decides the lead, given the signed area of channel a against channel b.
pub fn lead_for<T: Scalar>(area: T, a: Int, b: Int, noise: T) -> Lead<T>? {
  if area.exceeds(noise) { return Lead { leader: a, follower: b, area } }
  if area.negated().exceeds(noise) { return Lead { leader: b, follower: a, area: area.negated() } }
  none
}
