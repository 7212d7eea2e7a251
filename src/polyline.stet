import ./problem { Problem }
import ./scalar { Scalar }

// A path that goes straight from each point to the next. Each point has one coordinate for each
// channel, and `samples` holds them a point at a time.
pub type Polyline<T: Scalar> { pub readonly channels: Int, pub readonly samples: List<T> }
  claim @channels >= 1 and @samples.size >= @channels and @samples.size % @channels == 0
  claim @samples.all(x => x.is_real())

// Makes a path from its points, as in `Polyline<F64>.new([[0.0, 0.0], [1.0, 2.0]])`.
pub fn Polyline.new(points: [List<T>]) -> Polyline<T> fails Problem {
  first = points.first() else fail :no_points
  if points.find_where(point => point.size != first.size) is some(at) { fail :uneven_point(at) }
  Polyline<T>.from_samples(points.flat_map(point => point), first.size)
}

// Makes a path from an interleaved recording, such as x, y, x, y for two channels.
pub fn Polyline.from_samples(take samples: List<T>, channels: Int) -> Polyline<T> fails Problem {
  if channels < 1 { fail :no_channels }
  if samples.is_empty() { fail :no_points }
  if samples.size % channels != 0 { fail :uneven_point(samples.size / channels) }
  if samples.find_where(x => not x.is_real()) is some(at) { fail :not_finite(at / channels) }
  Polyline { channels, samples }
}

pub fn Polyline.point_count(self) -> Int { @samples.size / @channels }

// Returns the area between the path and the chord from its end back to its start, with channel x
// across and channel y up. It's positive where the path turns counterclockwise.
//
// With floats, the area is worked out exactly before it's rounded, so it never has the wrong sign.
pub fn Polyline.signed_area(self, x: Int, y: Int) -> T fails Problem {
  if not (0 <= x < @channels) { fail :no_such_channel(x) }
  if not (0 <= y < @channels) { fail :no_such_channel(y) }

  // This is the shoelace formula, with two products for each point. Subtracting coordinates first
  // would halve the work, but would round.
  products = 2 * @point_count()
  across = List.filled_by(products, k => @coordinate(k / 2, x))
  up = List.filled_by(products, k => {
    if k % 2 == 0 { @coordinate(k / 2 + 1, y) } else { @coordinate(k / 2 - 1, y).negated() }
  })

  area = T.dot(across, up).over(2)
  if not area.is_real() { fail :overflow }
  area
}

// The points are taken as a ring, so the first comes after the last.
fn Polyline.coordinate(self, point: Int, channel: Int) -> T {
  @samples[point.floor_mod(@point_count()) * @channels + channel]
}

// One channel tends to move before another. The area is the signed area of the leader against the
// follower, and is above zero.
pub data Lead<T: Scalar> { leader: Int, follower: Int, area: T }

// Says which of two channels tends to lead the other, or returns none if their signed area is zero.
// Noise nearly always leaves some area, so set `noise` to ignore any that's no larger than that.
//
// This assumes that the channels rise and fall together. If one mirrors the other, negate it first.
pub fn Polyline.lead(self, a: Int, b: Int, noise: T = T.whole(0)) -> Lead<T>? fails Problem {
  if not noise.is_real() or T.whole(0).exceeds(noise) { fail :bad_noise }

  area = @signed_area(a, b)
  if area.exceeds(noise) { return Lead { leader: a, follower: b, area } }
  if area.negated().exceeds(noise) { return Lead { leader: b, follower: a, area: area.negated() } }
  none
}
