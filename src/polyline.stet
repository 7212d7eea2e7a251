import ./problem { Problem }
import ./scalar { Scalar }

// A path that goes straight from each point to the next. Each point has one coordinate for each
// channel, and `samples` holds them a point at a time.
pub type Polyline<T: Scalar> { pub readonly channels: Int, pub readonly samples: List<T> }
  claim @channels >= 1 and @samples.size >= @channels and @samples.size % @channels == 0
  claim @samples.all(x => x.is_real())

// Makes a path from its points, as in `Polyline<F64>.new([[0.0, 0.0], [1.0, 2.0]])`.
pub fn Polyline.new(points: [List<T>]) -> Polyline<T> fails Problem {
  first = points.first() else fail :no_points
  if points.find_where(point => point.size != first.size) is some(at) { fail :uneven_point(at) }
  Polyline<T>.from_samples(points.flat_map(point => point), first.size)
}

// Makes a path from an interleaved recording, such as x, y, x, y for two channels.
pub fn Polyline.from_samples(take samples: List<T>, channels: Int) -> Polyline<T> fails Problem {
  if channels < 1 { fail :no_channels }
  if samples.is_empty() { fail :no_points }
  if samples.size % channels != 0 { fail :uneven_point(samples.size / channels) }
  if samples.find_where(x => not x.is_real()) is some(at) { fail :not_finite(at / channels) }
  Polyline { channels, samples }
}

pub fn Polyline.point_count(self) -> Int { @samples.size / @channels }
