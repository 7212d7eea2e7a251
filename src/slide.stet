// Follows a recording a point at a time, and says when a window is complete.

import ./problem { Problem }
import ./scalar { Scalar }

// The answer for one window, with the position of the window's first point.
pub data Window<A: Owned> { start: Int, answer: Answer<A> }

// A window whose floats overflow has that reason in place of its answer.
pub type Answer<A: Owned> = ok(A) | failed(Problem)

// Returns the window's answer, or fails with the reason that it has in place of one.
pub fn Window.value<A: Owned + Copy>(self) -> A fails Problem {
  match @answer {
    :ok(value) => value
    :failed(problem) => fail problem
  }
}

// The width and the stride are counted in steps. Either may be the largest Int, so neither is added
// to or multiplied until that many points have arrived.
pub type Slide<T: Scalar> {
  pub readonly channels: Int,
  pub readonly width: Int,
  pub readonly stride: Int,
  // How many points have arrived.
  pub readonly point_count: Int,
  // The samples of the latest points, which reach back at least two widths or else to the start.
  recent: List<T>,
}
  claim @channels >= 1 and @width >= 1 and @stride >= 1

pub fn Slide.new(channels: Int, width: Int, stride: Int) -> Slide<T> fails Problem {
  if width < 1 { fail :no_width }
  if stride < 1 { fail :no_stride }
  if channels < 1 { fail :no_channels }
  Slide { channels, width, stride, point_count: 0, recent: [] }
}

// Returns the samples of the next piece of the recording, unless one of its points is uneven.
pub fn Slide.interleave(self, points: [List<T>]) -> List<T> fails Problem {
  if points.find_where(point => point.size != @channels) is some(at) {
    fail :uneven_point(@point_count + at)
  }

  points.flat_map(point => point)
}

// Refuses the next piece of the recording, unless it's whole points of finite numbers.
pub fn Slide.check(self, samples: [T]) fails Problem {
  if samples.size % @channels != 0 { fail :uneven_point(@point_count + samples.size / @channels) }
  if samples.find_where(x => not x.is_real()) is some(at) {
    fail :not_finite(@point_count + at / @channels)
  }
}

// Adds a point. If that completes a window, this returns the position of the window's first point.
pub fn Slide.push(edit self, point: [T]) -> Int? {
  // Dropping half of the points at once means that each is moved only about once.
  kept = @recent.size / @channels
  if kept / 4 >= @width { @recent.remove_range(0, kept / 2 * @channels) }

  @recent.extend(point)
  start = @point_count - @width
  @point_count += 1
  if start >= 0 and start % @stride == 0 { start } else { none }
}

// Returns the samples of the points from `first` to `last`, both included.
pub fn Slide.samples(self, first: Int, last: Int) -> [T] {
  oldest = @point_count - @recent.size / @channels
  @recent[(first - oldest) * @channels..(last + 1 - oldest) * @channels]
}
