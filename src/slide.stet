// Follows a recording a point at a time, and says when a window is complete.

import ./polyline
import ./problem { Problem }
import ./scalar { Scalar }

// The answer for one window, with the position of the window's first point.
pub data Window<A: Owned> { start: Int, answer: Answer<A> }

// A window whose floats overflow has that reason in place of its answer.
pub type Answer<A: Owned> = ok(A) | failed(Problem)

// Returns the window's answer, or fails with the reason that it has in place of one.
pub fn Window.value<A: Owned + Copy>(self) -> A fails Problem {
  match @answer {
    :ok(value) => value
    :failed(problem) => fail problem
  }
}

// The width and the stride are counted in steps. Either may be the largest Int, so neither is added
// to or multiplied until that many points have arrived.
pub type Slide<T: Scalar> {
  pub readonly channels: Int,
  pub readonly width: Int,
  pub readonly stride: Int,
  // How many points have arrived.
  pub readonly point_count: Int,
  // The samples of all of those points.
  pub readonly recording: ProofOnly<List<T>>,
  // The samples from point `oldest` onward. They reach back two widths, or else to the start.
  recent: List<T>,
  oldest: Int,
}
  claim @channels >= 1 and @width >= 1 and @stride >= 1
  claim @point_count >= 0 and @recording.size == @point_count * @channels
  claim @recording.all(x => x.is_real())
  claim 0 <= @oldest <= max(@point_count - 1 - 2 * @width, 0)
  claim identical(@recent, @recording[@oldest * @channels..])

  // However long the recording is, no more than four widths of it are kept.
  claim @point_count - @oldest <= 4 * @width

// How many whole windows a recording has: the last of them fits, and the next one wouldn't.
pub spec fn window_count(points: Int, width: Int, stride: Int) -> Int {
  opaque

  require stride >= 1

  claim result == 0 or (result > 0 and (result - 1) * stride + width < points)
  claim result * stride + width >= points

  if points <= width { 0 } else { (points - 1 - width) / stride + 1 }
}

pub spec fn Slide.window_count(self) -> Int { window_count(@point_count, @width, @stride) }

// Whether a window starts here, and ends at the latest point.
pub spec fn Slide.has_just_ended(self, start: Int) -> Bool {
  @window_count() >= 1
    and start == (@window_count() - 1) * @stride
    and start + @width + 1 == @point_count
}

pub spec fn Slide.has_sizes(self, channels: Int, width: Int, stride: Int) -> Bool {
  @channels == channels and @width == width and @stride == stride
}

// Whether this is the earlier slide, with these samples added.
pub spec fn Slide.follows(self, earlier: Slide<T>, samples: [T]) -> Bool {
  @has_sizes(earlier.channels, earlier.width, earlier.stride)
    and identical(@recording, earlier.recording + samples)
}

// Whether these are all of the windows so far, in order, apart from the first `skipped`.
pub spec fn Slide.has_windows<T: Scalar, A: Owned>(
  self,
  windows: [Window<A>],
  skipped: Int,
) -> Bool {
  skipped + windows.size == @window_count()
    and every at, window in windows { window.start == (skipped + at) * @stride }
}

pub fn Slide.new(channels: Int, width: Int, stride: Int) -> Slide<T> fails Problem {
  claim succeeds == (channels >= 1 and width >= 1 and stride >= 1)
  claim if succeeds {
    result.has_sizes(channels, width, stride)
      and result.point_count == 0
      and result.window_count() == 0
  }

  if width < 1 { fail :no_width }
  if stride < 1 { fail :no_stride }
  if channels < 1 { fail :no_channels }
  Slide {
    channels,
    width,
    stride,
    point_count: 0,
    recording: proof_only([]),
    recent: [],
    oldest: 0,
  }
}

// Whether each point has a finite number for each channel.
pub spec fn Slide.accepts(self, points: [List<T>]) -> Bool {
  every point in points { point.size == @channels and point.all(x => x.is_real()) }
}

pub spec fn Slide.accepts_samples(self, samples: [T]) -> Bool {
  samples.size % @channels == 0 and samples.all(x => x.is_real())
}

// Returns the samples of the next piece of the recording, unless one of its points is uneven.
pub fn Slide.interleave(self, points: [List<T>]) -> List<T> fails Problem {
  claim (succeeds and @accepts_samples(result)) == @accepts(points)
  claim if succeeds { identical(result, points.flat_map(point => point)) }

  polyline.interleave(points, @channels, @point_count)
}

// Refuses the next piece of the recording, unless it's whole points of finite numbers.
pub fn Slide.check(self, samples: [T]) fails Problem {
  claim succeeds == @accepts_samples(samples)

  polyline.check_samples(samples, @channels, @point_count)
}

// Adds a point. If that completes a window, this returns the position of the window's first point.
pub fn Slide.push(edit self, point: [T]) -> Int? {
  spec before = (old self).window_count()

  proved require point.size == @channels, point.all(x => x.is_real())

  claim @follows(old self, point) and @point_count == old @point_count + 1
  claim @window_count() == if result is none { before } else { before + 1 }
  claim if result is some(start) { @has_just_ended(start) }

  // Dropping half of the points at once means that each is moved only about once.
  kept = @point_count - @oldest
  if kept / 4 >= @width {
    @recent.remove_range(0, kept / 2 * @channels)
    @oldest += kept / 2
  }

  @recent.extend(point)
  @recording = proof_only(@recording + point)
  start = @point_count - @width
  @point_count += 1
  if start >= 0 and start % @stride == 0 { start } else { none }
}

// Returns the samples of the points from `first` to `last`, both included.
pub fn Slide.samples(self, first: Int, last: Int) -> [T] {
  proved require max(@point_count - 1 - 2 * @width, 0) <= first <= last < @point_count

  claim identical(result, @recording[first * @channels..(last + 1) * @channels])

  @recent[(first - @oldest) * @channels..(last + 1 - @oldest) * @channels]
}
