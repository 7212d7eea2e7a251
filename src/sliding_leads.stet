// The leads of a window that slides along a recording.
//
// Where windows overlap, each one's area is the last one's plus that of a small polygon. The sum is
// kept exactly, so a point leaves no trace once it's out of the window.

import ./polyline {
  Lead, Polyline, check_channels, check_noise, check_overflow, lead_for, shoelace_factors,
}
import ./problem { Problem }
import ./scalar { Scalar }
import ./slide { Answer, Slide, Window }

// Returns the lead of each whole window of a path.
pub fn window_leads<T: Scalar>(
  path: Polyline<T>,
  width: Int,
  stride: Int,
  a: Int,
  b: Int,
  noise: T,
) -> List<Window<Lead<T>?>> fails Problem {
  claim succeeds == (width >= 1 and stride >= 1 and are_settings(path.channels, a, b, noise))
  claim if succeeds {
    result.size == slide.window_count(path.point_count(), width, stride)
      and every at, window in result {
        window.start == at * stride and is_above_noise(window.answer, a, b, noise)
      }
  }

  var sliding = SlidingLeads<T>.new(path.channels, width, stride, a, b, noise)
  sliding.feed_samples(path.samples)
}

// Gives the leads of a recording that's still arriving.
pub type SlidingLeads<T: Scalar> {
  slide: Slide<T>,
  a: Int,
  b: Int,
  noise: T,
  // The scalar's running sum, which is twice the latest window's area. It's none until
  // `running_half_dot` starts it, and nothing else reads it.
  twice_area: T.RunningSum?,
}

pub spec fn are_settings<T: Scalar>(channels: Int, a: Int, b: Int, noise: T) -> Bool {
  0 <= a < channels and 0 <= b < channels and noise.is_real() and not T.whole(0).exceeds(noise)
}

// Whether this is no lead, or one between the two channels whose area is above the noise.
pub spec fn is_above_noise<T: Scalar>(answer: Answer<Lead<T>?>, a: Int, b: Int, noise: T) -> Bool {
  if answer is :ok(some(lead)) {
    lead.area.is_real()
      and lead.area.exceeds(noise)
      and ((lead.leader, lead.follower) == (a, b) or (lead.leader, lead.follower) == (b, a))
  }
}

spec fn SlidingLeads.follows(self, earlier: SlidingLeads<T>, samples: [T]) -> Bool {
  @slide.follows(earlier.slide, samples) and @has_settings(earlier.a, earlier.b, earlier.noise)
}

spec fn SlidingLeads.has_settings(self, a: Int, b: Int, noise: T) -> Bool {
  @a == a and @b == b and identical(@noise, noise)
}

// Whether these are all of the windows so far but the first `skipped`, and no lead is mere noise.
spec fn SlidingLeads.gives(self, windows: [Window<Lead<T>?>], skipped: Int) -> Bool {
  @slide.has_windows(windows, skipped)
    and every window in windows { is_above_noise(window.answer, @a, @b, @noise) }
}

// Sets up the same job as `window_leads`, for a recording that has no points yet.
pub fn SlidingLeads.new(
  channels: Int,
  width: Int,
  stride: Int,
  a: Int,
  b: Int,
  take noise: T = T.whole(0),
) -> SlidingLeads<T> fails Problem {
  claim succeeds == (width >= 1 and stride >= 1 and are_settings(channels, a, b, noise))
  claim if succeeds {
    result.slide.has_sizes(channels, width, stride)
      and result.slide.point_count == 0
      and result.has_settings(a, b, noise)
  }

  slide = Slide<T>.new(channels, width, stride)
  check_noise(noise)
  check_channels(a, b, channels)
  SlidingLeads { slide, a, b, noise, twice_area: none }
}

// Adds the next points, and returns the windows that they complete. A piece that has a bad point is
// refused whole and changes nothing, and that point is counted from the recording's start.
pub fn SlidingLeads.feed(edit self, points: [List<T>]) -> List<Window<Lead<T>?>> fails Problem {
  claim succeeds == (old @slide).accepts(points)
  claim if fails {
    identical(self, old self)
  } else {
    @follows(old self, points.flat_map(point => point))
      and @gives(result, (old @slide).window_count())
  }

  @feed_samples(@slide.interleave(points))
}

// The same, for a piece that's interleaved, such as x, y, x, y for two channels.
pub fn SlidingLeads.feed_samples(edit self, samples: [T]) -> List<Window<Lead<T>?>> fails Problem {
  spec skipped = (old @slide).window_count()

  claim succeeds == (old @slide).accepts_samples(samples)
  claim if fails {
    identical(self, old self)
  } else {
    @follows(old self, samples) and @gives(result, skipped)
  }

  @slide.check(samples)
  var windows = List<Window<Lead<T>?>>()
  channels = @slide.channels
  for at in 0..samples.size / channels {
    // The points before this one are recorded, and their windows are given.
    invariant @follows(old self, samples[..at * channels]) and @gives(windows, skipped)

    start = @slide.push(samples[at * channels..(at + 1) * channels]) else continue
    windows.push(Window { start, answer: @answer_at(start) })
  }

  windows
}

fn SlidingLeads.answer_at(edit self, start: Int) -> Answer<Lead<T>?> {
  proved require @slide.has_just_ended(start)

  claim identical(self, SlidingLeads { ..old self, twice_area: @twice_area })
  claim is_above_noise(result, @a, @b, @noise)

  area = @area_at(start) catch problem { return :failed(problem) }
  :ok(lead_for(area, @a, @b, @noise))
}

fn SlidingLeads.area_at(edit self, start: Int) -> T fails Problem {
  proved require @slide.has_just_ended(start)

  claim identical(self, SlidingLeads { ..old self, twice_area: @twice_area })
  claim if succeeds { result.is_real() }

  if @slide.stride < @slide.width {
    (across, up) = shoelace_factors(if start == 0 { @window(0) } else { @change(start) }, @a, @b)
    if T.running_half_dot(edit @twice_area, across, up) is some(area) {
      check_overflow(area)
      return area
    }
  }

  // The windows don't overlap, or the scalar has no running sum.
  @window(start).signed_area(@a, @b)
}

fn SlidingLeads.window(self, start: Int) -> Polyline<T> fails Problem {
  proved require @slide.has_just_ended(start)

  Polyline<T>.from_samples(@slide.samples(start, start + @slide.width), @slide.channels)
}

// Returns a polygon whose area is this window's minus the last one's. It runs backward over the
// steps that were lost and along the old chord, and then forward over the new steps and chord.
fn SlidingLeads.change(self, start: Int) -> Polyline<T> fails Problem {
  proved require @slide.has_just_ended(start), start > 0, @slide.stride < @slide.width

  (stride, end) = (@slide.stride, start + @slide.width)
  var samples = List<T>()
  for point in reverse start - stride..start + 1 { samples.extend(@slide.samples(point, point)) }
  samples.extend(@slide.samples(end - stride, end))
  Polyline<T>.from_samples(samples, @slide.channels)
}
