// The leads of a window that slides along a recording.
//
// Where windows overlap, each one's area is the last one's plus that of a small polygon. The sum is
// kept exactly, so a point leaves no trace once it's out of the window.

import ./polyline { Lead, Polyline, check_channels, check_noise, lead_for, shoelace_factors }
import ./problem { Problem }
import ./scalar { Scalar }
import ./slide { Answer, Slide, Window }

// Returns the lead of each whole window of a path.
pub fn window_leads<T: Scalar>(
  path: Polyline<T>,
  width: Int,
  stride: Int,
  a: Int,
  b: Int,
  noise: T,
) -> List<Window<Lead<T>?>> fails Problem {
  var sliding = SlidingLeads<T>.new(path.channels, width, stride, a, b, noise)
  sliding.feed_samples(path.samples)
}

// Gives the leads of a recording that's still arriving.
pub type SlidingLeads<T: Scalar> {
  slide: Slide<T>,
  a: Int,
  b: Int,
  noise: T,
  // Twice the latest window's area, if windows overlap and the scalar can keep it.
  twice_area: T.RunningSum?,
}

// Sets up the same job as `window_leads`, for a recording that has no points yet.
pub fn SlidingLeads.new(
  channels: Int,
  width: Int,
  stride: Int,
  a: Int,
  b: Int,
  take noise: T = T.whole(0),
) -> SlidingLeads<T> fails Problem {
  slide = Slide<T>.new(channels, width, stride)
  check_noise(noise)
  check_channels(a, b, channels)
  SlidingLeads { slide, a, b, noise, twice_area: none }
}

// Adds the next points, and returns the windows that they complete. A piece that has a bad point is
// refused whole and changes nothing, and that point is counted from the recording's start.
pub fn SlidingLeads.feed(edit self, points: [List<T>]) -> List<Window<Lead<T>?>> fails Problem {
  @feed_samples(@slide.interleave(points))
}

// The same, for a piece that's interleaved, such as x, y, x, y for two channels.
pub fn SlidingLeads.feed_samples(edit self, samples: [T]) -> List<Window<Lead<T>?>> fails Problem {
  @slide.check(samples)
  var windows = List<Window<Lead<T>?>>()
  for point in samples.chunks(@slide.channels) {
    start = @slide.push(point) else continue
    windows.push(Window { start, answer: @answer_at(start) })
  }

  windows
}

fn SlidingLeads.answer_at(edit self, start: Int) -> Answer<Lead<T>?> {
  area = @area_at(start) catch problem { return :failed(problem) }
  :ok(lead_for(area, @a, @b, @noise))
}

fn SlidingLeads.area_at(edit self, start: Int) -> T fails Problem {
  if @slide.stride < @slide.width {
    (across, up) = shoelace_factors(if start == 0 { @window(0) } else { @change(start) }, @a, @b)
    if T.running_half_dot(edit @twice_area, across, up) is some(area) {
      if not area.is_real() { fail :overflow }
      return area
    }
  }

  @window(start).signed_area(@a, @b)
}

fn SlidingLeads.window(self, start: Int) -> Polyline<T> fails Problem {
  Polyline<T>.from_samples(@slide.samples(start, start + @slide.width), @slide.channels)
}

// Returns a polygon whose area is this window's minus the last one's. It runs backward over the
// steps that were lost and along the old chord, and then forward over the new steps and chord.
fn SlidingLeads.change(self, start: Int) -> Polyline<T> fails Problem {
  (stride, end) = (@slide.stride, start + @slide.width)
  var samples = List<T>()
  for point in reverse start - stride..start + 1 { samples.extend(@slide.samples(point, point)) }
  samples.extend(@slide.samples(end - stride, end))
  Polyline<T>.from_samples(samples, @slide.channels)
}
