// The leads of a window that slides along a recording.

import ./polyline { Lead, Polyline, check_channels, check_noise, lead_for }
import ./problem { Problem }
import ./scalar { Scalar }
import ./slide { Answer, Slide, Window }

// Returns the lead of each whole window of a path.
pub fn window_leads<T: Scalar>(
  path: Polyline<T>,
  width: Int,
  stride: Int,
  a: Int,
  b: Int,
  noise: T,
) -> List<Window<Lead<T>?>> fails Problem {
  var sliding = SlidingLeads<T>.new(path.channels, width, stride, a, b, noise)
  sliding.advance(path.samples)
}

type SlidingLeads<T: Scalar> { slide: Slide<T>, a: Int, b: Int, noise: T }

fn SlidingLeads.new(
  channels: Int,
  width: Int,
  stride: Int,
  a: Int,
  b: Int,
  take noise: T = T.whole(0),
) -> SlidingLeads<T> fails Problem {
  slide = Slide<T>.new(channels, width, stride)
  check_noise(noise)
  check_channels(a, b, channels)
  SlidingLeads { slide, a, b, noise }
}

fn SlidingLeads.advance(edit self, samples: [T]) -> List<Window<Lead<T>?>> {
  var windows = List<Window<Lead<T>?>>()
  for point in samples.chunks(@slide.channels) {
    start = @slide.push(point) else continue
    windows.push(Window { start, answer: @answer_at(start) })
  }

  windows
}

fn SlidingLeads.answer_at(self, start: Int) -> Answer<Lead<T>?> {
  window = @slide.samples(start, start + @slide.width)
  area = Polyline<T>.from_samples(window, @slide.channels).signed_area(@a, @b) catch problem {
    return :failed(problem)
  }

  :ok(lead_for(area, @a, @b, @noise))
}
