// The signatures of a window that slides along a recording.
//
// Removing a window's beginning would leave its rounding behind, so nothing is ever removed.
// Instead there's a cut at the end of one window. Each window that starts before the cut is its
// beginning, up to the cut, joined to its ending. The beginnings are all found in one pass backward
// from the cut, and the ending grows as points arrive. When the beginnings run out, the next window
// makes a new cut.
//
// So each step is worked on at most twice, and an answer comes from its window's own steps alone.
// The cuts depend only on the width and the stride. A whole path keeps no beginning for a window
// that would run past its end, which changes none of the arithmetic for the others.

part proofs/sliding_signatures

import ./polyline { Polyline }
import ./problem { Problem }
import ./scalar { Scalar }
import ./series { Step, points_in, steps_between }
import ./signature { Signature }
import ./sizes { is_possible }
import ./slide { Answer, Slide, Window, window_count }
import ./tensor { Tensor }

// Returns the signature of each whole window of a path.
pub fn window_signatures<T: Scalar>(
  path: Polyline<T>,
  width: Int,
  stride: Int,
  depth: Int,
) -> List<Window<Signature<T>>> fails Problem {
  claim succeeds == (width >= 1 and stride >= 1 and is_possible(path.channels, depth))
  claim if succeeds {
    result.size == window_count(path.point_count(), width, stride) and every at, window in result {
      window.start == at * stride and is_its_own(window, path.samples, path.channels, width, depth)
    }
  }

  var sliding = SlidingSignatures<T>.new(path.channels, width, stride, depth)
  sliding.most_points = path.point_count()
  sliding.feed_samples(path.samples)
}

// Whether a window has the signature of its own points. Unless T is exact, that only means that it
// has the right shape or has overflowed.
pub spec fn is_its_own<T: Scalar>(
  window: Window<Signature<T>>,
  recording: [T],
  channels: Int,
  width: Int,
  depth: Int,
) -> Bool {
  match window.answer {
    :ok(signature) =>
      spans(signature.tensor, recording, channels, depth, window.start, window.start + width)
    :failed(problem) => problem is :overflow and not T.is_exact()
  }
}

// Whether this is the tensor of a recording's points from `first` to `last`.
pub spec fn spans<T: Scalar>(
  tensor: Tensor<T>,
  recording: [T],
  channels: Int,
  depth: Int,
  first: Int,
  last: Int,
) -> Bool {
  opaque

  tensor.channels == channels
    and tensor.depth() == depth
    and 0 <= first <= last
    and (last + 1) * channels <= recording.size
    and tensor.is_signature_of(
      steps_between(points_in(recording[first * channels..(last + 1) * channels], channels))
    )
}

// Gives the signatures of a recording that's still arriving.
pub type SlidingSignatures<T: Scalar> {
  slide: Slide<T>,
  depth: Int,
  parts: Parts<T>,
  // How long the recording can get, which is only known for a whole path.
  most_points: Int = Int.max_value(),
}
  claim is_possible(@slide.channels, @depth)
  claim @parts.are_ready(@slide, @depth, @slide.window_count() * @slide.stride)

// These tensors may have overflowed, which only spoils the windows that they're part of.
type Parts<T: Scalar> {
  // The beginning of each window that's still to come and starts before the cut. The next is last.
  beginnings: List<Tensor<T>> = [],
  // From the cut to the end of the latest window, or none if that window made the cut.
  ending: Tensor<T>? = none,
  // The points at which the cut is, and at which the last of those windows starts.
  cut: ProofOnly<Int> = proof_only(0),
  last_start: ProofOnly<Int> = proof_only(0),
}

// Sets up the same job as `window_signatures`, for a recording that has no points yet.
pub fn SlidingSignatures.new(
  channels: Int,
  width: Int,
  stride: Int,
  depth: Int,
) -> SlidingSignatures<T> fails Problem {
  claim succeeds == (width >= 1 and stride >= 1 and is_possible(channels, depth))
  claim if succeeds {
    result.slide.has_sizes(channels, width, stride)
      and result.slide.point_count == 0
      and result.depth == depth
  }

  slide = Slide<T>.new(channels, width, stride)
  _ = sizes.term_count(channels, depth)
  SlidingSignatures { slide, depth, parts: Parts {} }
}

// Adds the next points, and returns the windows that they complete. A piece that has a bad point is
// refused whole and changes nothing, and that point is counted from the recording's start.
pub fn SlidingSignatures.feed(edit self, points: [List<T>]) -> List<Window<Signature<T>>>
    fails Problem {
  claim succeeds == (old @slide).accepts(points)
  claim if fails {
    identical(self, old self)
  } else {
    @follows(old self, points.flat_map(point => point))
      and @gives(result, (old @slide).window_count())
  }

  @feed_samples(@slide.interleave(points))
}

// The same, for a piece that's interleaved, such as x, y, x, y for two channels.
pub fn SlidingSignatures.feed_samples(edit self, samples: [T]) -> List<Window<Signature<T>>>
    fails Problem {
  spec skipped = (old @slide).window_count()

  claim succeeds == (old @slide).accepts_samples(samples)
  claim if fails {
    identical(self, old self)
  } else {
    @follows(old self, samples) and @gives(result, skipped)
  }

  @slide.check(samples)
  var windows = List<Window<Signature<T>>>()
  channels = @slide.channels
  for at in 0..samples.size / channels {
    // The points before this one are recorded, and their windows are given.
    invariant @follows(old self, samples[..at * channels]) and @gives(windows, skipped)

    // The parts are those that the next window needs.
    invariant @parts.are_ready(@slide, @depth, @slide.window_count() * @slide.stride)

    point = samples[at * channels..(at + 1) * channels]
    proof spans_stay(@slide, @depth, point)
    start = @slide.push(point) else continue
    points_left = @most_points - @slide.point_count
    windows.push(Window {
      start,
      answer: answer_for(@parts.next(@slide, @depth, start, points_left)),
    })
  }

  windows
}

spec fn SlidingSignatures.follows(self, earlier: SlidingSignatures<T>, samples: [T]) -> Bool {
  @slide.follows(earlier.slide, samples) and @depth == earlier.depth
}

// Whether these are all of the windows so far but the first `skipped`, each with its own signature.
spec fn SlidingSignatures.gives(self, windows: [Window<Signature<T>>], skipped: Int) -> Bool {
  @slide.has_windows(windows, skipped) and every window in windows {
    is_its_own(window, @slide.recording, @slide.channels, @slide.width, @depth)
  }
}

// Returns the tensor of the window at `start`, which has just ended. At most `points_left` more
// points will arrive.
fn Parts.next(edit self, slide: Slide<T>, depth: Int, start: Int, points_left: Int) -> Tensor<T>
    fails Problem {
  proved require slide.has_just_ended(start), is_possible(slide.channels, depth)
  proved require @are_ready(slide, depth, start)

  claim succeeds and is_between(result, slide, depth, start, start + slide.width)
  claim @are_ready(slide, depth, start + slide.stride)

  beginning = @beginnings.pop() else return @cut_after(slide, depth, start, points_left)
  end = start + slide.width
  var ending = between(slide, depth, end - slide.stride, end)
  if @ending is some(earlier) {
    proof spans_join(earlier, ending, slide, depth, @cut, end - slide.stride, end)
    ending = earlier.times(ending)
  }

  proof spans_join(beginning, ending, slide, depth, start, @cut, end)
  whole = beginning.times(ending)
  @ending = ending
  whole
}

// Makes a cut at the end of the window at `start`, and returns that window's tensor.
fn Parts.cut_after(
  edit self,
  slide: Slide<T>,
  depth: Int,
  start: Int,
  points_left: Int,
) -> Tensor<T> fails Problem {
  require points_left >= 0
  proved require slide.has_just_ended(start), is_possible(slide.channels, depth)

  claim succeeds and is_between(result, slide, depth, start, start + slide.width)
  claim @are_ready(slide, depth, start + slide.stride)

  (stride, end) = (slide.stride, start + slide.width)
  under_way = (slide.width - 1) / stride
  newest_start = start + under_way * stride
  var beginning = between(slide, depth, newest_start, end)

  // Windows that can't be completed are passed over.
  later_windows = min(under_way, points_left / stride)
  last_start = start + later_windows * stride
  if later_windows < under_way {
    reach_back(edit beginning, slide, depth, newest_start, under_way - later_windows)
  }

  var beginnings = List<Tensor<T>>()
  for done in 0..later_windows {
    invariant beginnings.size == done and are_beginnings(beginnings, slide, depth, last_start, end)

    // Each beginning reaches back one stride farther than the one before.
    invariant is_between(beginning, slide, depth, last_start - done * stride, end)

    beginnings.push(beginning)
    reach_back(edit beginning, slide, depth, last_start - done * stride, 1)
  }

  self = Parts { beginnings, cut: proof_only(end), last_start: proof_only(last_start) }
  beginning
}

// Takes a tensor that runs from point `from` to the latest point, and starts it some strides
// sooner.
fn reach_back<T: Scalar>(
  edit beginning: Tensor<T>,
  slide: Slide<T>,
  depth: Int,
  from: Int,
  strides: Int,
) fails Problem {
  spec end = slide.point_count - 1

  proved require is_possible(slide.channels, depth), is_between(beginning, slide, depth, from, end)
  proved require strides >= 0, from - strides * slide.stride >= max(end - slide.width, 0)

  claim succeeds and is_between(beginning, slide, depth, from - strides * slide.stride, end)

  // A join costs about as much as `depth` steps. It pays for a longer stride if numbers can grow,
  // since that stride's own steps are then worked on while their numbers are short.
  stride = slide.stride
  if T.has_fixed_length or stride <= depth {
    first = from - strides * stride
    proof steps_join(slide, first, from, end)
    beginning.prepend_path(slide.samples(first, from), proof_only(steps_in(slide, from, end)))
    return
  }

  for done in 0..strides {
    // Each join moves the start back by a stride.
    invariant is_between(beginning, slide, depth, from - done * stride, end)

    last = from - done * stride
    earlier = between(slide, depth, last - stride, last)
    proof spans_join(earlier, beginning, slide, depth, last - stride, last, end)
    beginning = earlier.times(beginning)
  }
}

fn between<T: Scalar>(slide: Slide<T>, depth: Int, first: Int, last: Int) -> Tensor<T>
    fails Problem {
  proved require max(slide.point_count - 1 - slide.width, 0) <= first <= last < slide.point_count

  claim succeeds == is_possible(slide.channels, depth)
  claim if succeeds { is_between(result, slide, depth, first, last) }

  var tensor = Tensor<T>.one(slide.channels, depth)
  tensor.prepend_path(slide.samples(first, last), proof_only([]))
  tensor
}

fn answer_for<T: Scalar>(take tensor: Tensor<T>) -> Answer<Signature<T>> {
  :ok(signature.checked(tensor) catch problem { return :failed(problem) })
}
