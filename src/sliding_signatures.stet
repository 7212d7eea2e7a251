// The signatures of a window that slides along a recording.
//
// Removing a window's beginning would leave its rounding behind, so nothing is ever removed.
// Instead there's a cut at the end of one window. Each window that starts before the cut is its
// beginning, up to the cut, joined to its ending. The beginnings are all found in one pass backward
// from the cut, and the ending grows as points arrive. When the beginnings run out, the next window
// makes a new cut.
//
// So each step is worked on at most twice, and an answer comes from its window's own steps alone.
// The cuts depend only on the width and the stride. A whole path keeps no beginning for a window
// that would run past its end, which changes none of the arithmetic for the others.

part proofs/sliding_signatures

import ./polyline { Polyline }
import ./problem { Problem }
import ./scalar { Scalar }
import ./series { Step, points_in, steps_between }
import ./signature { Signature }
import ./sizes { is_possible }
import ./slide { Answer, Slide, Window, window_count }
import ./tensor { Tensor }

// Returns the signature of each whole window of a path.
pub fn window_signatures<T: Scalar>(
  path: Polyline<T>,
  width: Int,
  stride: Int,
  depth: Int,
) -> List<Window<Signature<T>>> fails Problem {
  claim succeeds == (width >= 1 and stride >= 1 and is_possible(path.channels, depth))
  claim if succeeds {
    result.size == window_count(path.point_count(), width, stride) and every at, window in result {
      window.start == at * stride and is_its_own(window, path.samples, path.channels, width, depth)
    }
  }

  var sliding = SlidingSignatures<T>.new(path.channels, width, stride, depth)
  sliding.add_piece(path.samples, is_last: true)
}

// Whether a window has the signature of its own points. Unless T is exact, that only means that it
// has the right shape or has overflowed.
pub spec fn is_its_own<T: Scalar>(
  window: Window<Signature<T>>,
  recording: [T],
  channels: Int,
  width: Int,
  depth: Int,
) -> Bool {
  match window.answer {
    :ok(signature) =>
      spans(signature.tensor, recording, channels, depth, window.start, window.start + width)
    :failed(problem) => problem is :overflow and not T.is_exact()
  }
}

// Whether this is the tensor of a recording's points from `first` to `last`.
pub spec fn spans<T: Scalar>(
  tensor: Tensor<T>,
  recording: [T],
  channels: Int,
  depth: Int,
  first: Int,
  last: Int,
) -> Bool {
  opaque

  tensor.channels == channels
    and tensor.depth() == depth
    and 0 <= first <= last
    and (last + 1) * channels <= recording.size
    and tensor.is_signature_of(
      steps_between(points_in(recording[first * channels..(last + 1) * channels], channels))
    )
}

// Gives the signatures of a recording that's still arriving.
pub type SlidingSignatures<T: Scalar> { slide: Slide<T>, depth: Int, parts: Parts<T> }
  claim is_possible(@slide.channels, @depth)
  claim @parts.are_ready(@slide, @depth, @slide.window_count() * @slide.stride)

// These tensors may have overflowed, which only spoils the windows that they're part of.
type Parts<T: Scalar> {
  // The beginning of each window that's still to come and starts before the cut. The next is last.
  beginnings: List<Tensor<T>> = [],
  // From the cut to the end of the latest window, or none if that window made the cut.
  ending: Tensor<T>? = none,
  // The points at which the cut is, and at which the last of those windows starts.
  cut: ProofOnly<Int> = proof_only(0),
  last_start: ProofOnly<Int> = proof_only(0),
}

// Sets up the same job as `window_signatures`, for a recording that has no points yet.
pub fn SlidingSignatures.new(
  channels: Int,
  width: Int,
  stride: Int,
  depth: Int,
) -> SlidingSignatures<T> fails Problem {
  claim succeeds == (width >= 1 and stride >= 1 and is_possible(channels, depth))
  claim if succeeds {
    result.slide.has_sizes(channels, width, stride)
      and result.slide.point_count == 0
      and result.depth == depth
  }

  slide = Slide<T>.new(channels, width, stride)
  _ = sizes.term_count(channels, depth)
  SlidingSignatures { slide, depth, parts: Parts {} }
}

// Adds the next points, and returns the windows that they complete. A piece that has a bad point is
// refused whole and changes nothing, and that point is counted from the recording's start.
pub fn SlidingSignatures.feed(edit self, points: [List<T>]) -> List<Window<Signature<T>>>
    fails Problem {
  claim succeeds == (old @slide).accepts(points)
  claim if fails {
    identical(self, old self)
  } else {
    @follows(old self, points.flat_map(point => point))
      and @gives(result, (old @slide).window_count())
  }

  @feed_samples(@slide.interleave(points))
}

// The same, for a piece that's interleaved, such as x, y, x, y for two channels.
pub fn SlidingSignatures.feed_samples(edit self, samples: [T]) -> List<Window<Signature<T>>>
    fails Problem {
  spec skipped = (old @slide).window_count()

  claim succeeds == (old @slide).accepts_samples(samples)
  claim if fails {
    identical(self, old self)
  } else {
    @follows(old self, samples) and @gives(result, skipped)
  }

  @slide.check(samples)
  @add_piece(samples, is_last: false)
}

// Adds samples that have been checked. If no more will follow, nothing is kept for later windows.
fn SlidingSignatures.add_piece(edit self, samples: [T], is_last: Bool) -> List<Window<Signature<T>>>
    fails Problem {
  spec skipped = (old @slide).window_count()

  proved require @slide.accepts_samples(samples)

  claim succeeds and @follows(old self, samples) and @gives(result, skipped)

  var windows = List<Window<Signature<T>>>()
  channels = @slide.channels
  count = samples.size / channels
  for at in 0..count {
    // The points before this one are recorded, and their windows are given.
    invariant @follows(old self, samples[..at * channels]) and @gives(windows, skipped)

    // The parts are those that the next window needs.
    invariant @parts.are_ready(@slide, @depth, @slide.window_count() * @slide.stride)

    point = samples[at * channels..(at + 1) * channels]
    proof spans_stay(@slide, @depth, point)
    start = @slide.push(point) else continue
    points_to_come = if is_last { some(count - 1 - at) } else { none }
    tensor = @parts.join_next(@slide, @depth, start)
      else @parts.cut_after(@slide, @depth, start, beginnings_to_keep(@slide, points_to_come))
    windows.push(Window { start, answer: answer_for(tensor) })
  }

  windows
}

spec fn SlidingSignatures.follows(self, earlier: SlidingSignatures<T>, samples: [T]) -> Bool {
  @slide.follows(earlier.slide, samples) and @depth == earlier.depth
}

// Whether these are all of the windows so far but the first `skipped`, each with its own signature.
spec fn SlidingSignatures.gives(self, windows: [Window<Signature<T>>], skipped: Int) -> Bool {
  @slide.has_windows(windows, skipped) and every window in windows {
    is_its_own(window, @slide.recording, @slide.channels, @slide.width, @depth)
  }
}

// Returns how many later windows start before the latest point and can be completed. For a
// recording that's still arriving, `points_to_come` is none, and any of them can.
fn beginnings_to_keep<T: Scalar>(slide: Slide<T>, points_to_come: Int?) -> Int {
  proved require if points_to_come is some(points) { points >= 0 }

  claim result >= 0 and result * slide.stride < slide.width

  under_way = (slide.width - 1) / slide.stride
  points = points_to_come else return under_way
  min(under_way, points / slide.stride)
}

// Returns the tensor of the window at `start`, which has just ended, or none if the beginnings have
// run out.
fn Parts.join_next(edit self, slide: Slide<T>, depth: Int, start: Int) -> Tensor<T>? fails Problem {
  proved require slide.has_just_ended(start), is_possible(slide.channels, depth)
  proved require @are_ready(slide, depth, start)

  claim succeeds and (result is none) == ((old @beginnings).size == 0)
  claim if succeeds and result is some(window) {
    is_between(window, slide, depth, start, start + slide.width)
  }

  claim @are_ready(slide, depth, start + slide.stride)

  beginning = try @beginnings.pop()
  end = start + slide.width
  var ending = between(slide, depth, end - slide.stride, end)
  if @ending is some(earlier) {
    proof spans_join(earlier, ending, slide, depth, @cut, end - slide.stride, end)
    ending = earlier.times(ending)
  }

  proof spans_join(beginning, ending, slide, depth, start, @cut, end)
  whole = beginning.times(ending)
  @ending = ending
  whole
}

// Makes a cut at the end of the window at `start`, and returns that window's tensor. It keeps the
// beginnings of the next `kept` windows.
fn Parts.cut_after(edit self, slide: Slide<T>, depth: Int, start: Int, kept: Int) -> Tensor<T>
    fails Problem {
  proved require slide.has_just_ended(start), is_possible(slide.channels, depth)
  proved require kept >= 0, kept * slide.stride < slide.width

  claim succeeds and is_between(result, slide, depth, start, start + slide.width)
  claim @are_ready(slide, depth, start + slide.stride)

  (stride, end) = (slide.stride, start + slide.width)
  last_start = start + kept * stride
  var beginning = beginning_from(slide, depth, last_start)
  var beginnings = List<Tensor<T>>()
  for done in 0..kept {
    invariant beginnings.size == done and are_beginnings(beginnings, slide, depth, last_start, end)

    // Each beginning reaches back one stride farther than the one before.
    invariant is_between(beginning, slide, depth, last_start - done * stride, end)

    beginnings.push(beginning)
    reach_back(edit beginning, slide, depth, last_start - done * stride, 1)
  }

  self = Parts { beginnings, cut: proof_only(end), last_start: proof_only(last_start) }
  beginning
}

// Returns the tensor from point `start` to the latest point. It reaches back from the shortest
// beginning that any window could have, so it rounds as it would if all of those were kept.
fn beginning_from<T: Scalar>(slide: Slide<T>, depth: Int, start: Int) -> Tensor<T> fails Problem {
  proved require is_possible(slide.channels, depth)
  proved require max(slide.point_count - 1 - slide.width, 0) <= start < slide.point_count - 1

  claim succeeds and is_between(result, slide, depth, start, slide.point_count - 1)

  end = slide.point_count - 1
  strides = (end - start - 1) / slide.stride
  from = start + strides * slide.stride
  var beginning = between(slide, depth, from, end)
  if strides > 0 { reach_back(edit beginning, slide, depth, from, strides) }
  beginning
}

// Takes a tensor that runs from point `from` to the latest point, and starts it some strides
// sooner.
fn reach_back<T: Scalar>(
  edit beginning: Tensor<T>,
  slide: Slide<T>,
  depth: Int,
  from: Int,
  strides: Int,
) fails Problem {
  spec end = slide.point_count - 1

  proved require is_possible(slide.channels, depth), is_between(beginning, slide, depth, from, end)
  proved require strides >= 0, from - strides * slide.stride >= max(end - slide.width, 0)

  claim succeeds and is_between(beginning, slide, depth, from - strides * slide.stride, end)

  stride = slide.stride
  if is_faster_by_joins<T>(stride, depth) {
    for done in 0..strides {
      // Each join moves the start back by a stride.
      invariant is_between(beginning, slide, depth, from - done * stride, end)

      reached = from - done * stride
      prepend_by_join(edit beginning, slide, depth, reached - stride, reached)
    }
  } else {
    prepend_by_steps(edit beginning, slide, from - strides * stride, from)
  }
}

// A join costs about as much as `depth` steps. It pays for a longer stride if numbers can grow,
// since that stride's own steps are then worked on while their numbers are short.
//
// The two ways round differently, and a recording has to give the same bits whole as fed. So this
// may depend only on the job's settings, and never on the number of strides or of points to come.
fn is_faster_by_joins<T: Scalar>(stride: Int, depth: Int) -> Bool {
  not T.has_fixed_length and stride > depth
}

// Moves a beginning's start from point `from` back to `first`, by one product.
fn prepend_by_join<T: Scalar>(
  edit beginning: Tensor<T>,
  slide: Slide<T>,
  depth: Int,
  first: Int,
  from: Int,
) fails Problem {
  spec end = slide.point_count - 1

  proved require is_possible(slide.channels, depth), is_between(beginning, slide, depth, from, end)
  proved require max(end - slide.width, 0) <= first <= from

  claim succeeds and is_between(beginning, slide, depth, first, end)

  earlier = between(slide, depth, first, from)
  proof spans_join(earlier, beginning, slide, depth, first, from, end)
  beginning = earlier.times(beginning)
}

// The same, a step at a time.
fn prepend_by_steps<T: Scalar>(edit beginning: Tensor<T>, slide: Slide<T>, first: Int, from: Int) {
  spec end = slide.point_count - 1
  spec depth = (old beginning).depth()

  proved require is_between(beginning, slide, beginning.depth(), from, end)
  proved require max(end - slide.width, 0) <= first <= from

  claim is_between(beginning, slide, depth, first, end)

  proof steps_join(slide, first, from, end)
  beginning.prepend_path(slide.samples(first, from), proof_only(steps_in(slide, from, end)))
}

fn between<T: Scalar>(slide: Slide<T>, depth: Int, first: Int, last: Int) -> Tensor<T>
    fails Problem {
  proved require max(slide.point_count - 1 - slide.width, 0) <= first <= last < slide.point_count

  claim succeeds == is_possible(slide.channels, depth)
  claim if succeeds { is_between(result, slide, depth, first, last) }

  var tensor = Tensor<T>.one(slide.channels, depth)
  tensor.prepend_path(slide.samples(first, last), proof_only([]))
  tensor
}

fn answer_for<T: Scalar>(take tensor: Tensor<T>) -> Answer<Signature<T>> {
  :ok(signature.checked(tensor) catch problem { return :failed(problem) })
}
