// The signatures of a window that slides along a recording.
//
// Removing a window's beginning would leave its rounding behind, so nothing is ever removed.
// Instead there's a cut at the end of one window. Each window that starts before the cut is its
// beginning, up to the cut, joined to its ending. The beginnings are all found in one pass backward
// from the cut, and the ending grows as points arrive. When the beginnings run out, the next window
// makes a new cut.
//
// So each step is worked on at most twice, and an answer comes from its window's own steps alone.
// The cuts depend only on the width and the stride.

import ./polyline { Polyline }
import ./problem { Problem }
import ./scalar { Scalar }
import ./signature { Signature }
import ./slide { Slide, Window }
import ./tensor { Tensor }

// Returns the signature of each whole window of a path.
pub fn window_signatures<T: Scalar>(
  path: Polyline<T>,
  width: Int,
  stride: Int,
  depth: Int,
) -> List<Window<Signature<T>>> fails Problem {
  var sliding = SlidingSignatures<T>.new(path.channels, width, stride, depth)
  sliding.feed_samples(path.samples)
}

// Gives the signatures of a recording that's still arriving.
//
// The tensors may have overflowed, which only spoils the windows that they're part of.
pub type SlidingSignatures<T: Scalar> {
  slide: Slide<T>,
  depth: Int,
  // The beginning of each window that's still to come and starts before the cut. The next is last.
  beginnings: List<Tensor<T>>,
  // From the cut to the end of the latest window, or none if that window made the cut.
  ending: Tensor<T>?,
}

// Sets up the same job as `window_signatures`, for a recording that has no points yet.
pub fn SlidingSignatures.new(
  channels: Int,
  width: Int,
  stride: Int,
  depth: Int,
) -> SlidingSignatures<T> fails Problem {
  slide = Slide<T>.new(channels, width, stride)
  _ = tensor.term_count(channels, depth)
  SlidingSignatures { slide, depth, beginnings: [], ending: none }
}

// Adds the next points, and returns the windows that they complete. A piece that has a bad point is
// refused whole and changes nothing, and that point is counted from the recording's start.
pub fn SlidingSignatures.feed(edit self, points: [List<T>]) -> List<Window<Signature<T>>>
    fails Problem {
  @feed_samples(@slide.interleave(points))
}

// The same, for a piece that's interleaved, such as x, y, x, y for two channels.
pub fn SlidingSignatures.feed_samples(edit self, samples: [T]) -> List<Window<Signature<T>>>
    fails Problem {
  @slide.check(samples)
  var windows = List<Window<Signature<T>>>()
  for point in samples.chunks(@slide.channels) {
    start = @slide.push(point) else continue
    tensor = if @beginnings.pop() is some(beginning) {
      @join(beginning, start)
    } else {
      @cut(start)
    }

    windows.push(Window { start, answer: answer_for(tensor) })
  }

  windows
}

// Makes a cut at the end of the window at `start`, and returns that window's tensor.
fn SlidingSignatures.cut(edit self, start: Int) -> Tensor<T> fails Problem {
  (width, stride) = (@slide.width, @slide.stride)
  var from = start + (width - 1) / stride * stride
  var beginning = @between(from, start + width)
  while from > start {
    longer = @between(from - stride, from).times(beginning)
    @beginnings.push(replace(edit beginning, longer))
    from -= stride
  }

  @ending = none
  beginning
}

// Extends the ending to that of the window at `start`, and returns that window's tensor.
fn SlidingSignatures.join(edit self, beginning: Tensor<T>, start: Int) -> Tensor<T> fails Problem {
  end = start + @slide.width
  latest = @between(end - @slide.stride, end)
  ending = if @ending is some(earlier) { earlier.times(latest) } else { latest }
  whole = beginning.times(ending)
  @ending = ending
  whole
}

fn SlidingSignatures.between(self, first: Int, last: Int) -> Tensor<T> fails Problem {
  var tensor = Tensor<T>.one(@slide.channels, @depth)
  tensor.prepend_path(@slide.samples(first, last))
  tensor
}

fn answer_for<T: Scalar>(take tensor: Tensor<T>) -> slide.Answer<Signature<T>> {
  :ok(signature.checked(tensor) catch problem { return :failed(problem) })
}
