part of sliding_signatures

spec fn is_between<T: Scalar>(
  tensor: Tensor<T>,
  slide: Slide<T>,
  depth: Int,
  first: Int,
  last: Int,
) -> Bool {
  spans(tensor, slide.recording, slide.channels, depth, first, last)
}

// Whether each runs to the cut, from a stride before the one before it.
spec fn are_beginnings<T: Scalar>(
  beginnings: [Tensor<T>],
  slide: Slide<T>,
  depth: Int,
  last_start: Int,
  cut: Int,
) -> Bool {
  every at, beginning in beginnings {
    is_between(beginning, slide, depth, last_start - at * slide.stride, cut)
  }
}

// Whether the parts are right for the next window, which begins at `start`.
spec fn Parts.are_ready(self, slide: Slide<T>, depth: Int, start: Int) -> Bool {
  if @beginnings.size == 0 { return true }
  latest_end = start - slide.stride + slide.width
  @last_start == start + (@beginnings.size - 1) * slide.stride
    and @last_start < @cut <= latest_end
    and are_beginnings(@beginnings, slide, depth, @last_start, @cut)
    and match @ending {
      some(ending) => is_between(ending, slide, depth, @cut, latest_end)
      none => @cut == latest_end
    }
}

// More points change nothing that was known about the earlier ones.
proof fn spans_stay<T: Scalar>(slide: Slide<T>, depth: Int, point: [T]) {
  claim every tensor: Tensor<T> {
    every first: Int {
      every last: Int {
        if is_between(tensor, slide, depth, first, last) {
          spans(tensor, slide.recording + point, slide.channels, depth, first, last)
        }
      }
    }
  }
}

proof fn spans_join<T: Scalar>(
  left: Tensor<T>,
  right: Tensor<T>,
  slide: Slide<T>,
  depth: Int,
  first: Int,
  middle: Int,
  last: Int,
) {
  require is_between(left, slide, depth, first, middle),
    is_between(right, slide, depth, middle, last)

  claim left.has_shape_of(right)
  claim every product: Tensor<T> {
    if product.is_product_of(left, right) { is_between(product, slide, depth, first, last) }
  } by {
    steps_join(slide, first, middle, last)
    tensor.product_joins(
      product,
      left,
      right,
      steps_in(slide, first, middle),
      steps_in(slide, middle, last),
    )
  }
}

spec fn steps_in<T: Scalar>(slide: Slide<T>, first: Int, last: Int) -> [Step] {
  require 0 <= first <= last < slide.point_count

  steps_between(
    points_in(slide.recording[first * slide.channels..(last + 1) * slide.channels], slide.channels)
  )
}

proof fn steps_join<T: Scalar>(slide: Slide<T>, first: Int, middle: Int, last: Int) {
  require 0 <= first <= middle <= last < slide.point_count

  claim steps_in(slide, first, middle) + steps_in(slide, middle, last)
    == steps_in(slide, first, last)

  // All three are slices of the recording's steps.
  steps_are_a_slice(slide, first, middle)
}

proof fn steps_are_a_slice<T: Scalar>(slide: Slide<T>, first: Int, last: Int) {
  spec channels = slide.channels
  spec all = points_in(slide.recording, channels)

  require 0 <= first <= last < slide.point_count

  claim steps_in(slide, first, last) == steps_between(all)[first..last]

  own = points_in(slide.recording[first * channels..(last + 1) * channels], channels)
  prove every i in 0..own.size { own[i] == all[first + i] }
}
