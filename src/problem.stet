// Beyond this depth, the rounding in a float logarithm spoils the signature that's rebuilt from it.
pub const max_float_exp_depth = 10

// Why a call was refused. Points and channels are counted from 0.
pub type Problem =
  | no_points
  | no_channels
  // This point has more or fewer coordinates than there are channels.
  | uneven_point(Int)
  // The number at this position is an infinity or a NaN. In a path, it's the point's position.
  | not_finite(Int)
  | no_depth
  | no_such_channel(Int)
  // The noise level for a lead is negative, infinite or a NaN.
  | bad_noise
  // No list could hold a signature with this many channels and this depth.
  | too_many_terms
  // Two signatures differ in their number of channels or their depth.
  | different_shapes
  // A logarithm with these channels and this depth has to have this many terms.
  | expected_terms(Int)
  // A float in the answer, or on the way to it, is too large.
  | overflow
  // A float logarithm of two or more channels is too deep for `exp` to rebuild its signature.
  | too_deep_for_floats
  // A window's width is below 1.
  | no_width
  // The stride from one window to the next is below 1.
  | no_stride
  // A signature with these channels and this depth has to have this many terms.
  | expected_signature_terms(Int)
  // These exact terms contradict each other, so no path has them as its signature.
  | not_a_signature

pub Problem is Shown {
  fn text(self) -> Text {
    match self {
      :no_points => "a path needs at least one point"
      :no_channels => "a path needs at least one channel"
      :uneven_point(at) => "point {at} doesn't have one coordinate for each channel"
      :not_finite(at) => "there's an infinity or a NaN at position {at}"
      :no_depth => "the depth has to be at least 1"
      :no_such_channel(channel) => "the path has no channel {channel}"
      :bad_noise => "the noise level has to be a finite number that isn't negative"
      :too_many_terms => "a signature of that depth has more terms than a list can hold"
      :different_shapes => "the signatures need the same number of channels and the same depth"
      :expected_terms(count) => "that logarithm needs {count.with_noun("term", "terms")}"
      :overflow => "the answer is too large for a float: scale the path down, or use fractions"
      :too_deep_for_floats => "floats can't rebuild a signature from its logarithm beyond depth "
        + "{max_float_exp_depth}: use fractions, from the points onward"
      :no_width => "the width of a window has to be at least 1"
      :no_stride => "the stride between windows has to be at least 1"
      :expected_signature_terms(count) => "that signature needs {count.with_noun("term", "terms")}"
      :not_a_signature => "no path has a signature with those terms"
    }
  }
}
