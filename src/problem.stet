// Why a call was refused. Points and channels are counted from 0.
pub type Problem =
  | no_points
  | no_channels
  // This point has more or fewer coordinates than there are channels.
  | uneven_point(Int)
  // The number at this position is an infinity or a NaN. In a path, it's the point's position.
  | not_finite(Int)

pub Problem is Shown {
  fn text(self) -> Text {
    match self {
      :no_points => "a path needs at least one point"
      :no_channels => "a path needs at least one channel"
      :uneven_point(at) => "point {at} doesn't have one coordinate for each channel"
      :not_finite(at) => "there's an infinity or a NaN at position {at}"
    }
  }
}
