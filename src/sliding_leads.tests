import ./fixtures {
  Numerator, OwnScalar, Recording, Stride, Width, led_by, nearly_straight, sevenths,
  short_recording, waves,
}
import ./fraction { Fraction }
import ./window_model { cut_out }

fn leads_of<T: Scalar>(
  points: [List<T>],
  width: Int,
  stride: Int,
  noise: T = T.whole(0),
) -> List<Window<Lead<T>?>> {
  window_leads(Polyline<T>.new(points), width, stride, 0, 1, noise)
}

fn no_lead<T: Scalar>(start: Int) -> Window<Lead<T>?> { Window { start, answer: :ok(none) } }

fn expect_the_short_recording_by_hand<T: Scalar>() {
  points = short_recording<T>()
  first = led_by(0, 0, T.whole(3))
  expect leads_of(points, 2, 1) == [first, no_lead<T>(1), led_by(2, 1, T.whole(2)), no_lead<T>(3)]
  expect leads_of(points, 2, 1, T.whole(2)) == [first, no_lead<T>(1), no_lead<T>(2), no_lead<T>(3)]
  for stride in [1, Int.max_value()] {
    expect leads_of(points, 5, stride) == [led_by(0, 1, T.whole(5))]
    expect leads_of(points, 6, stride).is_empty()
    expect leads_of(points, Int.max_value(), stride).is_empty()
  }
}

test "a short recording has the leads that are worked out by hand" {
  expect_the_short_recording_by_hand<F64>()
  expect_the_short_recording_by_hand<Fraction>()
  expect_the_short_recording_by_hand<OwnScalar>()
}

fn expect_refusals<T: Scalar>() {
  (points, bad) = (short_recording<T>(), each(0, -1, Int.min_value()))
  expect leads_of(points, bad, 1) fails :no_width
  expect leads_of(points, 2, bad) fails :no_stride
  expect leads_of(points, 6, 1, T.whole(-1)) fails :bad_noise

  path = Polyline<T>.new(points)
  expect window_leads(path, 6, 1, 0, 2, T.whole(0)) fails :no_such_channel(2)
  expect window_leads(path, 6, 1, -1, 2, T.whole(0)) fails :no_such_channel(-1)
}

test "bad settings are refused, even if there would be no windows" {
  expect_refusals<F64>()
  expect_refusals<Fraction>()
  expect leads_of(short_recording<F64>(), 6, 1, each(F64.nan(), F64.infinity())) fails :bad_noise
}

test "of several bad settings, the first in a fixed order is reported" {
  path = Polyline<F64>.new(nearly_straight())
  expect window_leads(path, 1, 1, 0, 5, -1.0) fails :bad_noise
  expect window_leads(path, 1, 1, 7, 5, 0.0) fails :no_such_channel(7)

  // Each line mends one more of the width, the stride, the channels and the noise.
  expect SlidingLeads<F64>.new(0, 0, 0, 0, 5, -1.0) fails :no_width
  expect SlidingLeads<F64>.new(0, 1, 0, 0, 5, -1.0) fails :no_stride
  expect SlidingLeads<F64>.new(0, 1, 1, 0, 5, -1.0) fails :no_channels
  expect SlidingLeads<F64>.new(2, 1, 1, 0, 5, -1.0) fails :bad_noise
  expect SlidingLeads<F64>.new(2, 1, 1, 0, 5, 0.0) fails :no_such_channel(5)
}

test "a huge point spoils no lead whose area fits" {
  expect leads_of([[1e200, 1e200].list()].list() + short_recording<F64>()[..4], 2, 1)
    == [led_by(0, 0, 1e200), led_by(1, 0, 3.0), no_lead<F64>(2)]
}

test "a lead that overflows doesn't spoil the others" {
  far: List<List<F64>> = [[1e300, 0.0], [0.0, 1e300]]
  windows = leads_of(far + short_recording<F64>(), 2, 1)
  expect windows[0].value() fails :overflow
  expect windows[1..4] == [led_by(1, 0, 1e300), led_by(2, 0, 3.0), no_lead<F64>(3)]
}

fn expect_own_leads<T: Scalar>(
  points: [List<T>],
  width: Int,
  stride: Int,
  a: Int,
  b: Int,
  noise: T,
) {
  expect window_leads(Polyline<T>.new(points), width, stride, a, b, noise)
    == cut_out(points, width, stride, path => path.lead(a, b, noise))
}

type Channel = Int where 0 <= it <= 2

test "a window has exactly the lead of its own points" (
  recording: Recording,
  width: Width,
  stride: Stride,
  a: Channel,
  b: Channel,
  is_noisy: Bool,
) {
  noise = Int(is_noisy)
  expect_own_leads(sevenths<Fraction>(recording, 3), width, stride, a, b, Fraction(noise))
  expect_own_leads(sevenths<F64>(recording, 3), width, stride, a, b, F64(noise))
  expect_own_leads(sevenths<OwnScalar>(recording, 3), width, stride, a, b, OwnScalar.whole(noise))
}

test "every width and stride fits a longer recording" {
  (width, stride) = (each(1..=12), each(1..=13))
  points = waves(60)
  expect_own_leads(points, width, stride, 0, 1, 0.0)
}

// These make products and areas that are below the smallest float, or above the largest.
const scales = [-1074, -1040, -540, -530, -490, 0, 490, 510, 513, 1020]

type ScaleIndex = Int where 0 <= it < 10
data Coordinate { digits: Numerator, scale: ScaleIndex }
type WildRecording = List<[Coordinate; 2]> where 1 <= it.size <= 30

test "a float lead is exact among points of any sizes" (
  recording: WildRecording,
  width: Width,
  stride: Stride,
) {
  points = recording.map(point => point.map(x => (F64(x.digits) / 7.0).ldexp(scales[x.scale])))
  expect_own_leads(points, width, stride, 0, 1, 0.0)
}

test "a float lead is exact at the edges of the floats" {
  scale = each(-545..=-505) + each(0, 1040)
  points = waves(20).map(point => point.map(x => x.ldexp(scale)))
  expect_own_leads(points, 4, 1, 0, 1, 0.0)
}

test "a glitch leaves no lead behind on a straight line" {
  var points = List.filled_by(30, i => [F64(i * i), F64(3 * i * i + 5)].list())
  points[7] = [each(0.1, 1e-320, 1e200, F64.max_value()), each(-0.3, 1e300)]
  for window in leads_of(points, 5, each(1, 2)) {
    expect (window.answer == :ok(none)) == not (window.start <= 7 <= window.start + 5)
  }
}
