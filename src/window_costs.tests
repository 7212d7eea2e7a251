// Tests of the memory and the time that windows take. A test counts steps for CPU time, so these
// limits are the same on any machine.

import tasks
import ./fixtures { short_recording, wave_point, waves }
import ./fraction { Fraction }
import ./polyline { Polyline }
import ./problem { Problem }
import ./scalar { Scalar }
import ./signature { Signature }
import ./sliding_leads { SlidingLeads, window_leads }
import ./sliding_signatures { SlidingSignatures, window_signatures }

fn feed_waves(count: Int, width: Int, stride: Int) -> Int {
  var signatures = SlidingSignatures<F64>.new(2, width, stride, 2)
  var leads = SlidingLeads<F64>.new(2, width, stride, 0, 1), windows = 0
  for i in 0..count {
    point = wave_point(i)
    windows += signatures.feed([point]).size + leads.feed([point]).size
  }

  windows
}

// One copy of these points would take 160 KB.
test "the memory that's kept doesn't grow with the recording" {
  (stride, windows) = each((1, 9_990), (25, 400), (Int.max_value(), 1))
  limits = tasks.Limits { memory: 64 << 10 }
  expect tasks.isolated(limits: limits, () => feed_waves(10_000, 10, stride)) == 2 * windows
}

test "a huge width costs nothing until its points arrive" {
  (width, stride) = (each(1 << 40, Int.max_value()), each(1, Int.max_value()))
  limits = tasks.Limits { memory: 64 << 10, cpu: :total(1ms) }
  expect tasks.isolated(limits: limits, () => feed_waves(20, width, stride)) == 0
}

test "feeding a point at a time is no slower with a wide window" {
  width = each(2, 500, 2_000)
  limits = tasks.Limits { cpu: :total(100ms) }
  expect tasks.isolated(limits: limits, () => feed_waves(4_000, width, 1)) == 2 * (4_000 - width)
}

fn whole_number_path<T: Scalar>(points: Int, channels: Int) -> Polyline<T> {
  Polyline<T>.from_samples(List.filled_by(channels * points, i => T.whole(i * i % 11)), channels)
}

// The same limit has to hold for a narrow window, and for one that's half as wide as the path.
fn expect_no_slower_when_wide<T: Scalar>(
  path: Polyline<T>,
  stride: Int,
  time_per_step: Duration,
  count_windows: concurrent fn(Polyline<T>, Int) -> Int fails Problem,
) {
  steps = path.point_count() - 1
  limits = tasks.Limits { cpu: :total(time_per_step * steps) }
  for width in [stride + 1, steps / 2] {
    expect tasks.isolated(limits: limits, () => count_windows(path, width))
      == (steps - width) / stride + 1
  }
}

fn expect_leads_no_slower_when_wide<T: Scalar>(
  path: Polyline<T>,
  stride: Int,
  time_per_step: Duration,
) {
  expect_no_slower_when_wide(path, stride, time_per_step, (recording, width) => {
    window_leads(recording, width, stride, 0, 1, T.whole(0)).size
  })
}

test "the time for leads doesn't grow with the width, at any stride" {
  stride = each(1, 2, 3, 4, 5, 6, 7, 8, 25)
  points = 2_000 * stride + 1
  expect_leads_no_slower_when_wide(whole_number_path<F64>(points, 2), stride, 10us)
  expect_leads_no_slower_when_wide(whole_number_path<Fraction>(points, 2), stride, 10us)
  expect_leads_no_slower_when_wide(Polyline<F64>.new(waves(points)), stride, 25us)
}

test "the time for signatures doesn't grow with the width, at any stride" {
  stride = each(1, 2, 3, 4, 5, 6, 7, 8, 25)
  path = whole_number_path<F64>(2_000 * stride + 1, 2)
  expect_no_slower_when_wide(path, stride, 10us, (recording, width) => {
    window_signatures(recording, width, stride, 2).size
  })
}

test "a huge width or depth costs nothing while there are no windows" {
  expect tasks.isolated(
    limits: tasks.Limits { memory: 64 << 10 },
    () => window_signatures(Polyline<F64>.new(short_recording<F64>()), Int.max_value(), 1, 40)
      .is_empty(),
  )
}

type AnyWidth = Int where 1 <= it <= 400
type AnyStride = Int where 1 <= it <= 12
type FewWindows = Int where 0 <= it <= 4

// Returns the longest path that has this many windows.
fn path_with_windows(count: Int, width: Int, stride: Int) -> Polyline<F64> {
  whole_number_path<F64>(width + count * stride, 4)
}

// With 4 channels, a point takes 32 bytes, and a signature of depth 4 takes about 3 KB.
test "a whole path's windows take memory for just its points and the answers" (
  count: FewWindows,
  width: AnyWidth,
  stride: AnyStride,
) {
  path = path_with_windows(count, width, stride)
  limits = tasks.Limits { memory: 32_000 + 4 * 32 * path.point_count() + 3 * 3_000 * count }
  expect tasks.isolated(limits: limits, () => window_signatures(path, width, stride, 4).size)
    == count
}

// Windows may work on each step twice.
test "a few windows take about as long as the path's signature, plus the answers" (
  count: FewWindows,
  width: AnyWidth,
  stride: AnyStride,
) {
  path = path_with_windows(count, width, stride)
  one_pass = 50us + 13us * path.point_count()
  for_signature = tasks.Limits { cpu: :total(one_pass) }
  expect tasks.isolated(limits: for_signature, () => Signature.of(path, 4).depth()) == 4

  limits = tasks.Limits { cpu: :total(one_pass * 2 + 100us * count) }
  expect tasks.isolated(limits: limits, () => window_signatures(path, width, stride, 4).size)
    == count
}

// Taking each step on the long numbers, as the path's own signature does, would go over this limit.
test "long strides keep fractions with many denominators short" {
  points = List.filled_by(201, i => [Fraction(1, 1_000 + i), Fraction(1, 2_000 + i)].list())
  limits = tasks.Limits { cpu: :total(22ms) }
  expect tasks.isolated(
    limits: limits,
    () => window_signatures(Polyline<Fraction>.new(points), 200, 20, 3).size,
  ) == 1
}
