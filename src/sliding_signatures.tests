import ./fixtures {
  Channels, Depth, OwnScalar, Recording, Stride, Width, are_near, bits, numbers, sevenths,
  short_recording, starts_and_terms, waves,
}
import ./fraction { Fraction }
import ./window_model { cut_out }

fn windows_of<T: Scalar>(
  points: [List<T>],
  width: Int,
  stride: Int,
  depth: Int = 2,
) -> List<Window<Signature<T>>> {
  window_signatures(Polyline<T>.new(points), width, stride, depth)
}

fn expect_the_short_recording_by_hand<T: Scalar>() {
  points = short_recording<T>()
  expect starts_and_terms(windows_of(points, 2, 1)) == [
    (0, numbers<T>("2, 3, 2, 6, 0, 9/2")),
    (1, numbers<T>("0, 5, 0, 0, 0, 25/2")),
    (2, numbers<T>("2, 2, 2, 0, 4, 2")),
    (3, numbers<T>("4, 0, 8, 0, 0, 0")),
  ]

  touching = windows_of(points, 2, 2)
  expect touching.map(window => window.start) == [0, 2]
  joined = touching[0].value().join(touching[1].value())
  expect joined.terms() == numbers<T>("4, 5, 8, 10, 10, 25/2")
  expect joined == Signature.of(Polyline<T>.new(points[..5]), 2)

  right = numbers<T>("2, 0, 2, 0, 0, 0")
  expect starts_and_terms(windows_of(points, 1, 3)) == [(0, right), (3, right)]

  for stride in [1, Int.max_value()] {
    expect starts_and_terms(windows_of(points, 5, stride))
      == [(0, numbers<T>("6, 5, 18, 10, 20, 25/2"))]
    expect windows_of(points, 6, stride).is_empty()
    expect windows_of(points, Int.max_value(), stride).is_empty()
  }
}

test "a short recording has the windows that are worked out by hand" {
  expect_the_short_recording_by_hand<F64>()
  expect_the_short_recording_by_hand<Fraction>()
  expect_the_short_recording_by_hand<OwnScalar>()
}

fn expect_refusals<T: Scalar>() {
  (points, bad) = (short_recording<T>(), each(0, -1, Int.min_value()))
  expect windows_of(points, bad, 1) fails :no_width
  expect windows_of(points, 2, bad) fails :no_stride
  expect windows_of(points, bad, bad, bad) fails :no_width
  expect windows_of(points, 6, 1, bad) fails :no_depth
  expect windows_of(points, 6, 1, 48) fails :too_many_terms
}

test "bad sizes are refused, even if there would be no windows" {
  expect_refusals<F64>()
  expect_refusals<Fraction>()
}

expect "{Problem.no_width}" == "the width of a window has to be at least 1"
expect "{Problem.no_stride}" == "the stride between windows has to be at least 1"

test "a window has the signature of its own points" (
  recording: Recording,
  channels: Channels,
  width: Width,
  stride: Stride,
  depth: Depth,
) {
  points = sevenths<Fraction>(recording, channels)
  expected = cut_out(points, width, stride, path => Signature.of(path, depth))
  expect windows_of(points, width, stride, depth) == expected

  floats = windows_of(sevenths<F64>(recording, channels), width, stride, depth)
  expect floats.map(window => window.start) == expected.map(window => window.start)
  for at, window in floats {
    expect are_near(window.value().terms(), expected[at].value().terms())
  }
}

test "every width and stride fits a longer recording" {
  (width, stride) = (each(1..=12), each(1..=13))
  points = List.filled_by(60, i => [Fraction(i * i % 11), Fraction(i * i * i % 13)].list())
  expect windows_of(points, width, stride, 3)
    == cut_out(points, width, stride, path => Signature.of(path, 3))
}

test "a window that overflows doesn't spoil the others" {
  windows = windows_of([[1e200, 1e200].list()].list() + short_recording<F64>()[..4], 2, 1)
  expect windows[0] == Window { start: 0, answer: :failed(:overflow) }
  expect starts_and_terms(windows[1..])
    == [(1, [2.0, 3.0, 2.0, 6.0, 0.0, 4.5].list()), (2, [0.0, 5.0, 0.0, 0.0, 0.0, 12.5].list())]
}

test "a glitch spoils just the windows that hold it, and leaves every bit of the others" {
  (width, stride, glitch) = (each(1, 2, 5, 6), each(1, 2, 3, 7), each(1e9, 1e200, -F64.max_value()))
  points = waves(30)
  clean = windows_of(points, width, stride, 3)
  for at in 0..points.size {
    var spoiled = copy points
    spoiled[at][at % 2] = glitch
    for i, window in windows_of(spoiled, width, stride, 3) {
      if window.start <= at <= window.start + width {
        expect (window.answer is :failed(:overflow)) == (glitch != 1e9)
      } else {
        expect bits(window.value().terms()) == bits(clean[i].value().terms())
      }
    }
  }
}

fn expect_windows_to_be_restored<T: Scalar>() {
  windows = windows_of(short_recording<T>(), 2, 1, 4)
  expect windows.size == 4
  for window in windows {
    stored = window.value().terms()
    expect stored.size == 30 and Signature<T>.from_terms(2, 4, stored) == window.value()
  }
}

test "a window's signature is restored from its own terms" {
  expect_windows_to_be_restored<F64>()
  expect_windows_to_be_restored<Fraction>()
  expect_windows_to_be_restored<OwnScalar>()
}
