// Checks the time and the memory of windows that are nearly as wide as their whole path.
import signatures { Fraction, Polyline, Scalar, Signature, Window, window_signatures }
import tasks
import ../test/checks { check }

// A path from the origin, whose step i adds 1 to channel i mod `channels`.
fn staircase<T: Scalar>(points: Int, channels: Int) -> Polyline<T> {
  Polyline<T>.new(List.filled_by(points, i => {
    List.filled_by(channels, channel => T.whole((i - channel).ceil_div(channels)))
  }))
}

// Returns the windows at stride 1, or fails if they take 10 seconds or this much memory.
fn windows_within<T: Scalar>(
  megabytes: Int,
  path: Polyline<T>,
  width: Int,
  depth: Int,
) -> List<Window<Signature<T>>> {
  limits = tasks.Limits { cpu: :total(10s), memory: megabytes * 1_000_000 }
  tasks.isolated(limits: limits, () => window_signatures(path, width, 1, depth))
}

fn only_signature<T: Scalar>(windows: [Window<Signature<T>>]) -> Signature<T> {
  check(windows.map(window => window.start) == [0], "there's one window, at 0")
  windows[0].value()
}

fn one_float_window() {
  short = only_signature(windows_within(200, staircase<F64>(10_000, 10), 9_999, 5))
  check(short.term([0]) == 1_000.0 and short.term([9]) == 999.0, "the movements are the path's")
  check(short.term([0, 1]) == 500_500.0 and short.term([1, 0]) == 499_500.0, "so is their order")

  long = only_signature(windows_within(200, staircase<F64>(50_001, 10), 50_000, 5))
  check(long.term([0, 1]) == 12_502_500.0, "a wider window has its own terms")
}

fn ten_float_windows() {
  windows = windows_within(200, staircase<F64>(50_001, 10), 49_991, 4)
  check(windows.size == 10, "there are ten windows")
  for k, window in windows {
    check(window.start == k, "windows come in order")
    for channel in 0..10 {
      movement = if channel == k { 5_000.0 } else { 4_999.0 }
      check(window.value().term([channel]) == movement, "each window has its own steps")
    }
  }
}

fn one_exact_window() {
  path = staircase<Fraction>(10_000, 3)
  whole = only_signature(windows_within(50, path, 9_999, 5))
  check(whole == Signature.of(path, 5), "the one window has the path's signature")
  check(whole.term([0, 1]) == Fraction(5_556_111), "its terms are exact")
}

fn main() {
  one_float_window()
  ten_float_windows()
  one_exact_window()
}
