// A slow model of windows. It uses the package's paths, but none of its code for windows.

import ./polyline { Polyline }
import ./problem { Problem }
import ./scalar { Scalar }
import ./slide { Window }

// Cuts each window out, and asks about it as a path.
pub fn cut_out<T: Scalar, A: Owned>(
  points: [List<T>],
  width: Int,
  stride: Int,
  ask: fn(Polyline<T>) -> A fails Problem,
) -> List<Window<A>> {
  var windows = List<Window<A>>()
  for start in 0..points.size - width by stride {
    answer = ask(Polyline<T>.new(points[start..=start + width])) catch problem {
      windows.push(Window { start, answer: :failed(problem) })
      continue
    }

    windows.push(Window { start, answer: :ok(answer) })
  }

  windows
}
