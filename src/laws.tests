// The laws are proved for calls that return. This test is for the rest: that no call panics.

import sim
import ./fixtures { Channels, Depth, Numerator, Steps, origin, walk }

test "each law's calls return" (steps: Steps, channels: Channels, depth: Depth, sixths: Numerator) {
  points = walk(origin(channels), steps)
  last = points[points.size - 1]
  expect segment_has_its_formula(points[0], last, List.filled_by(depth, i => i % channels), depth)
  expect moving_changes_nothing(points, last, depth)
  expect retracing_gives_identity(points, depth) and reversing_runs_backward(points, depth)
  expect restoring_gives_it_back(points, depth)
  expect distance_tells_apart(signature_of(points, depth), signature_of(points.reversed(), depth))

  at = Sim.below(points.size)
  expect joined_paths_multiply(points, at, depth) and removing_leaves_the_rest(points, at, depth)
  expect joined_terms_add_up(points, at, List.filled_by(depth, i => i % channels), depth)
  expect window_is_its_own_path(Polyline<Fraction>.new(points), 2, 1, depth, at)
    == (at + 2 <= steps.size)
  if at < steps.size {
    expect extra_point_changes_nothing(points, at, Fraction(sixths, 6), depth)
  }
}
