// The laws of signatures with exact fractions, for any points, channels and depth. Each function
// makes the calls that a user would, and claims that their answers compare as the law says.

part proofs/laws

import ./fraction { Fraction }
import ./polyline { Polyline, are_points }
import ./problem { Problem }
import ./rational { Rational }
import ./series { Step, backward, step_from, steps_between }
import ./signature { Signature }
import ./tensor { is_possible }

pub type Point = List<Fraction>

// Cut a path at any of its points. The product of the two parts' signatures is that of the whole.
pub fn joined_paths_multiply(points: [Point], cut: Int, depth: Int) -> Bool fails Problem {
  require 0 <= cut < points.size

  claim if is_valid(points, depth) { succeeds and result }

  whole = signature_of(points, depth)
  first = signature_of(points[..cut + 1], depth)
  second = signature_of(points[cut..], depth)
  joined = first.join(second)
  proof {
    steps_split(points, cut)
    tensor.product_joins(
      joined.tensor,
      first.tensor,
      second.tensor,
      steps_of(points[..cut + 1]),
      steps_of(points[cut..]),
    )
    are_equal(joined, whole, steps_of(points))
  }

  joined == whole
}

// Add a point that's any share of the way along the segment that starts at points[at], or on its
// line beyond either end. The signature stays the same, and so it does for any number of them.
pub fn extra_point_changes_nothing(points: [Point], at: Int, share: Fraction, depth: Int) -> Bool
    fails Problem {
  require 0 <= at < points.size - 1

  claim if is_valid(points, depth) { succeeds and result }

  before = signature_of(points, depth)
  (start, end) = (points[at], points[at + 1])
  extra = List.filled_by(start.size, c => start[c].add(end[c].sub(start[c]).mul(share)))
  var finer = copy points
  finer.insert(at + 1, extra)
  after = signature_of(finer, depth)
  proof {
    extra_point_is_alike(points, at, finer[at + 1], share.value(), finer)
    tensor.is_also_of(after.tensor, steps_of(finer), steps_of(points))
    are_equal(after, before, steps_of(points))
  }

  after == before
}

// A path followed by its reverse gives the identity, whether the points or the signatures are
// joined.
pub fn retracing_gives_identity(points: [Point], depth: Int) -> Bool fails Problem {
  spec steps = steps_of(points)

  claim if is_valid(points, depth) { succeeds and result }

  there = signature_of(points, depth)
  back = signature_of(points.reversed(), depth)
  joined = there.join(back)
  retraced = signature_of(points + points.reversed(), depth)
  identity = Signature<Fraction>.identity(there.channels(), depth)
  proof {
    steps_reverse(points)
    series.retracing_cancels(steps)
    tensor.product_joins(joined.tensor, there.tensor, back.tensor, steps, backward(steps))
    tensor.is_also_of(joined.tensor, steps + backward(steps), [])
    are_equal(joined, identity, [])
    retraced_points_cancel(points)
    tensor.is_also_of(retraced.tensor, steps_of(points + points.reversed()), [])
    are_equal(retraced, identity, [])
  }

  joined == identity and retraced == identity
}

// `reversed` gives the signature of the points in the opposite order.
pub fn reversing_runs_backward(points: [Point], depth: Int) -> Bool fails Problem {
  claim if is_valid(points, depth) { succeeds and result }

  there = signature_of(points, depth)
  reversed = there.reversed()
  back = signature_of(points.reversed(), depth)
  proof {
    steps_reverse(points)
    tensor.antipode_reverses(reversed.tensor, there.tensor, steps_of(points))
    are_equal(reversed, back, backward(steps_of(points)))
  }

  reversed == back
}

// Cut a path at any of its points. Removing the first part leaves the signature of the second.
pub fn removing_leaves_the_rest(points: [Point], cut: Int, depth: Int) -> Bool fails Problem {
  require 0 <= cut < points.size

  claim if is_valid(points, depth) { succeeds and result }

  whole = signature_of(points, depth)
  first = signature_of(points[..cut + 1], depth)
  second = signature_of(points[cut..], depth)
  rest = whole.without_beginning(first)
  proof {
    steps_split(points, cut)
    (early, late) = (steps_of(points[..cut + 1]), steps_of(points[cut..]))
    undo = first.reversed().tensor
    tensor.antipode_reverses(undo, first.tensor, early)
    tensor.product_joins(rest.tensor, undo, whole.tensor, backward(early), early + late)
    series.retracing_cancels(early)
    series.alike_within([], backward(early) + early, [], late)
    tensor.is_also_of(rest.tensor, backward(early) + (early + late), late)
    are_equal(rest, second, late)
  }

  rest == second
}

// Whether the points make a path, and a list could hold its signature.
spec fn is_valid(points: [Point], depth: Int) -> Bool {
  are_points(points) and is_possible(points[0].size, depth)
}

fn signature_of(points: [Point], depth: Int) -> Signature<Fraction> fails Problem {
  claim succeeds == is_valid(points, depth)
  claim if succeeds {
    result.channels() == points[0].size and result.depth() == depth
  }

  claim if succeeds { result.tensor.is_signature_of(steps_of(points)) }

  path = Polyline<Fraction>.new(points)
  proof keeps_points(path, points)
  Signature.of(path, depth)
}
