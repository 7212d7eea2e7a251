// The laws of signatures with exact fractions, for any points, channels and depth. Each function
// makes the calls that a user would, and claims that their answers compare as the law says.

part proofs/laws

import ../signatures
import ./fraction { Fraction }
import ./polyline { Polyline, are_points }
import ./problem { Problem }
import ./rational { Rational }
import ./series { Step, backward, step_from, steps_between }
import ./signature { Signature }
import ./sizes { is_possible }
import ./tensor { Tensor }
import ./words { is_word }

pub type Point = List<Fraction>

// In a straight segment, a word of k letters has the product of the movements along those letters,
// divided by k!. With the next two laws, that fixes every term of every path.
pub fn segment_has_its_formula(start: Point, end: Point, word: [Int], depth: Int) -> Bool
    fails Problem {
  spec step = step_from(values_of(start), values_of(end))

  claim if is_valid([start, end], depth) and word.size <= depth and is_word(word, start.size) {
    succeeds and result
  }

  found = term_of([start, end], word, depth) else return false
  var expected = Fraction(1)
  proof series.opens([step], word[..0], 1)
  for done, channel in word {
    invariant expected.value() == series.term([step], word[..done])

    proof series.segment_ends(step, word[..done + 1], 1)
    expected = end[channel].sub(start[channel]).div_int(done + 1).mul(expected)
  }

  proof fraction.equals_by_value(found, expected)
  found == expected
}

// Cut a path at any of its points. The product of the two parts' signatures is that of the whole.
pub fn joined_paths_multiply(points: [Point], cut: Int, depth: Int) -> Bool fails Problem {
  require 0 <= cut < points.size

  claim if is_valid(points, depth) { succeeds and result }

  whole = signature_of(points, depth)
  first = signature_of(points[..cut + 1], depth)
  second = signature_of(points[cut..], depth)
  joined = first.join(second)
  proof {
    tensor.product_joins(
      joined.tensor,
      first.tensor,
      second.tensor,
      steps_of(points[..cut + 1]),
      steps_of(points[cut..]),
    )
    are_equal(joined, whole, steps_of(points))
  }

  joined == whole
}

// What that product is, as `term` reads it: a word's term is the sum, over the ways to cut the word
// in two, of the first piece's term in the first part times the second's in the second.
pub fn joined_terms_add_up(points: [Point], cut: Int, word: [Int], depth: Int) -> Bool
    fails Problem {
  require 0 <= cut < points.size

  spec early = steps_of(points[..cut + 1])
  spec late = steps_of(points[cut..])

  claim if is_valid(points, depth) and word.size <= depth and is_word(word, points[0].size) {
    succeeds and result
  }

  found = term_of(points, word, depth) else return false
  var total = Fraction(0)
  for at in 0..word.size + 1 {
    invariant total.value() == series.cut_sum(early, late, word, 1, at)

    head = term_of(points[..cut + 1], word[..at], depth) else return false
    tail = term_of(points[cut..], word[at..], depth) else return false
    total = total.add(head.mul(tail))
  }

  proof {
    prove steps_of(points) == early + late
    series.chen(early, late, word, 1)
    fraction.equals_by_value(found, total)
  }

  found == total
}

// Moving a whole path changes nothing, so a joined path may start anywhere.
pub fn moving_changes_nothing(points: [Point], offset: Point, depth: Int) -> Bool fails Problem {
  claim if is_valid(points, depth) and offset.size == points[0].size { succeeds and result }

  before = signature_of(points, depth)
  if offset.size != before.channels() { return false }
  moved = points.map(point => List.filled_by(point.size, c => point[c].add(offset[c])))
  after = signature_of(moved, depth)
  proof {
    steps_stay(points, offset, moved)
    are_equal(after, before, steps_of(points))
  }

  after == before
}

// Add a point that's any share of the way along the segment that starts at points[at], or on its
// line beyond either end. The signature stays the same, and so it does for any number of them.
pub fn extra_point_changes_nothing(points: [Point], at: Int, share: Fraction, depth: Int) -> Bool
    fails Problem {
  require 0 <= at < points.size - 1

  claim if is_valid(points, depth) { succeeds and result }

  before = signature_of(points, depth)
  (start, end) = (points[at], points[at + 1])
  extra = List.filled_by(start.size, c => start[c].add(end[c].sub(start[c]).mul(share)))
  var finer = copy points
  finer.insert(at + 1, extra)
  after = signature_of(finer, depth)
  proof {
    extra_point_is_alike(points, at, finer[at + 1], share.value(), finer)
    tensor.is_also_of(after.tensor, steps_of(finer), steps_of(points))
    are_equal(after, before, steps_of(points))
  }

  after == before
}

// A path followed by its reverse gives the identity, whether the points or the signatures are
// joined.
pub fn retracing_gives_identity(points: [Point], depth: Int) -> Bool fails Problem {
  spec steps = steps_of(points)

  claim if is_valid(points, depth) { succeeds and result }

  there = signature_of(points, depth)
  back = signature_of(points.reversed(), depth)
  joined = there.join(back)
  retraced = signature_of(points + points.reversed(), depth)
  identity = Signature<Fraction>.identity(there.channels(), depth)
  proof {
    steps_reverse(points)
    series.retracing_cancels(steps)
    tensor.product_joins(joined.tensor, there.tensor, back.tensor, steps, backward(steps))
    tensor.is_also_of(joined.tensor, steps + backward(steps), [])
    are_equal(joined, identity, [])
    retraced_points_cancel(points)
    are_equal(retraced, identity, [])
  }

  joined == identity and retraced == identity
}

// `reversed` gives the signature of the points in the opposite order.
pub fn reversing_runs_backward(points: [Point], depth: Int) -> Bool fails Problem {
  claim if is_valid(points, depth) { succeeds and result }

  there = signature_of(points, depth)
  reversed = there.reversed()
  back = signature_of(points.reversed(), depth)
  proof {
    steps_reverse(points)
    tensor.antipode_reverses(reversed.tensor, there.tensor, steps_of(points))
    are_equal(reversed, back, backward(steps_of(points)))
  }

  reversed == back
}

// Cut a path at any of its points. Removing the first part leaves the signature of the second.
pub fn removing_leaves_the_rest(points: [Point], cut: Int, depth: Int) -> Bool fails Problem {
  require 0 <= cut < points.size

  claim if is_valid(points, depth) { succeeds and result }

  whole = signature_of(points, depth)
  first = signature_of(points[..cut + 1], depth)
  second = signature_of(points[cut..], depth)
  rest = whole.without_beginning(first)
  proof {
    (early, late) = (steps_of(points[..cut + 1]), steps_of(points[cut..]))
    undo = first.reversed().tensor
    tensor.antipode_reverses(undo, first.tensor, early)
    tensor.product_joins(rest.tensor, undo, whole.tensor, backward(early), early + late)
    series.retracing_cancels(early)
    series.alike_within([], backward(early) + early, [], late)
    tensor.is_also_of(rest.tensor, backward(early) + (early + late), late)
    are_equal(rest, second, late)
  }

  rest == second
}

// Each window that fits in a path is given in its turn, and has the signature of its own points.
pub fn window_is_its_own_path(
  path: Polyline<Fraction>,
  width: Int,
  stride: Int,
  depth: Int,
  at: Size,
) -> Bool fails Problem {
  claim if width >= 1 and stride >= 1 and is_possible(path.channels, depth) {
    succeeds and result == (at * stride + width < path.point_count())
  }

  window = signatures.window_signatures(path, width, stride, depth).get(at) else return false
  (start, channels) = (at * stride, path.channels)
  samples = path.samples[start * channels..(start + width + 1) * channels]
  own = Signature.of(Polyline<Fraction>.from_samples(samples, channels), depth)
  found = window.value()
  proof are_equal(found, own, steps_between(series.points_in(samples, channels)))
  window.start == start and found == own
}

// A path's signature that's restored from its own terms is the same one. That those terms are never
// refused is only tested.
pub fn restoring_gives_it_back(points: [Point], depth: Int) -> Bool fails Problem {
  claim if succeeds { result }

  original = signature_of(points, depth)
  restored = Signature<Fraction>.from_terms(original.channels(), depth, original.terms())
  proof {
    terms_fix_levels(restored.tensor.levels[1..], original.tensor.levels[1..])
    tensor.term_is_known(original.tensor, steps_of(points), 0, 0)
    series.opens(steps_of(points), [], 1)
    fraction.equals_by_value(restored.tensor.levels[0][0], original.tensor.levels[0][0])
  }

  restored == original
}

// A distance is never negative, and is zero only between equal signatures.
pub fn distance_tells_apart(a: Signature<Fraction>, b: Signature<Fraction>) -> Bool fails Problem {
  claim if a.channels() == b.channels() and a.depth() == b.depth() { succeeds and result }

  distance = a.squared_distance(b)
  zero = Fraction(0)
  proof {
    gaps_add_up(a.tensor, b.tensor, a.tensor.levels.size, 0)
    fraction.equals_by_value(distance, zero)
  }

  if a == b { distance == zero } else { zero.is_less(distance) }
}

// Whether the points make a path, and a list could hold its signature.
spec fn is_valid(points: [Point], depth: Int) -> Bool {
  are_points(points) and is_possible(points[0].size, depth)
}

fn signature_of(points: [Point], depth: Int) -> Signature<Fraction> fails Problem {
  claim succeeds == is_valid(points, depth)
  claim if succeeds {
    result.channels() == points[0].size and result.depth() == depth
  }

  claim if succeeds { result.tensor.is_signature_of(steps_of(points)) }

  path = Polyline<Fraction>.new(points)
  proof keeps_points(path, points)
  Signature.of(path, depth)
}

fn term_of(points: [Point], word: [Int], depth: Int) -> Fraction? fails Problem {
  claim succeeds == is_valid(points, depth)
  claim if succeeds {
    (result is not none) == (word.size <= depth and is_word(word, points[0].size))
  }

  claim if succeeds and result is some(x) { x.value() == series.term(steps_of(points), word) }

  whole = signature_of(points, depth)
  found = try whole.term(word)
  proof {
    at = words.position_of(word, whole.channels())
    words.is_at_its_position(word, whole.channels())
    tensor.term_is_known(whole.tensor, steps_of(points), word.size, at)
  }

  found
}
