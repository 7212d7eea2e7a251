// What's proved about the package's public calls, beyond the claims that each makes of itself. The
// sections are on signatures, windows, restoring, areas and leads, and the two scalars. Each
// function makes the calls that a user would, and claims what comes of them. Nothing imports this
// file.

part proofs/laws, proofs/leads

import ../signatures
import ./fraction { Fraction, sum_of_products }
import ./polyline { Lead, Polyline, are_points, lead_for, shoelace_factors }
import ./problem { Problem }
import ./rational { Rational }
import ./scalar { Scalar }
import ./series { Step, backward, step_from, steps_between }
import ./signature { Signature }
import ./sizes { is_possible }
import ./tensor { Tensor }
import ./words { is_word }

pub type Point = List<Fraction>

// Signatures, with fractions, for any points, channels and depth.

// In a straight segment, a word of k letters has the product of the movements along those letters,
// divided by k!. With the next two laws, that fixes every term of every path.
pub fn segment_has_its_formula(start: Point, end: Point, word: [Int], depth: Int) -> Bool
    fails Problem {
  spec step = step_from(values_of(start), values_of(end))

  claim if is_valid([start, end], depth) and word.size <= depth and is_word(word, start.size) {
    succeeds and result
  }

  found = term_of([start, end], word, depth) else return false
  var expected = Fraction(1)
  proof series.opens([step], word[..0], 1)
  for done, channel in word {
    invariant expected.value() == series.term([step], word[..done])

    proof series.segment_ends(step, word[..done + 1], 1)
    expected = end[channel].sub(start[channel]).div_int(done + 1).mul(expected)
  }

  proof fraction.equals_by_value(found, expected)
  found == expected
}

// Cut a path at any of its points. The product of the two parts' signatures is that of the whole.
pub fn joined_paths_multiply(points: [Point], cut: Int, depth: Int) -> Bool fails Problem {
  require 0 <= cut < points.size

  claim if is_valid(points, depth) { succeeds and result }

  whole = signature_of(points, depth)
  first = signature_of(points[..cut + 1], depth)
  second = signature_of(points[cut..], depth)
  joined = first.join(second)
  proof {
    tensor.product_joins(
      joined.tensor,
      first.tensor,
      second.tensor,
      steps_of(points[..cut + 1]),
      steps_of(points[cut..]),
    )
    are_equal(joined, whole, steps_of(points))
  }

  joined == whole
}

// What that product is, as `term` reads it: a word's term is the sum, over the ways to cut the word
// in two, of the first piece's term in the first part times the second's in the second.
pub fn joined_terms_add_up(points: [Point], cut: Int, word: [Int], depth: Int) -> Bool
    fails Problem {
  require 0 <= cut < points.size

  spec early = steps_of(points[..cut + 1])
  spec late = steps_of(points[cut..])

  claim if is_valid(points, depth) and word.size <= depth and is_word(word, points[0].size) {
    succeeds and result
  }

  found = term_of(points, word, depth) else return false
  var total = Fraction(0)
  for at in 0..word.size + 1 {
    invariant total.value() == series.cut_sum(early, late, word, 1, at)

    head = term_of(points[..cut + 1], word[..at], depth) else return false
    tail = term_of(points[cut..], word[at..], depth) else return false
    total = total.add(head.mul(tail))
  }

  proof {
    prove steps_of(points) == early + late
    series.chen(early, late, word, 1)
    fraction.equals_by_value(found, total)
  }

  found == total
}

// Moving a whole path changes nothing, so a joined path may start anywhere.
pub fn moving_changes_nothing(points: [Point], offset: Point, depth: Int) -> Bool fails Problem {
  claim if is_valid(points, depth) and offset.size == points[0].size { succeeds and result }

  before = signature_of(points, depth)
  if offset.size != before.channels() { return false }
  moved = points.map(point => List.filled_by(point.size, c => point[c].add(offset[c])))
  after = signature_of(moved, depth)
  proof {
    steps_stay(points, offset, moved)
    are_equal(after, before, steps_of(points))
  }

  after == before
}

// Add a point that's any share of the way along the segment that starts at points[at], or on its
// line beyond either end. The signature stays the same, and so it does for any number of them.
pub fn extra_point_changes_nothing(points: [Point], at: Int, share: Fraction, depth: Int) -> Bool
    fails Problem {
  require 0 <= at < points.size - 1

  claim if is_valid(points, depth) { succeeds and result }

  before = signature_of(points, depth)
  (start, end) = (points[at], points[at + 1])
  extra = List.filled_by(start.size, c => start[c].add(end[c].sub(start[c]).mul(share)))
  var finer = copy points
  finer.insert(at + 1, extra)
  after = signature_of(finer, depth)
  proof {
    extra_point_is_alike(points, at, finer[at + 1], share.value(), finer)
    tensor.is_also_of(after.tensor, steps_of(finer), steps_of(points))
    are_equal(after, before, steps_of(points))
  }

  after == before
}

// A path followed by its reverse gives the identity, whether the points or the signatures are
// joined.
pub fn retracing_gives_identity(points: [Point], depth: Int) -> Bool fails Problem {
  spec steps = steps_of(points)

  claim if is_valid(points, depth) { succeeds and result }

  there = signature_of(points, depth)
  back = signature_of(points.reversed(), depth)
  joined = there.join(back)
  retraced = signature_of(points + points.reversed(), depth)
  identity = Signature<Fraction>.identity(there.channels(), depth)
  proof {
    steps_reverse(points)
    series.retracing_cancels(steps)
    tensor.product_joins(joined.tensor, there.tensor, back.tensor, steps, backward(steps))
    tensor.is_also_of(joined.tensor, steps + backward(steps), [])
    are_equal(joined, identity, [])
    retraced_points_cancel(points)
    are_equal(retraced, identity, [])
  }

  joined == identity and retraced == identity
}

// `reversed` gives the signature of the points in the opposite order.
pub fn reversing_runs_backward(points: [Point], depth: Int) -> Bool fails Problem {
  claim if is_valid(points, depth) { succeeds and result }

  there = signature_of(points, depth)
  reversed = there.reversed()
  back = signature_of(points.reversed(), depth)
  proof {
    steps_reverse(points)
    tensor.antipode_reverses(reversed.tensor, there.tensor, steps_of(points))
    are_equal(reversed, back, backward(steps_of(points)))
  }

  reversed == back
}

// Cut a path at any of its points. Removing the first part leaves the signature of the second.
pub fn removing_leaves_the_rest(points: [Point], cut: Int, depth: Int) -> Bool fails Problem {
  require 0 <= cut < points.size

  claim if is_valid(points, depth) { succeeds and result }

  whole = signature_of(points, depth)
  first = signature_of(points[..cut + 1], depth)
  second = signature_of(points[cut..], depth)
  rest = whole.without_beginning(first)
  proof {
    (early, late) = (steps_of(points[..cut + 1]), steps_of(points[cut..]))
    undo = first.reversed().tensor
    tensor.antipode_reverses(undo, first.tensor, early)
    tensor.product_joins(rest.tensor, undo, whole.tensor, backward(early), early + late)
    series.retracing_cancels(early)
    series.alike_within([], backward(early) + early, [], late)
    tensor.is_also_of(rest.tensor, backward(early) + (early + late), late)
    are_equal(rest, second, late)
  }

  rest == second
}

// A distance is never negative, and is zero only between equal signatures.
pub fn distance_tells_apart(a: Signature<Fraction>, b: Signature<Fraction>) -> Bool fails Problem {
  claim if a.channels() == b.channels() and a.depth() == b.depth() { succeeds and result }

  distance = a.squared_distance(b)
  zero = Fraction(0)
  proof {
    gaps_add_up(a.tensor, b.tensor, a.tensor.levels.size, 0)
    fraction.equals_by_value(distance, zero)
  }

  if a == b { distance == zero } else { zero.is_less(distance) }
}

// Windows.

// Each window that fits in a path is given in its turn, and has the signature of its own points.
pub fn window_is_its_own_path(
  path: Polyline<Fraction>,
  width: Int,
  stride: Int,
  depth: Int,
  at: Size,
) -> Bool fails Problem {
  claim if width >= 1 and stride >= 1 and is_possible(path.channels, depth) {
    succeeds and result == (at * stride + width < path.point_count())
  }

  window = signatures.window_signatures(path, width, stride, depth).get(at) else return false
  (start, channels) = (at * stride, path.channels)
  samples = path.samples[start * channels..(start + width + 1) * channels]
  own = Signature.of(Polyline<Fraction>.from_samples(samples, channels), depth)
  found = window.value()
  proof are_equal(found, own, steps_between(series.points_in(samples, channels)))
  window.start == start and found == own
}

// Restoring.

// A path's signature that's restored from its own terms is the same one. That those terms are never
// refused is only tested.
pub fn restoring_gives_it_back(points: [Point], depth: Int) -> Bool fails Problem {
  claim if succeeds { result }

  original = signature_of(points, depth)
  restored = Signature<Fraction>.from_terms(original.channels(), depth, original.terms())
  proof {
    terms_fix_levels(restored.tensor.levels[1..], original.tensor.levels[1..])
    tensor.term_is_known(original.tensor, steps_of(points), 0, 0)
    series.opens(steps_of(points), [], 1)
    fraction.equals_by_value(restored.tensor.levels[0][0], original.tensor.levels[0][0])
  }

  restored == original
}

// A float signature's own terms are never refused, and each comes back to the last bit.
pub fn float_restored(original: Signature<F64>) -> Signature<F64> {
  proved require is_possible(original.channels(), original.depth())

  claim succeeds and result.channels() == original.channels() and result.depth() == original.depth()
  claim if succeeds and result.terms() returns terms { identical(terms, original.terms()) }

  Signature<F64>.from_terms(original.channels(), original.depth(), original.terms())
}

// Areas and leads.

// With fractions, the signed area is exactly the shoelace sum.
pub fn exact_area(path: Polyline<Fraction>, x: Int, y: Int) -> Fraction {
  require 0 <= x < path.channels, 0 <= y < path.channels

  claim succeeds and result.value() == true_area(path, x, y)
  claim succeeds and result == path.signed_area(x, y)

  area = path.signed_area(x, y)
  (across, up) = shoelace_factors(path, x, y)
  proof dot_is_shoelace(path, x, y, across, up, path.samples.size / path.channels)
  sum = fraction.dot(across, up)
  prove area == sum.div_int(2)
  area
}

// With fractions, the answer follows the path's true area.
pub fn exact_lead(path: Polyline<Fraction>, a: Int, b: Int, noise: Fraction) -> Lead<Fraction>? {
  spec area = true_area(path, a, b)

  claim succeeds == (0 <= a < path.channels and 0 <= b < path.channels and noise.value().top >= 0)

  // No lead is invented, and the leader is never the wrong one.
  claim if succeeds and result is some(lead) {
    area.top != 0 and (lead.leader, lead.follower) == if area.top > 0 { (a, b) } else { (b, a) }
  }

  // Its area is the true one.
  claim if succeeds and result is some(lead) { lead.area.value() == area.abs() }

  // No lead is missed.
  claim if succeeds { (result is not none) == noise.value().is_less(area.abs()) }

  lead = path.lead(a, b, noise)
  found = exact_area(path, a, b)
  proof exact_decision(found, a, b, noise, lead)
  lead
}

// With floats, the answer follows `signed_area`, whose rounding is only tested.
pub fn float_lead(path: Polyline<F64>, a: Int, b: Int, noise: F64) -> Lead<F64>? {
  claim succeeds == (noise.is_finite() and noise >= 0.0 and path.signed_area(a, b) returns _)
  claim if succeeds { follows_area(result, path.signed_area(a, b), a, b, noise) }

  lead = path.lead(a, b, noise)
  area = path.signed_area(a, b)
  proof float_decision(area, a, b, noise)
  lead
}

// Whether the answer is the right one for this area. A lead needs an area that's above the noise.
spec fn follows_area(answer: Lead<F64>?, area: F64, a: Int, b: Int, noise: F64) -> Bool {
  lead = answer else return -noise <= area <= noise
  (area > noise >= 0.0 and lead.leader == a and lead.follower == b and lead.area == area)
    or (-area > noise >= 0.0 and lead.leader == b and lead.follower == a and lead.area == -area)
}

spec fn true_area(path: Polyline<Fraction>, x: Int, y: Int) -> Rational {
  require 0 <= x < path.channels, 0 <= y < path.channels

  shoelace(path, x, y, path.samples.size / path.channels).over(2)
}

// The sum of x[i] * y[i + 1] - x[i] * y[i - 1] over the first n points, taken as a ring. Over all
// of them, that's twice the signed area.
spec fn shoelace(path: Polyline<Fraction>, x: Int, y: Int, n: Int) -> Rational {
  require 0 <= x < path.channels, 0 <= y < path.channels, n <= path.samples.size / path.channels

  if n <= 0 { return rational.whole(0) }
  last = path.samples.size / path.channels - 1
  i = n - 1
  next = if i == last { 0 } else { i + 1 }
  previous = if i == 0 { last } else { i - 1 }
  across = path.samples[i * path.channels + x].value()
  shoelace(path, x, y, i)
    .plus(across.times(path.samples[next * path.channels + y].value()))
    .minus(across.times(path.samples[previous * path.channels + y].value()))
}

// The two scalars.

// The claims about input say `is_real`, as the code does. For a float, that's just being finite.
pub proof fn real_means_finite(x: F64) { claim x.is_real() == x.is_finite() }

// The claim of `LogSignature.exp` says `limits_exp_depth`, as the code does. That picks out floats.
pub proof fn only_floats_are_limited() {
  claim F64.limits_exp_depth and not Fraction.limits_exp_depth
}

// The rest is what the laws of signatures share.

// Whether the points make a path, and a list could hold its signature.
spec fn is_valid(points: [Point], depth: Int) -> Bool {
  are_points(points) and is_possible(points[0].size, depth)
}

fn signature_of(points: [Point], depth: Int) -> Signature<Fraction> fails Problem {
  claim succeeds == is_valid(points, depth)
  claim if succeeds {
    result.channels() == points[0].size and result.depth() == depth
  }

  claim if succeeds { result.tensor.is_signature_of(steps_of(points)) }

  path = Polyline<Fraction>.new(points)
  proof keeps_points(path, points)
  Signature.of(path, depth)
}

fn term_of(points: [Point], word: [Int], depth: Int) -> Fraction? fails Problem {
  claim succeeds == is_valid(points, depth)
  claim if succeeds {
    (result is not none) == (word.size <= depth and is_word(word, points[0].size))
  }

  claim if succeeds and result is some(x) { x.value() == series.term(steps_of(points), word) }

  whole = signature_of(points, depth)
  found = try whole.term(word)
  proof {
    at = words.position_of(word, whole.channels())
    words.is_at_its_position(word, whole.channels())
    tensor.term_is_known(whole.tensor, steps_of(points), word.size, at)
  }

  found
}
