// Tests of `Signature.from_terms`.

import sim
import tasks
import ./fixtures {
  Channels, Depth, Numerator, OwnScalar, Steps, bits, exact_signature, float_signature,
  jagged_points, numbers, origin, own, to_floats, walk, whole_signature,
}
import ./fraction { Fraction }
import ./model
import ./polyline { Polyline }
import ./problem { Problem }
import ./scalar { Scalar }
import ./signature { LogSignature, Signature }

fn restored<T: Scalar>(signature: Signature<T>) -> Signature<T> {
  Signature<T>.from_terms(signature.channels(), signature.depth(), signature.terms())
}

fn expect_a_restored_signature_to_be_ordinary<T: Scalar>() {
  corner = Signature<T>.from_terms(2, 2, numbers<T>("2, 3, 2, 6, 0, 9/2"))
  expect corner == whole_signature<T>([[0, 0], [2, 0], [2, 3]], 2)
  expect corner.term([0, 1]) == T.whole(6) and corner.term([]) == T.whole(1)
  expect corner.log().terms == numbers<T>("2, 3, 3")
  expect corner.reversed().terms() == numbers<T>("-2, -3, 2, 0, 6, 9/2")

  up = Signature<T>.from_terms(2, 2, numbers<T>("0, 2, 0, 0, 0, 2"))
  expect corner.join(up).terms() == numbers<T>("2, 5, 2, 10, 0, 25/2")

  right = Signature<T>.from_terms(2, 2, numbers<T>("2, 0, 2, 0, 0, 0"))
  expect corner.without_beginning(right).terms() == numbers<T>("0, 3, 0, 0, 0, 9/2")
  expect corner.squared_distance(right) == T.whole(261).over(4)
}

test "a restored signature is an ordinary one" {
  expect_a_restored_signature_to_be_ordinary<F64>()
  expect_a_restored_signature_to_be_ordinary<Fraction>()
  expect_a_restored_signature_to_be_ordinary<OwnScalar>()
}

fn expect_other_shapes_to_be_restored<T: Scalar>() {
  expect Signature<T>.from_terms(2, 2, List.filled(6, T.whole(0))) == Signature<T>.identity(2, 2)
  expect Signature<T>.from_terms(1, 3, numbers<T>("3, 9/2, 9/2"))
    == whole_signature<T>([[0], [3]], 3)
  expect Signature<T>.from_terms(3, 1, numbers<T>("1, -2, 5"))
    == whole_signature<T>([[0, 0, 0], [1, -2, 5]], 1)
}

test "the identity, one channel and one level are restored" {
  expect_other_shapes_to_be_restored<F64>()
  expect_other_shapes_to_be_restored<Fraction>()
  expect_other_shapes_to_be_restored<OwnScalar>()
}

fn expect_bad_sizes_to_be_refused<T: Scalar>() {
  zeros = List.filled(each(0, 5, 7), T.whole(0))
  expect Signature<T>.from_terms(2, 2, zeros) fails :expected_signature_terms(6)
  expect Signature<T>.from_terms(2, 47, zeros) fails :expected_signature_terms(281_474_976_710_654)

  terms = numbers<T>("2, 3, 2, 6, 0, 9/2")
  expect Signature<T>.from_terms(each(0, -1), each(2, 0), terms) fails :no_channels
  expect Signature<T>.from_terms(2, each(0, -1), terms) fails :no_depth
  expect Signature<T>.from_terms(2, each(64, Int.max_value()), terms) fails :too_many_terms
}

test "restoring refuses bad sizes, and then the wrong number of terms" {
  expect_bad_sizes_to_be_refused<F64>()
  expect_bad_sizes_to_be_refused<Fraction>()
}

expect "{Problem.expected_signature_terms(6)}" == "that signature needs 6 terms"
expect "{Problem.expected_signature_terms(1)}" == "that signature needs 1 term"

test "restoring refuses the first infinity or NaN, once the count is right" {
  (nan, infinity) = (F64.nan(), F64.infinity())
  terms = [2.0, 3.0, 2.0, nan, 0.0, infinity]
  expect Signature<F64>.from_terms(2, 2, terms) fails :not_finite(3)
  expect Signature<OwnScalar>.from_terms(2, 2, terms.map(own)) fails :not_finite(3)
  expect Signature<F64>.from_terms(2, 1, [-infinity, 0.0]) fails :not_finite(0)
  expect Signature<F64>.from_terms(2, 1, [0.0, infinity]) fails :not_finite(1)
  expect Signature<F64>.from_terms(2, 2, [2.0, 3.0, nan]) fails :expected_signature_terms(6)
}

test "a deep float signature is restored to the last bit, in under a second" {
  signature = float_signature([[0.1, 0.7], [0.4, -0.2], [1.3, 0.9], [0.6, 0.3]], 16)
  expect signature.terms().size == 131_070

  again = tasks.isolated(limits: tasks.Limits { cpu: :total(1s) }, () => restored(signature))
  expect again == signature and bits(again.terms()) == bits(signature.terms())
}

test "restoring alters no float, even a negative zero or the smallest or largest" {
  terms = [-0.0, F64.from_bits(1), F64.max_value(), -F64.max_value(), 0.1, 0.0]
  expect bits(Signature<F64>.from_terms(2, 2, terms).terms()) == bits(terms)
}

test "fractions are restored exactly" {
  points: model.Points = [origin(2), [Fraction(1, 3), Fraction(2)], [Fraction(-1), Fraction(1, 7)]]
  terms = numbers<Fraction>("-1, 1/7, 1/2, 20/21, -23/21, 1/98")
  expect Signature<Fraction>.from_terms(2, 2, terms) == exact_signature(points, 2)

  deep = exact_signature(points, 6)
  expect deep.terms().size == 126 and restored(deep) == deep
}

fn expect_each_call_to_be_restored<T: Scalar>(points: [List<T>], depth: Int) {
  whole = Signature.of(Polyline<T>.new(points), depth)
  half = Signature.of(Polyline<T>.new(points[..=points.size / 2]), depth)
  made = [
    whole,
    whole.reversed(),
    whole.join(half),
    whole.without_beginning(half),
    whole.log().exp(),
  ]
  for signature in made { expect restored(signature) == signature }
}

test "a signature is restored from its own terms, whichever call made it" (
  steps: Steps,
  channels: Channels,
  depth: Depth,
) {
  points = walk(origin(channels), steps)
  expect_each_call_to_be_restored(points, depth)
  expect_each_call_to_be_restored(points.map(to_floats), depth)
  expect_each_call_to_be_restored(points.map(point => to_floats(point).map(own)), depth)
}

test "fractions that no path has are refused" {
  // A path that moves by 1 has 1/2 at [0, 0].
  // In the second list, the terms at [0, 1] and [1, 0] have the wrong sum.
  terms = numbers<Fraction>(each("1, 0, 0, 0, 0, 0", "2, 3, 2, 6, 1/2, 9/2"))
  expect Signature<Fraction>.from_terms(2, 2, terms) fails :not_a_signature
  expect Signature<Fraction>.from_terms(1, 3, numbers<Fraction>("3, 9/2, 4")) fails :not_a_signature
  expect Signature<Fraction>.from_terms(2, 2, terms[..5]) fails :expected_signature_terms(6)
}

expect "{Problem.not_a_signature}" == "no path has a signature with those terms"

test "a scalar that may round is taken at its word" {
  expect Signature<F64>.from_terms(1, 2, [1.0, 0.0]).terms() == [1.0, 0.0]

  terms = numbers<OwnScalar>("1, 0")
  expect Signature<OwnScalar>.from_terms(1, 2, terms).terms() == terms
}

// Adding to one word's term and taking from its mirror's leaves a signature in some cases, such as
// [0, 1] at depth 2. In others, such as [0, 0, 0, 1] at depth 4, `reversed` would still invert it.
test "changed fractions are restored only if they're still a signature, and then obey the laws" (
  steps: Steps,
  channels: Channels,
  depth: Depth,
  amount: Numerator,
  is_mirrored: Bool,
) {
  words = model.all_words(channels, depth)
  at = Sim.below(words.size)
  mirror = words.find(words[at].reversed()) else panic("a word's mirror is a word")

  var terms = exact_signature(walk(origin(channels), steps), depth).terms()
  terms[at] = terms[at].add(Fraction(amount))
  if is_mirrored { terms[mirror] = terms[mirror].sub(Fraction(amount)) }

  if not model.is_signature(channels, depth, terms) {
    expect Signature<Fraction>.from_terms(channels, depth, terms) fails :not_a_signature
    return
  }

  signature = Signature<Fraction>.from_terms(channels, depth, terms)
  expect signature.terms() == terms and signature.log().exp() == signature
  expect signature.join(signature.reversed()) == Signature<Fraction>.identity(channels, depth)
}

test "deep and wide fractions are restored, but not with any one term changed" {
  (channels, depth) = each((1, 25), (2, 7), (3, 4), (9, 2))
  points = jagged_points(5, channels)
  signature = exact_signature(points, depth)
  expect restored(signature) == signature

  for at, term in signature.terms() {
    var terms = signature.terms()
    terms[at] = term.add(Fraction(1, 1 << 60))
    expect Signature<Fraction>.from_terms(channels, depth, terms) fails :not_a_signature
  }
}

test "the signature of any exact logarithm is restored" (numerators: [Numerator; 14]) {
  signature = LogSignature<Fraction>.new(2, 5, numerators.map(n => Fraction(n, 2))).exp()
  expect restored(signature) == signature
}
