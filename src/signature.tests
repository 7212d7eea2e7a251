import sim
import tasks
import ./fixtures {
  Channels, Depth, Numerator, OwnScalar, Steps, are_near, bits, exact_signature, float_signature,
  jagged_points, numbers, origin, own, to_floats, walk, whole_points,
}
import ./fraction { Fraction }
import ./model

test "right and then up has the terms that are worked out by hand" {
  corner = exact_signature(whole_points([[0, 0], [2, 0], [2, 3]]), 3)
  expect "{corner.terms()}" == "[2, 3, 2, 6, 0, 9/2, 4/3, 6, 0, 9, 0, 0, 0, 9/2]"
  expect corner.channels() == 2 and corner.depth() == 3
  expect corner.term([]) == Fraction(1)
  expect corner.term([0, 0, 0, 0]) is none and corner.term([0, each(2, -1)]) is none
}

test "each term is its iterated integral" (steps: Steps, channels: Channels, depth: Depth) {
  points = walk(List.filled_by(channels, i => Fraction(i - 1, 3)), steps)
  signature = exact_signature(points, depth)
  words = model.all_words(channels, depth)
  expect signature.terms() == words.map(word => model.iterated_integral(points, word))
  expect signature.terms() == words.filter_map(word => signature.term(word))
}

test "deep and wide signatures match the model too" {
  (channels, depth) = each((1, 25), (2, 8), (9, 3), (33, 2))
  points = jagged_points(4, channels)
  expected = model.all_words(channels, depth).map(word => model.iterated_integral(points, word))
  expect exact_signature(points, depth).terms() == expected
  expect are_near(float_signature(points.map(to_floats), depth).terms(), expected)
}

test "floats come close to the exact terms" (steps: Steps, channels: Channels, depth: Depth) {
  points = walk(origin(channels), steps)
  floats = float_signature(points.map(to_floats), depth)
  expect are_near(floats.terms(), exact_signature(points, depth).terms())
}

// From 0 to 6 sixths stays on the segment. The rest go past one of its ends and come back.
type Sixths = Int where -3 <= it <= 9

test "extra points along a segment change nothing" (
  steps: Steps,
  channels: Channels,
  depth: Depth,
  stops: [Sixths; 2],
) {
  points = walk(origin(channels), steps)
  var finer: model.Points = [points[0], points[0]]
  for at in 1..points.size {
    for stop in stops {
      finer.push(List.filled_by(channels, c => {
        points[at - 1][c].mul(Fraction(6 - stop, 6)).add(points[at][c].mul(Fraction(stop, 6)))
      }))
    }

    finer.push(points[at])
  }

  expect exact_signature(finer, depth) == exact_signature(points, depth)
}

test "a single point has the identity as its signature" {
  expect float_signature([[4.0, 5.0]], 3) == Signature<F64>.identity(2, 3)
  expect Signature<F64>.identity(2, 2).terms() == List.filled(6, 0.0)
}

test "an impossible size is refused before anything is allocated" {
  expect Signature<F64>.identity(each(0, -1), 2) fails :no_channels
  expect Signature<F64>.identity(2, each(0, -1)) fails :no_depth
  expect Signature<F64>.identity(each(2, Int.max_value()), 48) fails :too_many_terms
  expect Signature<F64>.identity(each(1, 2), Int.max_value()) fails :too_many_terms
}

test "the count of terms is known in advance" (channels: Channels, depth: Depth) {
  expect tensor.term_count(channels, depth) == model.all_words(channels, depth).size
}

test "floats that overflow are refused" {
  expect float_signature([[0.0], [1e200]], 1).terms() == [1e200]
  expect float_signature([[0.0], [1e200]], 2) fails :overflow
  expect float_signature([[-1e308], [1e308], [0.0]], 1) fails :overflow
}

test "joined paths have the product of their signatures" (
  first: Steps,
  second: Steps,
  channels: Channels,
  depth: Depth,
) {
  beginning = exact_signature(walk(origin(channels), first), depth)
  rest = exact_signature(walk(origin(channels), second), depth)
  whole = exact_signature(walk(origin(channels), first + second), depth)
  expect beginning.join(rest) == whole
  expect whole.without_beginning(beginning) == rest
}

test "a path and its reverse give the identity" (steps: Steps, channels: Channels, depth: Depth) {
  points = walk(origin(channels), steps)
  there = exact_signature(points, depth)
  back = exact_signature(points.reversed(), depth)
  identity = Signature<Fraction>.identity(channels, depth)
  expect there.reversed() == back
  expect there.join(back) == identity and back.join(there) == identity
  expect exact_signature(points + points.reversed(), depth) == identity
  expect there.join(identity) == there and identity.join(there) == there
}

test "floats join and reverse like fractions" (first: Steps, second: Steps, depth: Depth) {
  beginning = float_signature(walk(origin(3), first).map(to_floats), depth)
  rest = float_signature(walk(origin(3), second).map(to_floats), depth)
  backward = exact_signature(walk(origin(3), first + second).reversed(), depth)
  expect are_near(beginning.join(rest).reversed().terms(), backward.terms())
  expect beginning.reversed().reversed() == beginning
}

test "the order of a join matters" {
  right = float_signature([[0.0, 0.0], [1.0, 0.0]], 2)
  up = float_signature([[0.0, 0.0], [0.0, 1.0]], 2)
  expect right.join(up).term([0, 1]) == 1.0 and up.join(right).term([0, 1]) == 0.0
}

test "the distance tells apart paths that have the same ends" {
  right_first = float_signature([[0.0, 0.0], [2.0, 0.0], [2.0, 3.0]], 2)
  up_first = float_signature([[0.0, 0.0], [0.0, 3.0], [2.0, 3.0]], 2)
  expect right_first.squared_distance(up_first) == 72.0
  expect right_first.squared_distance(right_first) == 0.0
}

test "the distance counts every level" {
  // The terms are 2, 2, 4/3 and 2/3, against -1, 1/2, -1/6 and 1/24.
  forward = exact_signature(whole_points([[0], [2]]), 4)
  back = exact_signature(whole_points([[0], [-1]]), 4)
  expect forward.squared_distance(back) == Fraction(9 * 64 + 9 * 16 + 9 * 16 + 25, 64)
}

test "the distance matches the model" (
  first: Steps,
  second: Steps,
  channels: Channels,
  depth: Depth,
) {
  (a, b) = (walk(origin(channels), first), walk(origin(channels), second))
  expected = model.squared_distance(a, b, depth)
  expect exact_signature(a, depth).squared_distance(exact_signature(b, depth)) == expected

  floats = float_signature(a.map(to_floats), depth)
  distance = floats.squared_distance(float_signature(b.map(to_floats), depth))
  expect are_near([distance], [expected])
}

test "the laws and the distance hold for deep and wide signatures" {
  (channels, depth) = each((1, 25), (2, 7), (4, 5), (9, 3), (33, 2))
  points = jagged_points(5, channels)
  whole = exact_signature(points, depth)
  beginning = exact_signature(points[..3].list(), depth)
  rest = exact_signature(points[2..].list(), depth)
  expect beginning.join(rest) == whole and whole.without_beginning(beginning) == rest
  expect whole.reversed() == exact_signature(points.reversed(), depth)
  expect whole.join(whole.reversed()) == Signature<Fraction>.identity(channels, depth)
  expect whole.squared_distance(rest) == model.squared_distance(points, points[2..].list(), depth)

  var finer = copy points
  finer.insert(1, points[1].map(x => x.div_int(3)))  // The first point is the origin.
  expect exact_signature(finer, depth) == whole

  floats = float_signature(points[..3].map(to_floats), depth)
    .join(float_signature(points[2..].map(to_floats), depth))
  expect are_near(floats.reversed().terms(), whole.reversed().terms())
}

test "signatures of different shapes are refused" {
  // Two channels at depth 2 have six terms, as do the first two of these.
  (channels, depth) = each((6, 1), (1, 6), (2, 3), (3, 2))
  other = Signature<F64>.identity(channels, depth)
  expect Signature<F64>.identity(2, 2).join(other) fails :different_shapes
  expect Signature<F64>.identity(2, 2).without_beginning(other) fails :different_shapes
  expect Signature<F64>.identity(2, 2).squared_distance(other) fails :different_shapes
}

test "a join or a distance that overflows is refused" {
  far = float_signature([[0.0], [1e308]], 1)
  expect far.join(far) fails :overflow
  expect far.without_beginning(far.reversed()) fails :overflow
  expect far.squared_distance(far.reversed()) fails :overflow
}

test "the logarithm of right and then up is the Baker-Campbell-Hausdorff series" {
  log = exact_signature(whole_points([[0, 0], [1, 0], [1, 1]]), 4).log()
  expect log.words()[2..]
    == [[0, 1], [0, 0, 1], [0, 1, 1], [0, 0, 0, 1], [0, 0, 1, 1], [0, 1, 1, 1]]
  expect "{log.terms}" == "[1, 1, 1/2, 1/12, 1/12, 0, 1/24, 0]"
}

test "a segment's logarithm is just its movement" {
  log = exact_signature(whole_points([[1, 1], [4, -6]]), 7).log()
  expect log.terms == [Fraction(3), Fraction(-7)].list() + List.filled(39, Fraction(0))
}

test "the logarithm matches its series" (steps: Steps, channels: Channels, depth: Depth) {
  points = walk(origin(channels), steps)
  log = exact_signature(points, depth).log()
  expect log.terms == log.words().map(word => model.log_term(points, word))
  expect are_near(float_signature(points.map(to_floats), depth).log().terms, log.terms)
}

test "a deep or wide logarithm matches its series too" {
  (channels, depth) = each((2, 7), (3, 5), (7, 3))
  points = jagged_points(4, channels)
  log = exact_signature(points, depth).log()
  expect log.terms == log.words().map(word => model.log_term(points, word))
  expect are_near(float_signature(points.map(to_floats), depth).log().terms, log.terms)
}

test "the logarithm loses nothing" (steps: Steps, channels: Channels, depth: Depth) {
  signature = exact_signature(walk(origin(channels), steps), depth)
  expect LogSignature<Fraction>.new(channels, depth, signature.log().terms).exp() == signature
}

test "a deep logarithm loses nothing" {
  (channels, depth) = each((1, 12), (2, 9), (3, 6), (5, 4))
  points = jagged_points(5, channels)
  signature = exact_signature(points, depth)
  expect signature.log().exp() == signature

  floats = float_signature(points.map(to_floats), depth)
  expect are_near(floats.log().exp().terms(), signature.terms())
}

const corner_points: List<List<F64>> = [[0.0, 0.0], [2.0, 0.0], [2.0, 3.0]]

test "a deep float logarithm is given, but its exp is refused" {
  (depth, count) = each((14, 2538), (11, 412))
  log = float_signature(corner_points, depth).log()
  expect log.terms.size == count and log.terms[..3] == [2.0, 3.0, 3.0]
  expect log.exp() fails :too_deep_for_floats
}

test "a deep float exp is refused whatever its terms" {
  log = each(
    LogSignature<F64>.new(2, 11, List.filled(412, 0.0)),
    LogSignature<F64>.new(2, 11, List.filled(412, 1e200)),
    float_signature([[0.0, 0.0, 0.0], [1.0, 2.0, 3.0]], 11).log(),
  )

  expect log.words().size == log.terms.size
  expect log.exp() fails :too_deep_for_floats
}

test "a deep float exp is refused before it does the work" {
  log = LogSignature<F64>.new(2, 20, List.filled(lyndon.count(2, 20), 1.0))
  tasks.isolated(limits: tasks.Limits { memory: 64 << 10, cpu: :total(1ms) }, () => {
    expect log.exp() fails :too_deep_for_floats
  })
}

expect "{Problem.too_deep_for_floats}"
  == "floats can't rebuild a signature from its logarithm beyond depth 10: use fractions, from the points onward"

test "floats are rebuilt at depth 10" {
  signature = float_signature(corner_points, 10)
  (expected, rebuilt) = (signature.terms(), signature.log().exp().terms())
  expect rebuilt.size == expected.size
  for at, term in expected { expect rebuilt[at].is_near(term, 1e-6) }
}

test "a round trip at depth 10 is as close as the README says" {
  (size, error, share) = each((1.0, 2e-10, 2e-10), (10.0, 2.0, 7e-4), (100.0, 2e10, 8e-4))

  // A segment near the diagonal is among the worst shapes.
  end = each([0.9887, 0.9815], [0.9622, 0.9835], [0.8543, 0.853]).map(x => x * size)
  signature = float_signature([[0.0, 0.0], end], 10)
  (expected, rebuilt) = (signature.terms(), signature.log().exp().terms())
  largest = expected.max() else panic("a signature has terms")
  for at, term in expected {
    expect rebuilt[at].is_near(term, min(error, share * largest))
  }
}

test "fractions have no limit on the depth" {
  signature = exact_signature(whole_points([[0, 0], [2, 0], [2, 3]]), 12)
  expect signature.log().exp() == signature
}

test "one channel has no limit on the depth" {
  terms = LogSignature<F64>.new(1, 20, [-3.0]).exp().terms()
  expect terms.size == 20 and terms[..4] == [-3.0, 4.5, -4.5, 3.375]
}

type GreatDepth = Int where 8 <= it <= 14

// On a path of some length, no term of k letters can be above length^k / k!. A term that comes back
// has to be within a thousandth of that.
test "a float round trip is refused, or comes close" (steps: Steps, depth: GreatDepth) {
  points = walk(origin(2), steps).map(to_floats)
  signature = float_signature(points, depth)
  rebuilt = signature.log().exp() catch :too_deep_for_floats { return }

  var length = 0.0, tolerance = 1e-3
  for at in 1..points.size {
    length += max(
      (points[at][0] - points[at - 1][0]).abs(),
      (points[at][1] - points[at - 1][1]).abs(),
    )
  }

  for k in 1..=depth {
    tolerance *= length / F64(k)
    for at, term in signature.tensor.levels[k] {
      expect rebuilt.tensor.levels[k][at].is_near(term, tolerance)
    }
  }
}

test "any terms are the logarithm of a signature" (numerators: [Numerator; 14]) {
  log = LogSignature<Fraction>.new(2, 5, numerators.map(n => Fraction(n, 2)))
  signature = log.exp()
  expect signature.log() == log
  expect signature.join(signature.reversed()) == Signature<Fraction>.identity(2, 5)
  expect signature.reversed().log().terms == log.terms.map(x => x.neg())
}

test "bad terms for a logarithm are refused" {
  expect LogSignature<F64>.new(2, 2, [1.0, 2.0]) fails :expected_terms(3)
  expect LogSignature<F64>.new(2, 2, List.filled(each(4, 6), 1.0)) fails :expected_terms(3)
  expect LogSignature<F64>.new(2, 40, []) fails :expected_terms(56_466_147_791)
  expect LogSignature<F64>.new(2, 2, [1.0, F64.nan(), 3.0]) fails :not_finite(1)
  expect LogSignature<F64>.new(0, 2, []) fails :no_channels
  expect LogSignature<F64>.new(2, 64, []) fails :too_many_terms
  expect LogSignature<F64>.new(1, 2, [1e200]).exp() fails :overflow
}

test "a logarithm that overflows is refused" {
  // The top terms are 1e309 / 6, which fits, but the logarithm's series needs 1e309 / 4.
  far = float_signature([[0.0, 0.0], [1e103, 1e103]], 3)
  expect far.log() fails :overflow
}

test "rebuilding a signature of one megabyte doesn't take dozens" {
  log = Signature<OwnScalar>.identity(2, 16).log()
  expect tasks.isolated(limits: tasks.Limits { memory: 16 << 20 }, () => log.exp().depth()) == 16
}

// A caller can only check `term_count`, so no call may need much more room than the terms do.
// Returns how far the calls take a signature from where it began.
fn drift_in_little_memory<T: Scalar>(
  channels: Int,
  depth: Int,
  rebuild: fn(LogSignature<T>, Signature<T>) -> Signature<T> fails Problem,
) -> T {
  limits = tasks.Limits { memory: 128 * tensor.term_count(channels, depth) }
  samples = List.filled_by(3 * channels, i => T.whole(i * i % 7).over(8))
  tasks.isolated(limits: limits, () => {
    signature = Signature.of(Polyline<T>.from_samples(samples, channels), depth)
    log = signature.log()
    expect log.words().size == log.terms.size
    signature.join(rebuild(log, signature)).without_beginning(signature).squared_distance(signature)
  })
}

test "each call's memory is in proportion to the terms" {
  (channels, depth) = each((2, 10), (3, 10), (4, 8), (10, 5), (300, 2))
  expect drift_in_little_memory<F64>(channels, depth, (log, _) => log.exp()) < 1e-6
}

test "each call's memory is in proportion to the terms at a great depth too" {
  expect drift_in_little_memory<OwnScalar>(2, 15, (log, _) => log.exp()).value < 1e-6

  // Floats get every call but `exp`.
  expect drift_in_little_memory<F64>(2, 15, (_, signature) => signature) < 1e-6
}

test "one channel has one word in its logarithm, however deep that is" {
  log = LogSignature<F64>.new(1, 1 << 40, [3.0])
  expect tasks.isolated(limits: tasks.Limits { memory: 1 << 20 }, () => log.words()) == [[0]]
}

test "one channel's logarithm is no harder than its signature" {
  signature = float_signature([[0.0], [3.0]], 2000)
  expect tasks.isolated(limits: tasks.Limits { cpu: :total(2s) }, () => signature.log().terms)
    == [3.0]
}

// A test counts steps for CPU time, so this limit is the same on any machine.
test "with one channel, no call takes more than depth squared" {
  (depth, limits) = (1500, tasks.Limits { cpu: :total(500ms) })
  signature = tasks.isolated(limits: limits, () => float_signature([[0.0], [5.0], [3.0]], depth))
  log = LogSignature<F64>.new(1, depth, [3.0])
  distance = tasks.isolated(
    limits: limits,
    () => signature.squared_distance(
      each(
        log.exp(),
        signature.log().exp(),
        signature.reversed().reversed(),
        signature.join(signature).without_beginning(signature),
      )
    ),
  )

  expect distance < 1e-12
}

fn restored<T: Scalar>(signature: Signature<T>) -> Signature<T> {
  Signature<T>.from_terms(signature.channels(), signature.depth(), signature.terms())
}

fn whole_signature<T: Scalar>(points: [List<Int>], depth: Int) -> Signature<T> {
  Signature.of(Polyline<T>.new(points.map(point => point.map(n => T.whole(n)))), depth)
}

fn expect_a_restored_signature_to_be_ordinary<T: Scalar>() {
  corner = Signature<T>.from_terms(2, 2, numbers<T>("2, 3, 2, 6, 0, 9/2"))
  expect corner == whole_signature<T>([[0, 0], [2, 0], [2, 3]], 2)
  expect corner.term([0, 1]) == T.whole(6) and corner.term([]) == T.whole(1)
  expect corner.log().terms == numbers<T>("2, 3, 3")
  expect corner.reversed().terms() == numbers<T>("-2, -3, 2, 0, 6, 9/2")

  up = Signature<T>.from_terms(2, 2, numbers<T>("0, 2, 0, 0, 0, 2"))
  expect corner.join(up).terms() == numbers<T>("2, 5, 2, 10, 0, 25/2")

  right = Signature<T>.from_terms(2, 2, numbers<T>("2, 0, 2, 0, 0, 0"))
  expect corner.without_beginning(right).terms() == numbers<T>("0, 3, 0, 0, 0, 9/2")
  expect corner.squared_distance(right) == T.whole(261).over(4)
}

test "a restored signature is an ordinary one" {
  expect_a_restored_signature_to_be_ordinary<F64>()
  expect_a_restored_signature_to_be_ordinary<Fraction>()
  expect_a_restored_signature_to_be_ordinary<OwnScalar>()
}

fn expect_other_shapes_to_be_restored<T: Scalar>() {
  expect Signature<T>.from_terms(2, 2, List.filled(6, T.whole(0))) == Signature<T>.identity(2, 2)
  expect Signature<T>.from_terms(1, 3, numbers<T>("3, 9/2, 9/2"))
    == whole_signature<T>([[0], [3]], 3)
  expect Signature<T>.from_terms(3, 1, numbers<T>("1, -2, 5"))
    == whole_signature<T>([[0, 0, 0], [1, -2, 5]], 1)
}

test "the identity, one channel and one level are restored" {
  expect_other_shapes_to_be_restored<F64>()
  expect_other_shapes_to_be_restored<Fraction>()
  expect_other_shapes_to_be_restored<OwnScalar>()
}

fn expect_bad_sizes_to_be_refused<T: Scalar>() {
  zeros = List.filled(each(0, 5, 7), T.whole(0))
  expect Signature<T>.from_terms(2, 2, zeros) fails :expected_signature_terms(6)
  expect Signature<T>.from_terms(2, 47, zeros) fails :expected_signature_terms(281_474_976_710_654)

  terms = numbers<T>("2, 3, 2, 6, 0, 9/2")
  expect Signature<T>.from_terms(each(0, -1), each(2, 0), terms) fails :no_channels
  expect Signature<T>.from_terms(2, each(0, -1), terms) fails :no_depth
  expect Signature<T>.from_terms(2, each(64, Int.max_value()), terms) fails :too_many_terms
}

test "restoring refuses bad sizes, and then the wrong number of terms" {
  expect_bad_sizes_to_be_refused<F64>()
  expect_bad_sizes_to_be_refused<Fraction>()
}

expect "{Problem.expected_signature_terms(6)}" == "that signature needs 6 terms"
expect "{Problem.expected_signature_terms(1)}" == "that signature needs 1 term"

test "restoring refuses the first infinity or NaN, once the count is right" {
  (nan, infinity) = (F64.nan(), F64.infinity())
  terms = [2.0, 3.0, 2.0, nan, 0.0, infinity]
  expect Signature<F64>.from_terms(2, 2, terms) fails :not_finite(3)
  expect Signature<OwnScalar>.from_terms(2, 2, terms.map(own)) fails :not_finite(3)
  expect Signature<F64>.from_terms(2, 1, [-infinity, 0.0]) fails :not_finite(0)
  expect Signature<F64>.from_terms(2, 1, [0.0, infinity]) fails :not_finite(1)
  expect Signature<F64>.from_terms(2, 2, [2.0, 3.0, nan]) fails :expected_signature_terms(6)
}

test "a deep float signature is restored to the last bit, in under a second" {
  signature = float_signature([[0.1, 0.7], [0.4, -0.2], [1.3, 0.9], [0.6, 0.3]], 16)
  expect signature.terms().size == 131_070

  again = tasks.isolated(limits: tasks.Limits { cpu: :total(1s) }, () => restored(signature))
  expect again == signature and bits(again.terms()) == bits(signature.terms())
}

test "restoring alters no float, even a negative zero or the smallest or largest" {
  terms = [-0.0, F64.from_bits(1), F64.max_value(), -F64.max_value(), 0.1, 0.0]
  expect bits(Signature<F64>.from_terms(2, 2, terms).terms()) == bits(terms)
}

test "fractions are restored exactly" {
  points: model.Points = [origin(2), [Fraction(1, 3), Fraction(2)], [Fraction(-1), Fraction(1, 7)]]
  terms = numbers<Fraction>("-1, 1/7, 1/2, 20/21, -23/21, 1/98")
  expect Signature<Fraction>.from_terms(2, 2, terms) == exact_signature(points, 2)

  deep = exact_signature(points, 6)
  expect deep.terms().size == 126 and restored(deep) == deep
}

fn expect_each_call_to_be_restored<T: Scalar>(points: [List<T>], depth: Int) {
  whole = Signature.of(Polyline<T>.new(points), depth)
  half = Signature.of(Polyline<T>.new(points[..=points.size / 2]), depth)
  made = [
    whole,
    whole.reversed(),
    whole.join(half),
    whole.without_beginning(half),
    whole.log().exp(),
  ]
  for signature in made { expect restored(signature) == signature }
}

test "a signature is restored from its own terms, whichever call made it" (
  steps: Steps,
  channels: Channels,
  depth: Depth,
) {
  points = walk(origin(channels), steps)
  expect_each_call_to_be_restored(points, depth)
  expect_each_call_to_be_restored(points.map(to_floats), depth)
  expect_each_call_to_be_restored(points.map(point => to_floats(point).map(own)), depth)
}

test "fractions that no path has are refused" {
  // A path that moves by 1 has 1/2 at [0, 0], and the second has the wrong sum at [0, 1] and [1,
  // 0].
  terms = numbers<Fraction>(each("1, 0, 0, 0, 0, 0", "2, 3, 2, 6, 1/2, 9/2"))
  expect Signature<Fraction>.from_terms(2, 2, terms) fails :not_a_signature
  expect Signature<Fraction>.from_terms(1, 3, numbers<Fraction>("3, 9/2, 4")) fails :not_a_signature
  expect Signature<Fraction>.from_terms(2, 2, terms[..5]) fails :expected_signature_terms(6)
}

expect "{Problem.not_a_signature}" == "no path has a signature with those terms"

test "a scalar that may round is taken at its word" {
  expect Signature<F64>.from_terms(1, 2, [1.0, 0.0]).terms() == [1.0, 0.0]

  terms = numbers<OwnScalar>("1, 0")
  expect Signature<OwnScalar>.from_terms(1, 2, terms).terms() == terms
}

// Adding to one word's term and taking from its mirror's leaves a signature in some cases, such as
// [0, 1] at depth 2. In others, such as [0, 0, 0, 1] at depth 4, `reversed` would still invert it.
test "changed fractions are restored only if they're still a signature, and then obey the laws" (
  steps: Steps,
  channels: Channels,
  depth: Depth,
  amount: Numerator,
  is_mirrored: Bool,
) {
  words = model.all_words(channels, depth)
  at = Sim.below(words.size)
  mirror = words.find(words[at].reversed()) else panic("a word's mirror is a word")

  var terms = exact_signature(walk(origin(channels), steps), depth).terms()
  terms[at] = terms[at].add(Fraction(amount))
  if is_mirrored { terms[mirror] = terms[mirror].sub(Fraction(amount)) }

  if not model.is_signature(channels, depth, terms) {
    expect Signature<Fraction>.from_terms(channels, depth, terms) fails :not_a_signature
    return
  }

  signature = Signature<Fraction>.from_terms(channels, depth, terms)
  expect signature.terms() == terms and signature.log().exp() == signature
  expect signature.join(signature.reversed()) == Signature<Fraction>.identity(channels, depth)
}

test "deep and wide fractions are restored, but not with any one term changed" {
  (channels, depth) = each((1, 25), (2, 7), (3, 4), (9, 2))
  points = jagged_points(5, channels)
  signature = exact_signature(points, depth)
  expect restored(signature) == signature

  for at, term in signature.terms() {
    var terms = signature.terms()
    terms[at] = term.add(Fraction(1, 1 << 60))
    expect Signature<Fraction>.from_terms(channels, depth, terms) fails :not_a_signature
  }
}

test "the signature of any exact logarithm is restored" (numerators: [Numerator; 14]) {
  signature = LogSignature<Fraction>.new(2, 5, numerators.map(n => Fraction(n, 2))).exp()
  expect restored(signature) == signature
}
