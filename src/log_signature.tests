import tasks
import ./fixtures {
  Channels, Depth, Numerator, Steps, are_near, exact_signature, float_signature, jagged_points,
  numbers, origin, to_floats, walk, whole_points, whole_signature,
}
import ./fraction { Fraction }
import ./model

test "the logarithm of right and then up is the Baker-Campbell-Hausdorff series" {
  log = exact_signature(whole_points([[0, 0], [1, 0], [1, 1]]), 4).log()
  expect log.words()[2..]
    == [[0, 1], [0, 0, 1], [0, 1, 1], [0, 0, 0, 1], [0, 0, 1, 1], [0, 1, 1, 1]]
  expect "{log.terms}" == "[1, 1, 1/2, 1/12, 1/12, 0, 1/24, 0]"
}

test "the terms are those at the Lyndon words, and not coordinates for Lyndon brackets" {
  log = whole_signature<Fraction>([[0, 0, 0], [1, 0, 0], [1, 1, 0], [1, 1, 1]], 3).log()
  expect log.terms
    == numbers<Fraction>("1, 1, 1, 1/2, 1/2, 1/2, 1/12, 1/12, 1/12, 1/3, -1/6, 1/12, 1/12, 1/12")
  expect log.words()[9..11] == [[0, 1, 2], [0, 2, 1]]
}

test "a segment's logarithm is just its movement" {
  log = exact_signature(whole_points([[1, 1], [4, -6]]), 7).log()
  expect log.terms == [Fraction(3), Fraction(-7)].list() + List.filled(39, Fraction(0))
}

test "the logarithm matches its series" (steps: Steps, channels: Channels, depth: Depth) {
  points = walk(origin(channels), steps)
  log = exact_signature(points, depth).log()
  expect log.terms == log.words().map(word => model.log_term(points, word))
  expect are_near(float_signature(points.map(to_floats), depth).log().terms, log.terms)
}

test "a deep or wide logarithm matches its series too" {
  (channels, depth) = each((2, 7), (3, 5), (7, 3))
  points = jagged_points(4, channels)
  log = exact_signature(points, depth).log()
  expect log.terms == log.words().map(word => model.log_term(points, word))
  expect are_near(float_signature(points.map(to_floats), depth).log().terms, log.terms)
}

test "the logarithm loses nothing" (steps: Steps, channels: Channels, depth: Depth) {
  signature = exact_signature(walk(origin(channels), steps), depth)
  expect LogSignature<Fraction>.new(channels, depth, signature.log().terms).exp() == signature
}

test "a deep logarithm loses nothing" {
  (channels, depth) = each((1, 12), (2, 9), (3, 6), (5, 4))
  points = jagged_points(5, channels)
  signature = exact_signature(points, depth)
  expect signature.log().exp() == signature

  floats = float_signature(points.map(to_floats), depth)
  expect are_near(floats.log().exp().terms(), signature.terms())
}

const corner_points: List<List<F64>> = [[0.0, 0.0], [2.0, 0.0], [2.0, 3.0]]

test "a deep float logarithm is given, but its exp is refused" {
  (depth, count) = each((14, 2538), (11, 412))
  log = float_signature(corner_points, depth).log()
  expect log.terms.size == count and log.terms[..3] == [2.0, 3.0, 3.0]
  expect log.exp() fails :too_deep_for_floats
}

test "a deep float exp is refused whatever its terms" {
  log = each(
    LogSignature<F64>.new(2, 11, List.filled(412, 0.0)),
    LogSignature<F64>.new(2, 11, List.filled(412, 1e200)),
    float_signature([[0.0, 0.0, 0.0], [1.0, 2.0, 3.0]], 11).log(),
  )

  expect log.words().size == log.terms.size
  expect log.exp() fails :too_deep_for_floats
}

test "a deep float exp is refused before it does the work" {
  log = LogSignature<F64>.new(2, 20, List.filled(lyndon.count(2, 20), 1.0))
  tasks.isolated(limits: tasks.Limits { memory: 64 << 10, cpu: :total(1ms) }, () => {
    expect log.exp() fails :too_deep_for_floats
  })
}

expect "{Problem.too_deep_for_floats}"
  == "floats can't rebuild a signature from its logarithm beyond depth 10: use fractions, from the points onward"

test "floats are rebuilt at depth 10" {
  signature = float_signature(corner_points, 10)
  (expected, rebuilt) = (signature.terms(), signature.log().exp().terms())
  expect rebuilt.size == expected.size
  for at, term in expected { expect rebuilt[at].is_near(term, 1e-6) }
}

test "a round trip at depth 10 is as close as the README says" {
  (size, error, share) = each((1.0, 2e-10, 2e-10), (10.0, 2.0, 7e-4), (100.0, 2e10, 8e-4))

  // A segment near the diagonal is among the worst shapes.
  end = each([0.9887, 0.9815], [0.9622, 0.9835], [0.8543, 0.853]).map(x => x * size)
  signature = float_signature([[0.0, 0.0], end], 10)
  (expected, rebuilt) = (signature.terms(), signature.log().exp().terms())
  largest = expected.max() else panic("a signature has terms")
  for at, term in expected {
    expect rebuilt[at].is_near(term, min(error, share * largest))
  }
}

test "fractions have no limit on the depth" {
  signature = exact_signature(whole_points([[0, 0], [2, 0], [2, 3]]), 12)
  expect signature.log().exp() == signature
}

test "one channel has no limit on the depth" {
  terms = LogSignature<F64>.new(1, 20, [-3.0]).exp().terms()
  expect terms.size == 20 and terms[..4] == [-3.0, 4.5, -4.5, 3.375]
}

type GreatDepth = Int where 8 <= it <= 14

// On a path of some length, no term of k letters can be above length^k / k!. A term that comes back
// has to be within a thousandth of that.
test "a float round trip is refused, or comes close" (steps: Steps, depth: GreatDepth) {
  points = walk(origin(2), steps).map(to_floats)
  signature = float_signature(points, depth)
  rebuilt = signature.log().exp() catch :too_deep_for_floats { return }

  var length = 0.0, tolerance = 1e-3
  for at in 1..points.size {
    length += max(
      (points[at][0] - points[at - 1][0]).abs(),
      (points[at][1] - points[at - 1][1]).abs(),
    )
  }

  for k in 1..=depth {
    tolerance *= length / F64(k)
    for at, term in signature.tensor.levels[k] {
      expect rebuilt.tensor.levels[k][at].is_near(term, tolerance)
    }
  }
}

test "any terms are the logarithm of a signature" (numerators: [Numerator; 14]) {
  log = LogSignature<Fraction>.new(2, 5, numerators.map(n => Fraction(n, 2)))
  signature = log.exp()
  expect signature.log() == log
  expect signature.join(signature.reversed()) == Signature<Fraction>.identity(2, 5)
  expect signature.reversed().log().terms == log.terms.map(x => x.neg())
}

test "bad terms for a logarithm are refused" {
  expect LogSignature<F64>.new(2, 2, [1.0, 2.0]) fails :expected_terms(3)
  expect LogSignature<F64>.new(2, 2, List.filled(each(4, 6), 1.0)) fails :expected_terms(3)
  expect LogSignature<F64>.new(2, 40, []) fails :expected_terms(56_466_147_791)
  expect LogSignature<F64>.new(2, 2, [1.0, F64.nan(), 3.0]) fails :not_finite(1)
  expect LogSignature<F64>.new(0, 2, []) fails :no_channels
  expect LogSignature<F64>.new(2, 64, []) fails :too_many_terms
  expect LogSignature<F64>.new(1, 2, [1e200]).exp() fails :overflow
}

test "a logarithm that overflows is refused" {
  // The top terms are 1e309 / 6, which fits, but the logarithm's series needs 1e309 / 4.
  far = float_signature([[0.0, 0.0], [1e103, 1e103]], 3)
  expect far.log() fails :overflow
}
