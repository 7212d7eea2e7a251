import ./fixtures {
  Channels, Depth, Steps, are_near, exact_signature, float_signature, jagged_points, numbers,
  origin, to_floats, walk, whole_points, whole_signature,
}
import ./fraction { Fraction }
import ./model

test "right and then up has the terms that are worked out by hand" {
  corner = exact_signature(whole_points([[0, 0], [2, 0], [2, 3]]), 3)
  expect "{corner.terms()}" == "[2, 3, 2, 6, 0, 9/2, 4/3, 6, 0, 9, 0, 0, 0, 9/2]"
  expect corner.channels() == 2 and corner.depth() == 3
  expect corner.term([]) == Fraction(1)
  expect corner.term([0, 0, 0, 0]) is none and corner.term([0, each(2, -1)]) is none
}

test "each term is its iterated integral" (steps: Steps, channels: Channels, depth: Depth) {
  points = walk(List.filled_by(channels, i => Fraction(i - 1, 3)), steps)
  signature = exact_signature(points, depth)
  words = model.all_words(channels, depth)
  expect signature.terms() == words.map(word => model.iterated_integral(points, word))
  expect signature.terms() == words.filter_map(word => signature.term(word))
}

test "deep and wide signatures match the model too" {
  (channels, depth) = each((1, 25), (2, 8), (9, 3), (33, 2))
  points = jagged_points(4, channels)
  expected = model.all_words(channels, depth).map(word => model.iterated_integral(points, word))
  expect exact_signature(points, depth).terms() == expected
  expect are_near(float_signature(points.map(to_floats), depth).terms(), expected)
}

test "floats come close to the exact terms" (steps: Steps, channels: Channels, depth: Depth) {
  points = walk(origin(channels), steps)
  floats = float_signature(points.map(to_floats), depth)
  expect are_near(floats.terms(), exact_signature(points, depth).terms())
}

// From 0 to 6 sixths stays on the segment. The rest go past one of its ends and come back.
type Sixths = Int where -3 <= it <= 9

test "extra points along a segment change nothing" (
  steps: Steps,
  channels: Channels,
  depth: Depth,
  stops: [Sixths; 2],
) {
  points = walk(origin(channels), steps)
  var finer: model.Points = [points[0], points[0]]
  for at in 1..points.size {
    for stop in stops {
      finer.push(List.filled_by(channels, c => {
        points[at - 1][c].mul(Fraction(6 - stop, 6)).add(points[at][c].mul(Fraction(stop, 6)))
      }))
    }

    finer.push(points[at])
  }

  expect exact_signature(finer, depth) == exact_signature(points, depth)
}

test "a single point has the identity as its signature" {
  expect float_signature([[4.0, 5.0]], 3) == Signature<F64>.identity(2, 3)
  expect Signature<F64>.identity(2, 2).terms() == List.filled(6, 0.0)
}

test "an impossible size is refused before anything is allocated" {
  expect Signature<F64>.identity(each(0, -1), 2) fails :no_channels
  expect Signature<F64>.identity(2, each(0, -1)) fails :no_depth
  expect Signature<F64>.identity(each(2, Int.max_value()), 48) fails :too_many_terms
  expect Signature<F64>.identity(each(1, 2), Int.max_value()) fails :too_many_terms
}

test "the count of terms is known in advance" (channels: Channels, depth: Depth) {
  expect sizes.term_count(channels, depth) == model.all_words(channels, depth).size
}

test "floats that overflow are refused" {
  expect float_signature([[0.0], [1e200]], 1).terms() == [1e200]
  expect float_signature([[0.0], [1e200]], 2) fails :overflow
  expect float_signature([[-1e308], [1e308], [0.0]], 1) fails :overflow
}

test "joined paths have the product of their signatures" (
  first: Steps,
  second: Steps,
  channels: Channels,
  depth: Depth,
) {
  beginning = exact_signature(walk(origin(channels), first), depth)
  rest = exact_signature(walk(origin(channels), second), depth)
  whole = exact_signature(walk(origin(channels), first + second), depth)
  expect beginning.join(rest) == whole
  expect whole.without_beginning(beginning) == rest
}

test "a path and its reverse give the identity" (steps: Steps, channels: Channels, depth: Depth) {
  points = walk(origin(channels), steps)
  there = exact_signature(points, depth)
  back = exact_signature(points.reversed(), depth)
  identity = Signature<Fraction>.identity(channels, depth)
  expect there.reversed() == back
  expect there.join(back) == identity and back.join(there) == identity
  expect exact_signature(points + points.reversed(), depth) == identity
  expect there.join(identity) == there and identity.join(there) == there
}

test "floats join and reverse like fractions" (first: Steps, second: Steps, depth: Depth) {
  beginning = float_signature(walk(origin(3), first).map(to_floats), depth)
  rest = float_signature(walk(origin(3), second).map(to_floats), depth)
  backward = exact_signature(walk(origin(3), first + second).reversed(), depth)
  expect are_near(beginning.join(rest).reversed().terms(), backward.terms())
  expect beginning.reversed().reversed() == beginning
}

test "the order of a join matters" {
  right = float_signature([[0.0, 0.0], [1.0, 0.0]], 2)
  up = float_signature([[0.0, 0.0], [0.0, 1.0]], 2)
  expect right.join(up).term([0, 1]) == 1.0 and up.join(right).term([0, 1]) == 0.0
}

fn expect_any_beginning_to_be_undone<T: Scalar>() {
  (right, up) = (whole_signature<T>([[0, 0], [2, 0]], 2), whole_signature<T>([[0, 0], [0, 3]], 2))
  rest = right.without_beginning(up)
  expect rest.terms() == numbers<T>("2, -3, 2, 0, -6, 9/2")
  expect rest == whole_signature<T>([[0, 0], [0, -3], [2, -3]], 2)
}

test "removing a beginning that the path doesn't have undoes it, and then follows the path" {
  expect_any_beginning_to_be_undone<F64>()
  expect_any_beginning_to_be_undone<Fraction>()
}

test "the distance tells apart paths that have the same ends" {
  right_first = float_signature([[0.0, 0.0], [2.0, 0.0], [2.0, 3.0]], 2)
  up_first = float_signature([[0.0, 0.0], [0.0, 3.0], [2.0, 3.0]], 2)
  expect right_first.squared_distance(up_first) == 72.0
  expect right_first.squared_distance(right_first) == 0.0
}

test "the distance counts every level" {
  // The terms are 2, 2, 4/3 and 2/3, against -1, 1/2, -1/6 and 1/24.
  forward = exact_signature(whole_points([[0], [2]]), 4)
  back = exact_signature(whole_points([[0], [-1]]), 4)
  expect forward.squared_distance(back) == Fraction(9 * 64 + 9 * 16 + 9 * 16 + 25, 64)
}

test "the distance matches the model" (
  first: Steps,
  second: Steps,
  channels: Channels,
  depth: Depth,
) {
  (a, b) = (walk(origin(channels), first), walk(origin(channels), second))
  expected = model.squared_distance(a, b, depth)
  expect exact_signature(a, depth).squared_distance(exact_signature(b, depth)) == expected

  floats = float_signature(a.map(to_floats), depth)
  distance = floats.squared_distance(float_signature(b.map(to_floats), depth))
  expect are_near([distance], [expected])
}

test "the laws and the distance hold for deep and wide signatures" {
  (channels, depth) = each((1, 25), (2, 7), (4, 5), (9, 3), (33, 2))
  points = jagged_points(5, channels)
  whole = exact_signature(points, depth)
  beginning = exact_signature(points[..3].list(), depth)
  rest = exact_signature(points[2..].list(), depth)
  expect beginning.join(rest) == whole and whole.without_beginning(beginning) == rest
  expect whole.reversed() == exact_signature(points.reversed(), depth)
  expect whole.join(whole.reversed()) == Signature<Fraction>.identity(channels, depth)
  expect whole.squared_distance(rest) == model.squared_distance(points, points[2..].list(), depth)

  var finer = copy points
  finer.insert(1, points[1].map(x => x.div_int(3)))  // The first point is the origin.
  expect exact_signature(finer, depth) == whole

  floats = float_signature(points[..3].map(to_floats), depth)
    .join(float_signature(points[2..].map(to_floats), depth))
  expect are_near(floats.reversed().terms(), whole.reversed().terms())
}

test "signatures of different shapes are refused" {
  // Two channels at depth 2 have six terms, as do the first two of these.
  (channels, depth) = each((6, 1), (1, 6), (2, 3), (3, 2))
  other = Signature<F64>.identity(channels, depth)
  expect Signature<F64>.identity(2, 2).join(other) fails :different_shapes
  expect Signature<F64>.identity(2, 2).without_beginning(other) fails :different_shapes
  expect Signature<F64>.identity(2, 2).squared_distance(other) fails :different_shapes
}

test "a join or a distance that overflows is refused" {
  far = float_signature([[0.0], [1e308]], 1)
  expect far.join(far) fails :overflow
  expect far.without_beginning(far.reversed()) fails :overflow
  expect far.squared_distance(far.reversed()) fails :overflow
}
