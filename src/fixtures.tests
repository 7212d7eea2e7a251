// The paths, scalars and comparisons that several files of tests use.

import ./fraction { Fraction }
import ./model { Points }
import ./polyline { Lead, Polyline }
import ./scalar { Scalar }
import ./signature { Signature }
import ./slide { Window }

pub type Channels = Int where 1 <= it <= 3
pub type Depth = Int where 1 <= it <= 4
pub type Numerator = Int where -9 <= it <= 9
pub type Denominator = Int where 1 <= it <= 4

// A step in up to three channels.
pub data Step { numerators: [Numerator; 3], denominator: Denominator }
pub type Steps = List<Step> where it.size <= 5

pub fn origin(channels: Int) -> List<Fraction> { List.filled(channels, Fraction(0)) }

// Returns the start, and each point that the steps reach from there.
pub fn walk(start: [Fraction], steps: [Step]) -> Points {
  var points: Points = [copy start]
  for at, step in steps {
    points.push(List.filled_by(start.size, channel => {
      points[at][channel].add(Fraction(step.numerators[channel], step.denominator))
    }))
  }

  points
}

pub fn whole_points(points: [List<Int>]) -> Points {
  points.map(point => point.map(n => Fraction(n)))
}

// A path from the origin with any number of channels, each of which moves in its own way.
pub fn jagged_points(count: Int, channels: Int) -> Points {
  List.filled_by(count, i => List.filled_by(channels, c => Fraction((i * i + c * i) % 7, 4)))
}

// As decimals these are on one line, but the floats that are nearest to them aren't.
pub fn nearly_straight() -> List<List<F64>> { [[0.1, 0.3], [0.2, 0.6], [0.3, 0.9]] }

pub fn to_floats(numbers: [Fraction]) -> List<F64> {
  numbers.map(x => x.to_float() else panic("a test's numbers are small"))
}

pub fn exact_signature(points: Points, depth: Int) -> Signature<Fraction> {
  Signature.of(Polyline<Fraction>.new(points), depth)
}

pub fn float_signature(points: [List<F64>], depth: Int) -> Signature<F64> {
  Signature.of(Polyline<F64>.new(points), depth)
}

pub fn whole_signature<T: Scalar>(points: [List<Int>], depth: Int) -> Signature<T> {
  Signature.of(Polyline<T>.new(points.map(point => point.map(n => T.whole(n)))), depth)
}

// Reads a list such as "2, -3, 9/2", so that a test can show the terms that it expects in any
// scalar.
pub fn numbers<T: Scalar>(list: Str) -> List<T> {
  list.split(',').map(number => {
    (top, bottom) = number.trim().cut('/')
    T.whole(parse_whole(top)).over(parse_whole(bottom else "1"))
  })
}

fn parse_whole(digits: Str) -> Int {
  digits.to_int() else panic("a test's numbers are well formed")
}

// Unlike `==`, comparing these tells a zero from a negative zero.
pub fn bits(floats: [F64]) -> List<u64> { floats.map(x => x.bits()) }

// Whether each float is the exact number to nine digits, or to nine places if it's small.
pub fn are_near(floats: [F64], exact: [Fraction]) -> Bool {
  if floats.size != exact.size { return false }
  for i, x in to_floats(exact) {
    if not floats[i].is_near(x, 1e-9 * max(x.abs(), 1.0)) { return false }
  }

  true
}

// A scalar of a caller's own. It's as large and as fast as a float, and rounds in the same way.
pub data OwnScalar { value: F64 }

pub OwnScalar is Scalar {
  fn whole(n: Int) -> OwnScalar { own(F64(n)) }
  fn plus(self, other: OwnScalar) -> OwnScalar { own(@value + other.value) }
  fn negated(self) -> OwnScalar { own(0.0 - @value) }
  fn times(self, other: OwnScalar) -> OwnScalar { own(@value * other.value) }
  fn over(self, divisor: Int) -> OwnScalar { own(@value / F64(divisor)) }
  fn exceeds(self, other: OwnScalar) -> Bool { @value > other.value }
  fn is_real(self) -> Bool { @value.is_finite() }

  fn dot(a: [OwnScalar], b: [OwnScalar]) -> OwnScalar {
    own(F64.dot(a.map(x => x.value), b.map(x => x.value)))
  }
}

pub fn own(value: F64) -> OwnScalar { OwnScalar { value } }

// Recordings that are long enough for several windows, and for a slide to drop its oldest points.
pub type Recording = List<[Numerator; 3]> where it.size <= 40
pub type Width = Int where 1 <= it <= 9
pub type Stride = Int where 1 <= it <= 5

// Returns a point at the origin and then the recording's, in sevenths, which floats have to round.
pub fn sevenths<T: Scalar>(recording: [[Numerator; 3]], channels: Int) -> List<List<T>> {
  [List.filled(channels, T.whole(0))].list()
    + recording.map(point => point[..channels].map(n => T.whole(n).over(7)))
}

// Six points, whose windows are easy to work out by hand. It goes right, up twice and right twice.
pub fn short_recording<T: Scalar>() -> List<List<T>> {
  [[0, 0], [2, 0], [2, 3], [2, 5], [4, 5], [6, 5]].map(point => point.map(n => T.whole(n)))
}

// Point i of a recording that never repeats, and whose floats use all of their digits.
pub fn wave_point(i: Int) -> List<F64> { [F64(i).sin(), F64(i * i).cos()] }

pub fn waves(count: Int) -> List<List<F64>> { List.filled_by(count, i => wave_point(i)) }

pub fn starts_and_terms<T: Scalar>(windows: [Window<Signature<T>>]) -> List<(Int, List<T>)> {
  windows.map(window => (window.start, window.value().terms()))
}

// A window in which one of channels 0 and 1 leads the other.
pub fn led_by<T: Scalar>(start: Int, leader: Int, take area: T) -> Window<Lead<T>?> {
  Window { start, answer: :ok(Lead { leader, follower: 1 - leader, area }) }
}
