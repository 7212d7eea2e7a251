// Generated paths, and a slow model that works out a signature from its definition by integrating
// polynomials. It shares nothing with the package but Fraction.

import ./fraction { Fraction }
import ./polyline { Polyline }
import ./problem { Problem }
import ./scalar { Scalar }
import ./signature { Signature }
import ./slide { Window }

pub type Channels = Int where 1 <= it <= 3
pub type Depth = Int where 1 <= it <= 4
pub type Numerator = Int where -9 <= it <= 9
pub type Denominator = Int where 1 <= it <= 4

// A step in up to three channels.
pub data Step { numerators: [Numerator; 3], denominator: Denominator }
pub type Steps = List<Step> where it.size <= 5

pub type Points = List<List<Fraction>>

pub fn origin(channels: Int) -> List<Fraction> { List.filled(channels, Fraction(0)) }

// Returns the start, and each point that the steps reach from there.
pub fn walk(start: [Fraction], steps: [Step]) -> Points {
  var points: Points = [copy start]
  for at, step in steps {
    points.push(List.filled_by(start.size, channel => {
      points[at][channel].add(Fraction(step.numerators[channel], step.denominator))
    }))
  }

  points
}

pub fn whole_points(points: [List<Int>]) -> Points {
  points.map(point => point.map(n => Fraction(n)))
}

pub fn to_floats(numbers: [Fraction]) -> List<F64> {
  numbers.map(x => x.to_float() else panic("a test's numbers are small"))
}

pub fn exact_signature(points: Points, depth: Int) -> Signature<Fraction> {
  Signature.of(Polyline<Fraction>.new(points), depth)
}

pub fn float_signature(points: [List<F64>], depth: Int) -> Signature<F64> {
  Signature.of(Polyline<F64>.new(points), depth)
}

// Whether each float is the exact number to nine digits, or to nine places if it's small.
pub fn are_near(floats: [F64], exact: [Fraction]) -> Bool {
  if floats.size != exact.size { return false }
  for i, x in to_floats(exact) {
    if not floats[i].is_near(x, 1e-9 * max(x.abs(), 1.0)) { return false }
  }

  true
}

// Lists the words of 1 to `depth` letters, with shorter ones first and then in dictionary order.
pub fn all_words(channels: Int, depth: Int) -> List<List<Int>> {
  var words = List<List<Int>>(), longest: List<List<Int>> = [[]]
  for _ in 0..depth {
    longest = longest.flat_map(word => List.filled_by(channels, letter => word + [letter]))
    words.extend(longest)
  }

  words
}

// The integral for the empty word is 1, and the one for a word that ends in c is the integral of
// the one for the rest of the word against channel c. Along a segment, each is a polynomial in a
// time that runs from 0 to 1, which is kept as its coefficients with the constant first.
pub fn iterated_integral(points: Points, word: [Int]) -> Fraction {
  var so_far = [Fraction(1)].list() + List.filled(word.size, Fraction(0))
  for at in 1..points.size {
    var polynomial: List<Fraction> = [Fraction(1)]
    for i, channel in word {
      speed = points[at][channel].sub(points[at - 1][channel])
      var integral: List<Fraction> = [so_far[i + 1]]
      for power, x in polynomial { integral.push(x.mul(speed).div_int(power + 1)) }
      polynomial = integral

      so_far[i + 1] = Fraction(0)
      for x in polynomial { so_far[i + 1] = so_far[i + 1].add(x) }
    }
  }

  so_far[word.size]
}

pub fn squared_distance(a: Points, b: Points, depth: Int) -> Fraction {
  var total = Fraction(0)
  for word in all_words(a[0].size, depth) {
    gap = iterated_integral(a, word).sub(iterated_integral(b, word))
    total = total.add(gap.mul(gap))
  }

  total
}

// The logarithm is x - x^2/2 + x^3/3 - …, where x is the signature without its empty word.
pub fn log_term(points: Points, word: [Int]) -> Fraction {
  var total = Fraction(0)
  for n in 1..=word.size {
    total = total.add(power_term(points, word, n).mul(Fraction((-1).pow(n + 1), n)))
  }

  total
}

// A word's term in x^n adds up the ways to cut it into n words that aren't empty.
fn power_term(points: Points, word: [Int], n: Int) -> Fraction {
  if n == 1 { return iterated_integral(points, word) }
  var total = Fraction(0)
  for cut in 1..word.size {
    head = iterated_integral(points, word[..cut])
    total = total.add(head.mul(power_term(points, word[cut..], n - 1)))
  }

  total
}

// By Ree's theorem, terms are a signature exactly when the product of any two words' terms is the
// sum of the terms of all the ways to interleave those words.
pub fn is_signature(channels: Int, depth: Int, terms: [Fraction]) -> Bool {
  words = all_words(channels, depth)
  for i, u in words {
    for j, v in words {
      if u.size + v.size > depth { break }
      var total = Fraction(0)
      for word in shuffles(u, v) {
        total = total.add(terms[words.find(word) else panic("a shuffle is within the depth")])
      }

      if total != terms[i].mul(terms[j]) { return false }
    }
  }

  true
}

fn shuffles(u: [Int], v: [Int]) -> List<List<Int>> {
  if u.is_empty() or v.is_empty() { return [u + v] }
  shuffles(u[1..], v).map(rest => u[..1] + rest) + shuffles(u, v[1..]).map(rest => v[..1] + rest)
}

// A scalar of a caller's own. It's as large and as fast as a float, and rounds in the same way.
pub data OwnScalar { value: F64 }

pub OwnScalar is Scalar {
  fn whole(n: Int) -> OwnScalar { own(F64(n)) }
  fn plus(self, other: OwnScalar) -> OwnScalar { own(@value + other.value) }
  fn negated(self) -> OwnScalar { own(0.0 - @value) }
  fn times(self, other: OwnScalar) -> OwnScalar { own(@value * other.value) }
  fn over(self, divisor: Int) -> OwnScalar { own(@value / F64(divisor)) }
  fn exceeds(self, other: OwnScalar) -> Bool { @value > other.value }
  fn is_real(self) -> Bool { @value.is_finite() }

  fn dot(a: [OwnScalar], b: [OwnScalar]) -> OwnScalar {
    own(F64.dot(a.map(x => x.value), b.map(x => x.value)))
  }
}

pub fn own(value: F64) -> OwnScalar { OwnScalar { value } }

// Recordings that are long enough for several windows, and for a slide to drop its oldest points.
pub type Recording = List<[Numerator; 3]> where it.size <= 40
pub type Width = Int where 1 <= it <= 9
pub type Stride = Int where 1 <= it <= 5

// Returns a point at the origin and then the recording's, in sevenths, which floats have to round.
pub fn sevenths<T: Scalar>(recording: [[Numerator; 3]], channels: Int) -> List<List<T>> {
  [List.filled(channels, T.whole(0))].list()
    + recording.map(point => point[..channels].map(n => T.whole(n).over(7)))
}

// The ticket's recording R.
pub fn short_recording<T: Scalar>() -> List<List<T>> {
  [[0, 0], [2, 0], [2, 3], [2, 5], [4, 5], [6, 5]].map(point => point.map(n => T.whole(n)))
}

// A slow model of windows, which cuts each one out and asks about it as a path.
pub fn cut_out<T: Scalar, A: Owned>(
  points: [List<T>],
  width: Int,
  stride: Int,
  ask: fn(Polyline<T>) -> A fails Problem,
) -> List<Window<A>> {
  var windows = List<Window<A>>()
  for start in 0..points.size - width by stride {
    answer = ask(Polyline<T>.new(points[start..=start + width])) catch problem {
      windows.push(Window { start, answer: :failed(problem) })
      continue
    }

    windows.push(Window { start, answer: :ok(answer) })
  }

  windows
}
