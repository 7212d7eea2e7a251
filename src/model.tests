// A slow model that works out a signature from its definition by integrating polynomials. It shares
// nothing with the package but Fraction.

import ./fraction { Fraction }

pub type Points = List<List<Fraction>>

// Lists the words of 1 to `depth` letters, with shorter ones first and then in dictionary order.
pub fn all_words(channels: Int, depth: Int) -> List<List<Int>> {
  var words = List<List<Int>>(), longest: List<List<Int>> = [[]]
  for _ in 0..depth {
    longest = longest.flat_map(word => List.filled_by(channels, letter => word + [letter]))
    words.extend(longest)
  }

  words
}

// The integral for the empty word is 1, and the one for a word that ends in c is the integral of
// the one for the rest of the word against channel c. Along a segment, each is a polynomial in a
// time that runs from 0 to 1, which is kept as its coefficients with the constant first.
pub fn iterated_integral(points: Points, word: [Int]) -> Fraction {
  var so_far = [Fraction(1)].list() + List.filled(word.size, Fraction(0))
  for at in 1..points.size {
    var polynomial: List<Fraction> = [Fraction(1)]
    for i, channel in word {
      speed = points[at][channel].sub(points[at - 1][channel])
      var integral: List<Fraction> = [so_far[i + 1]]
      for power, x in polynomial { integral.push(x.mul(speed).div_int(power + 1)) }
      polynomial = integral

      so_far[i + 1] = Fraction(0)
      for x in polynomial { so_far[i + 1] = so_far[i + 1].add(x) }
    }
  }

  so_far[word.size]
}

pub fn squared_distance(a: Points, b: Points, depth: Int) -> Fraction {
  var total = Fraction(0)
  for word in all_words(a[0].size, depth) {
    gap = iterated_integral(a, word).sub(iterated_integral(b, word))
    total = total.add(gap.mul(gap))
  }

  total
}

// The logarithm is x - x^2/2 + x^3/3 - …, where x is the signature without its empty word.
pub fn log_term(points: Points, word: [Int]) -> Fraction {
  var total = Fraction(0)
  for n in 1..=word.size {
    total = total.add(power_term(points, word, n).mul(Fraction((-1).pow(n + 1), n)))
  }

  total
}

// A word's term in x^n adds up the ways to cut it into n words that aren't empty.
fn power_term(points: Points, word: [Int], n: Int) -> Fraction {
  if n == 1 { return iterated_integral(points, word) }
  var total = Fraction(0)
  for cut in 1..word.size {
    head = iterated_integral(points, word[..cut])
    total = total.add(head.mul(power_term(points, word[cut..], n - 1)))
  }

  total
}

// By Ree's theorem, terms are a signature exactly when the product of any two words' terms is the
// sum of the terms of all the ways to interleave those words.
pub fn is_signature(channels: Int, depth: Int, terms: [Fraction]) -> Bool {
  words = all_words(channels, depth)
  for i, u in words {
    for j, v in words {
      if u.size + v.size > depth { break }
      var total = Fraction(0)
      for word in shuffles(u, v) {
        total = total.add(terms[words.find(word) else panic("a shuffle is within the depth")])
      }

      if total != terms[i].mul(terms[j]) { return false }
    }
  }

  true
}

fn shuffles(u: [Int], v: [Int]) -> List<List<Int>> {
  if u.is_empty() or v.is_empty() { return [u + v] }
  shuffles(u[1..], v).map(rest => u[..1] + rest) + shuffles(u, v[1..]).map(rest => v[..1] + rest)
}
