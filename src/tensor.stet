// The truncated tensor algebra, in which signatures and their logarithms live. This file has the
// tensor itself, its product and its reverse. Each of the longer methods is a part in tensor/.
//
// A word is a list of channels, and a tensor has one term for each word up to some length. Level k
// holds the words of k letters in dictionary order, so a word's position is its letters read as
// a number in base `channels`. Level 0 has just the empty word.

part tensor/prepend, tensor/logarithm, tensor/dynkin, proofs/tensor

import ./problem { Problem }
import ./rational { Rational }
import ./scalar { Scalar }
import ./series { Step, along, horner_sum, points_in, steps_between }
import ./sizes { is_possible, term_count, word_count }
import ./words { is_word, mirror_of, position_of, word_at }

pub type Tensor<T: Scalar> { pub readonly channels: Int, pub readonly levels: List<List<T>> }
  claim @channels >= 1 and @levels.size >= 2 and has_level_sizes(@levels, @channels)

spec fn has_level_sizes<T: Scalar>(levels: [List<T>], channels: Int) -> Bool {
  every k in 0..levels.size { levels[k].size == channels.power(k) }
}

// Whether each term is that of the path which takes these steps. Unless T is exact, this and the
// other spec functions that compare terms say nothing about their values.
pub spec fn Tensor.is_signature_of(self, steps: [Step]) -> Bool {
  every k in 0..@levels.size { has_horner_sums(@levels[k], k, @channels, steps, 1) }
}

// Whether this is a level for words of `length` letters, and has each one's `horner_sum`.
pub spec fn has_horner_sums<T: Scalar>(
  level: [T],
  length: Int,
  channels: Int,
  steps: [Step],
  n: Int,
) -> Bool {
  opaque

  claim if result { level.size == channels.power(length) }

  channels >= 1 and n >= 1 and level.size == channels.power(length) and every position, x in level {
    if T.is_exact() {
      x.exact() == horner_sum(steps, word_at(position, length, channels), n)
    }
  }
}

// Returns the tensor whose empty word has the term 1, and whose other terms are 0.
pub fn Tensor.one(channels: Int, depth: Int) -> Tensor<T> fails Problem {
  claim succeeds == is_possible(channels, depth)
  claim if succeeds { result.channels == channels and result.depth() == depth }
  claim if succeeds { result.is_signature_of([]) }

  _ = term_count(channels, depth)
  levels = List.filled_by(depth + 1, k => List.filled(channels.pow(k), T.whole(Int(k == 0))))
  prove every k in 0..depth + 1 { has_horner_sums(levels[k], k, channels, [], 1) }
  Tensor { channels, levels }
}

// Returns the tensor whose empty word has the term 1, and whose other levels are these terms.
pub fn Tensor.from_terms(channels: Int, depth: Int, terms: [T]) -> Tensor<T> {
  proved require is_possible(channels, depth), terms.size == word_count(channels, depth)

  claim result.channels == channels and result.depth() == depth
  claim identical(result.levels[0], [T.whole(1)])
  claim identical(result.levels[1..].flat_map(level => level), terms)
  claim if terms.all(x => x.is_real()) and T.whole(1).is_real() { result.is_finite() }

  var levels: List<List<T>> = [[T.whole(1)]], start = 0
  for k in 1..depth + 1 {
    invariant levels.size == k and has_level_sizes(levels, channels)
    invariant start == word_count(channels, k - 1) and start <= terms.size
    invariant identical(levels[1..].flat_map(level => level), terms[..start])

    // Level 0 is never touched.
    invariant identical(levels[0], [T.whole(1)])

    // Copying real terms makes real levels.
    invariant if terms.all(x => x.is_real()) and T.whole(1).is_real() {
      levels.all(level => level.all(x => x.is_real()))
    }

    // This level ends within the terms.
    proof sizes.word_count_grows(channels, k, depth)
    end = start + channels.pow(k)
    levels.push(copy terms[start..end])
    start = end
  }

  Tensor { channels, levels }
}

pub fn Tensor.depth(self) -> Int { @levels.size - 1 }

// Returns none if the word is too long, or has a letter that isn't a channel.
pub fn Tensor.term(self, word: [Int]) -> T? {
  claim (result is not none) == (word.size <= @depth() and is_word(word, @channels))
  claim if result is some(x) {
    identical(x, @levels[word.size][position_of(word, @channels)])
  }

  level = try @levels.get(word.size)
  if not word.all(letter => 0 <= letter < @channels) { return none }
  var position = 0
  for at, letter in word {
    invariant position == position_of(word[..at], @channels)

    position = position * @channels + letter
  }

  level[position]
}

pub fn Tensor.is_finite(self) -> Bool { @levels.all(level => level.all(x => x.is_real())) }

pub fn Tensor.has_shape_of(self, other: Tensor<T>) -> Bool {
  @channels == other.channels and @depth() == other.depth()
}

// A word's term in the product is the sum of self[u] * other[v] over the ways to cut it into uv.
pub fn Tensor.times(self, other: Tensor<T>) -> Tensor<T> {
  require @has_shape_of(other)

  claim result.is_product_of(self, other)

  levels = List.filled_by(@levels.size, k => product_level(self, other, k))
  Tensor { channels: @channels, levels }
}

simd fn product_level<T: Scalar>(left: Tensor<T>, right: Tensor<T>, k: Int) -> List<T> {
  proved require left.has_shape_of(right), 0 <= k < left.levels.size

  claim has_products(result, left, right, k, k + 1)

  var level = List.filled(left.channels.pow(k), T.whole(0))
  for cut in 0..k + 1 {
    invariant has_products(level, left, right, k, cut)

    add_outer(edit level, left.levels[cut], right.levels[k - cut])
  }

  level
}

pub spec fn Tensor.is_product_of(self, left: Tensor<T>, right: Tensor<T>) -> Bool {
  @has_shape_of(left)
    and @has_shape_of(right)
    and every k, level in @levels { has_products(level, left, right, k, k + 1) }
}

// Reverses each word, and negates the terms of those with an odd number of letters. For a
// signature that gives the inverse, and nothing is rounded.
pub fn Tensor.antipode(self) -> Tensor<T> {
  claim result.is_antipode_of(self), if @is_finite() { result.is_finite() }

  levels = List.filled_by(@levels.size, k => List.filled_by(@levels[k].size, position => {
    term = @levels[k][mirrored(position, k, @channels)]
    if k % 2 == 0 { term } else { term.negated() }
  }))

  Tensor { channels: @channels, levels }
}

pub spec fn Tensor.is_antipode_of(self, other: Tensor<T>) -> Bool {
  @has_shape_of(other)
    and if T.is_exact() {
      every k, level in @levels {
        every at, x in level {
          x.exact() == series.signed(other.levels[k][mirror_of(at, k, @channels)].exact(), k)
        }
      }
    }
}

// Returns the position of the word that has this one's letters in the opposite order.
fn mirrored(position: Int, length: Int, channels: Int) -> Int {
  proved require channels >= 1, length >= 0, position >= 0

  claim result == mirror_of(position, length, channels)

  var rest = position, mirror = 0
  for done in 0..length {
    invariant rest >= 0
      and word_at(rest, length - done, channels)
        == word_at(position, length, channels)[..length - done]
    invariant mirror
      == position_of(word_at(position, length, channels).reversed()[..done], channels)

    mirror = mirror * channels + rest % channels
    rest /= channels
  }

  mirror
}

// Adds left[u] * right[v] to the term of each word uv.
inline fn add_outer<T: Scalar>(edit out: [T], left: [T], right: [T]) {
  require out.size == left.size * right.size

  claim is_outer_sum(out, old out, left, right, out.size)

  for i, factor in left {
    invariant is_outer_sum(out, old out, left, right, i * right.size)
    invariant every at in i * right.size..out.size { identical(out[at], (old out)[at]) }

    edit row = out[i * right.size..(i + 1) * right.size]
    for j, x in right { row[j] = row[j].plus(factor.times(x)) }
  }
}
