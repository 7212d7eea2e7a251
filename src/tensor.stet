// The truncated tensor algebra, in which signatures and their logarithms live.
//
// A word is a list of channels, and a tensor has one term for each word up to some length. Level k
// holds the words of k letters in dictionary order, so a word's position is its letters read as
// a number in base `channels`. Level 0 has just the empty word.

part proofs/tensor

import ./problem { Problem }
import ./scalar { Scalar }

pub type Tensor<T: Scalar> { pub readonly channels: Int, pub readonly levels: List<List<T>> }
  claim @channels >= 1 and @levels.size >= 2 and has_level_sizes(@levels, @channels)

spec fn has_level_sizes<T: Scalar>(levels: [List<T>], channels: Int) -> Bool {
  every k in 0..levels.size { levels[k].size == channels.power(k) }
}

// The number of words that have 1 to `depth` letters.
pub spec fn word_count(channels: Int, depth: Int) -> Int {
  if depth <= 0 { 0 } else { word_count(channels, depth - 1) + channels.power(depth) }
}

// Whether a signature can have these sizes.
pub spec fn is_possible(channels: Int, depth: Int) -> Bool {
  channels >= 1 and depth >= 1 and word_count(channels, depth) < Size.max_items()
}

// Returns how many terms a signature has, which is channels + channels^2 + … + channels^depth.
pub fn term_count(channels: Int, depth: Int) -> Size fails Problem {
  claim succeeds == is_possible(channels, depth)
  claim if succeeds { result == word_count(channels, depth) }

  if channels < 1 { fail :no_channels }
  if depth < 1 { fail :no_depth }
  proof word_count_grows(channels, 0, depth)
  if depth >= Size.max_items() { fail :too_many_terms }
  if channels == 1 { return depth }

  var count = 0
  for done in 0..depth {
    invariant count == word_count(channels, done) and count < Size.max_items()

    proof word_count_step(channels, done)
    proof word_count_grows(channels, done + 1, depth)
    count = (count + 1).checked_mul(channels) else fail :too_many_terms
    if count >= Size.max_items() { fail :too_many_terms }
  }

  count
}

// Returns the tensor whose empty word has the term 1, and whose other terms are 0.
pub fn Tensor.one(channels: Int, depth: Int) -> Tensor<T> fails Problem {
  claim succeeds == is_possible(channels, depth)
  claim if succeeds { result.channels == channels and result.depth() == depth }

  _ = term_count(channels, depth)
  levels = List.filled_by(depth + 1, k => List.filled(channels.pow(k), T.whole(Int(k == 0))))
  Tensor { channels, levels }
}

pub fn Tensor.depth(self) -> Int { @levels.size - 1 }

// Returns none if the word is too long, or has a letter that isn't a channel.
pub fn Tensor.term(self, word: [Int]) -> T? {
  level = try @levels.get(word.size)
  if not word.all(letter => 0 <= letter < @channels) { return none }
  var position = 0
  for letter in word { position = position * @channels + letter }
  level[position]
}

// Adds `amount` times a sum of words, each of which has `length` letters.
pub fn Tensor.add_words(edit self, length: Int, words: [(Int, Int)], amount: T) {
  claim @channels == old @channels and @levels.size == old @levels.size

  edit level = @levels[length]
  for (position, multiple) in words {
    level[position] = level[position].plus(amount.times(T.whole(multiple)))
  }
}

pub fn Tensor.is_finite(self) -> Bool { @levels.all(level => level.all(x => x.is_real())) }

pub fn Tensor.has_shape_of(self, other: Tensor<T>) -> Bool {
  @channels == other.channels and @depth() == other.depth()
}

// A word's term in the product is the sum of self[u] * other[v] over the ways to cut it into uv.
pub fn Tensor.times(self, other: Tensor<T>) -> Tensor<T> {
  require @has_shape_of(other)

  claim result.has_shape_of(self)

  levels = List.filled_by(@levels.size, k => product_level(self, other, k))
  Tensor { channels: @channels, levels }
}

simd fn product_level<T: Scalar>(left: Tensor<T>, right: Tensor<T>, k: Int) -> List<T> {
  claim result.size == left.channels.power(k)

  var level = List.filled(left.channels.pow(k), T.whole(0))
  for cut in 0..=k {
    add_outer(edit level, left.levels[cut], right.levels[k - cut])
  }

  level
}

// Returns the logarithm of a tensor 1 + x, which is x (1 + x (-1/2 + x (1/3 + …))). A bracket is
// only worked out to the depth that can reach the result.
pub fn Tensor.log(self) -> Tensor<T> {
  claim result.has_shape_of(self)

  var levels = List<List<T>>()
  for n in reverse 0..@levels.size {
    invariant levels.size == @levels.size - n and has_level_sizes(levels, @channels)

    coefficient = if n == 0 {
      T.whole(0)
    } else {
      T.whole(if n % 2 == 1 { 1 } else { -1 }).over(n)
    }

    levels = @horner_step(coefficient, levels)
  }

  Tensor { channels: @channels, levels }
}

// Returns the exponential of x, which is 1 + x (1 + x/2 (1 + x/3 (1 + …))). Here x is this tensor
// without its level 0.
pub fn Tensor.exp(self) -> Tensor<T> {
  claim result.has_shape_of(self)

  var levels: List<List<T>> = [[T.whole(1)]]
  for n in reverse 1..@levels.size {
    invariant levels.size == @levels.size - n + 1 and has_level_sizes(levels, @channels)

    levels = @horner_step(T.whole(1), levels.map(level => level.map(x => x.over(n))))
  }

  Tensor { channels: @channels, levels }
}

// Returns constant + x * inner, to one more level than `inner` has, where x is this tensor without
// its level 0.
simd fn Tensor.horner_step(self, take constant: T, inner: [List<T>]) -> List<List<T>> {
  claim result.size == inner.size + 1 and has_level_sizes(result, @channels)

  var levels: List<List<T>> = [[constant]]
  for k in 1..inner.size + 1 {
    invariant levels.size == k and has_level_sizes(levels, @channels)

    var level = List.filled(@levels[k].size, T.whole(0))
    for cut in 1..=k { add_outer(edit level, @levels[cut], inner[k - cut]) }
    levels.push(level)
  }

  levels
}

// Reverses each word, and negates the terms of those with an odd number of letters. For a
// signature that gives the inverse, and nothing is rounded.
pub fn Tensor.antipode(self) -> Tensor<T> {
  claim result.has_shape_of(self)
  claim if @is_finite() { result.is_finite() }

  levels = List.filled_by(@levels.size, k => List.filled_by(@levels[k].size, position => {
    term = @levels[k][mirrored(position, k, @channels)]
    if k % 2 == 0 { term } else { term.negated() }
  }))

  Tensor { channels: @channels, levels }
}

// Returns the position of the word that has this one's letters in the opposite order.
fn mirrored(position: Int, length: Int, channels: Int) -> Int {
  var rest = position, mirror = 0
  for _ in 0..length {
    mirror = mirror * channels + rest % channels
    rest /= channels
  }

  mirror
}

// Multiplies on the left by the signature of each straight segment between these points, from the
// last segment to the first. Working from that end makes the inner loops long and contiguous.
//
// A step v has the signature exp(v), so by Horner's rule level k of the product exp(v) S is
// S[k] + v (S[k - 1] + v/2 (S[k - 2] + … + v/k S[0])).
pub simd fn Tensor.prepend_path(edit self, samples: [T]) {
  claim @has_shape_of(old self)

  channels = @channels
  depth = @depth()

  // shares[n] is v/(n + 1), and partial[j] is the bracket above that begins with S[j].
  var shares = List.filled(depth, List.filled(channels, T.whole(0)))
  var partial = copy @levels[..depth]

  for point in reverse 1..samples.size / channels {
    for channel in 0..channels {
      at = point * channels + channel
      step = samples[at].minus(samples[at - channels])
      for n in 0..depth { shares[n][channel] = step.over(n + 1) }
    }

    // Each level is worked out from the old values of those below it, so the top one goes first.
    for k in reverse 1..=depth {
      for j in 1..k {
        set_outer(edit partial[j], @levels[j], shares[k - j], partial[j - 1])
      }

      add_outer(edit @levels[k], shares[0], partial[k - 1])
    }
  }
}

// Adds left[u] * right[v] to the term of each word uv.
inline fn add_outer<T: Scalar>(edit out: [T], left: [T], right: [T]) {
  require out.size == left.size * right.size

  for i, factor in left {
    edit row = out[i * right.size..(i + 1) * right.size]
    for j, x in right { row[j] = row[j].plus(factor.times(x)) }
  }
}

// The same, but it starts from `base` and overwrites `out`, which saves a pass to copy it.
inline fn set_outer<T: Scalar>(edit out: [T], base: [T], left: [T], right: [T]) {
  require out.size == left.size * right.size, base.size == out.size

  for i, factor in left {
    edit row = out[i * right.size..(i + 1) * right.size]
    base_row = base[i * right.size..(i + 1) * right.size]
    for j, x in right { row[j] = base_row[j].plus(factor.times(x)) }
  }
}
