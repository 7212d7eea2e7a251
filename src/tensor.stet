// The truncated tensor algebra, in which signatures and their logarithms live.
//
// A word is a list of channels, and a tensor has one term for each word up to some length. Level k
// holds the words of k letters in dictionary order, so a word's position is its letters read as
// a number in base `channels`. Level 0 has just the empty word.

part proofs/tensor

import ./problem { Problem }
import ./rational { Rational }
import ./scalar { Scalar }
import ./series { Step, along, bracket, points_in, steps_between }
import ./sizes { is_possible, term_count, word_count }
import ./words { is_word, mirror_of, position_of, word_at }

pub type Tensor<T: Scalar> { pub readonly channels: Int, pub readonly levels: List<List<T>> }
  claim @channels >= 1 and @levels.size >= 2 and has_level_sizes(@levels, @channels)

spec fn has_level_sizes<T: Scalar>(levels: [List<T>], channels: Int) -> Bool {
  every k in 0..levels.size { levels[k].size == channels.power(k) }
}

// Whether each term is that of the path which takes these steps. Unless T is exact, this and the
// other spec functions that compare terms say nothing about their values.
pub spec fn Tensor.is_signature_of(self, steps: [Step]) -> Bool {
  every k in 0..@levels.size { has_brackets(@levels[k], k, @channels, steps, 1) }
}

// Whether this is a level for words of `length` letters, and has each one's `bracket`.
pub spec fn has_brackets<T: Scalar>(
  level: [T],
  length: Int,
  channels: Int,
  steps: [Step],
  n: Int,
) -> Bool {
  opaque

  claim if result { level.size == channels.power(length) }

  channels >= 1 and n >= 1 and level.size == channels.power(length) and every position, x in level {
    if T.is_exact() {
      x.exact() == bracket(steps, word_at(position, length, channels), n)
    }
  }
}

// Returns the tensor whose empty word has the term 1, and whose other terms are 0.
pub fn Tensor.one(channels: Int, depth: Int) -> Tensor<T> fails Problem {
  claim succeeds == is_possible(channels, depth)
  claim if succeeds { result.channels == channels and result.depth() == depth }
  claim if succeeds { result.is_signature_of([]) }

  _ = term_count(channels, depth)
  levels = List.filled_by(depth + 1, k => List.filled(channels.pow(k), T.whole(Int(k == 0))))
  prove every k in 0..depth + 1 { has_brackets(levels[k], k, channels, [], 1) }
  Tensor { channels, levels }
}

// Returns the tensor whose empty word has the term 1, and whose other levels are these terms.
pub fn Tensor.from_terms(channels: Int, depth: Int, terms: [T]) -> Tensor<T> {
  proved require is_possible(channels, depth), terms.size == word_count(channels, depth)

  claim result.channels == channels and result.depth() == depth
  claim identical(result.levels[0], [T.whole(1)])
  claim identical(result.levels[1..].flat_map(level => level), terms)
  claim if terms.all(x => x.is_real()) and T.whole(1).is_real() { result.is_finite() }

  var levels: List<List<T>> = [[T.whole(1)]], start = 0
  for k in 1..depth + 1 {
    invariant levels.size == k and has_level_sizes(levels, channels)
    invariant identical(levels[0], [T.whole(1)])
    invariant start == word_count(channels, k - 1) and start <= terms.size
    invariant identical(levels[1..].flat_map(level => level), terms[..start])
    invariant if terms.all(x => x.is_real()) and T.whole(1).is_real() {
      levels.all(level => level.all(x => x.is_real()))
    }

    proof sizes.word_count_grows(channels, k, depth)
    end = start + channels.pow(k)
    levels.push(copy terms[start..end])
    start = end
  }

  Tensor { channels, levels }
}

pub fn Tensor.depth(self) -> Int { @levels.size - 1 }

// Returns none if the word is too long, or has a letter that isn't a channel.
pub fn Tensor.term(self, word: [Int]) -> T? {
  claim (result is not none) == (word.size <= @depth() and is_word(word, @channels))
  claim if result is some(x) {
    identical(x, @levels[word.size][position_of(word, @channels)])
  }

  level = try @levels.get(word.size)
  if not word.all(letter => 0 <= letter < @channels) { return none }
  var position = 0
  for at, letter in word {
    invariant position == position_of(word[..at], @channels)

    position = position * @channels + letter
  }

  level[position]
}

// Adds `amount` times a sum of words, each of which has `length` letters.
pub fn Tensor.add_words(edit self, length: Int, words: [(Int, Int)], amount: T) {
  claim @channels == old @channels and @levels.size == old @levels.size

  edit level = @levels[length]
  for (position, multiple) in words {
    level[position] = level[position].plus(amount.times(T.whole(multiple)))
  }
}

pub fn Tensor.is_finite(self) -> Bool { @levels.all(level => level.all(x => x.is_real())) }

pub fn Tensor.has_shape_of(self, other: Tensor<T>) -> Bool {
  @channels == other.channels and @depth() == other.depth()
}

// A word's term in the product is the sum of self[u] * other[v] over the ways to cut it into uv.
pub fn Tensor.times(self, other: Tensor<T>) -> Tensor<T> {
  require @has_shape_of(other)

  claim result.is_product_of(self, other)

  levels = List.filled_by(@levels.size, k => product_level(self, other, k))
  Tensor { channels: @channels, levels }
}

simd fn product_level<T: Scalar>(left: Tensor<T>, right: Tensor<T>, k: Int) -> List<T> {
  proved require left.has_shape_of(right), 0 <= k < left.levels.size

  claim has_products(result, left, right, k, k + 1)

  var level = List.filled(left.channels.pow(k), T.whole(0))
  for cut in 0..k + 1 {
    invariant has_products(level, left, right, k, cut)

    add_outer(edit level, left.levels[cut], right.levels[k - cut])
  }

  level
}

pub spec fn Tensor.is_product_of(self, left: Tensor<T>, right: Tensor<T>) -> Bool {
  @has_shape_of(left)
    and @has_shape_of(right)
    and every k, level in @levels { has_products(level, left, right, k, k + 1) }
}

// Returns the logarithm of a tensor 1 + x, which is x (1 + x (-1/2 + x (1/3 + …))). A bracket is
// only worked out to the depth that can reach the result.
pub fn Tensor.log(self) -> Tensor<T> {
  claim result.has_shape_of(self)

  var levels = List<List<T>>()
  for n in reverse 0..@levels.size {
    invariant levels.size == @levels.size - n and has_level_sizes(levels, @channels)

    coefficient = if n == 0 {
      T.whole(0)
    } else {
      T.whole(if n % 2 == 1 { 1 } else { -1 }).over(n)
    }

    levels = @horner_step(coefficient, levels)
  }

  Tensor { channels: @channels, levels }
}

// Returns the exponential of x, which is 1 + x (1 + x/2 (1 + x/3 (1 + …))). Here x is this tensor
// without its level 0.
pub fn Tensor.exp(self) -> Tensor<T> {
  claim result.has_shape_of(self)

  var levels: List<List<T>> = [[T.whole(1)]]
  for n in reverse 1..@levels.size {
    invariant levels.size == @levels.size - n + 1 and has_level_sizes(levels, @channels)

    levels = @horner_step(T.whole(1), levels.map(level => level.map(x => x.over(n))))
  }

  Tensor { channels: @channels, levels }
}

// Returns constant + x * inner, to one more level than `inner` has, where x is this tensor without
// its level 0.
simd fn Tensor.horner_step(self, take constant: T, inner: [List<T>]) -> List<List<T>> {
  claim result.size == inner.size + 1 and has_level_sizes(result, @channels)

  var levels: List<List<T>> = [[constant]]
  for k in 1..inner.size + 1 {
    var level = List.filled(@levels[k].size, T.whole(0))
    for cut in 1..=k { add_outer(edit level, @levels[cut], inner[k - cut]) }
    levels.push(level)
  }

  levels
}

// Whether some path has this signature, given that level 0 is 1 and that T never rounds.
//
// By Dynkin's criterion, that's so exactly when each level k of S * B is k times that of S, where B
// is S with each word turned into nested commutators. It costs a few products, and `log` followed
// by `exp` would cost far more.
pub fn Tensor.is_from_a_path(self) -> Bool {
  nested = List.filled_by(@levels.size, k => nested_commutators(@levels[k], k, @channels))
  product = @times(Tensor { channels: @channels, levels: nested })
  for k, level in @levels {
    if product.levels[k] != level.map(x => x.times(T.whole(k))) { return false }
  }

  true
}

// Turns each word abc… of a level into […[[a, b], c], …], where [u, c] is uc - cu. The empty word
// becomes zero.
fn nested_commutators<T: Scalar>(level: [T], length: Int, channels: Int) -> List<T> {
  claim result.size == level.size

  if length == 0 { return List.filled(level.size, T.whole(0)) }

  // Each pass takes in one more letter c, so the word cuv loses the term of ucv.
  var terms = copy level
  for done in 1..length {
    (heads, tails) = (channels.pow(done), channels.pow(length - done - 1))
    terms = List.filled_by(level.size, at => {
      (c, u, v) = (at / tails / heads, at / tails % heads, at % tails)
      terms[at].minus(terms[(u * channels + c) * tails + v])
    })
  }

  terms
}

// Reverses each word, and negates the terms of those with an odd number of letters. For a
// signature that gives the inverse, and nothing is rounded.
pub fn Tensor.antipode(self) -> Tensor<T> {
  claim result.is_antipode_of(self), if @is_finite() { result.is_finite() }

  levels = List.filled_by(@levels.size, k => List.filled_by(@levels[k].size, position => {
    term = @levels[k][mirrored(position, k, @channels)]
    if k % 2 == 0 { term } else { term.negated() }
  }))

  Tensor { channels: @channels, levels }
}

pub spec fn Tensor.is_antipode_of(self, other: Tensor<T>) -> Bool {
  @has_shape_of(other)
    and if T.is_exact() {
      every k, level in @levels {
        every at, x in level {
          x.exact() == series.signed(other.levels[k][mirror_of(at, k, @channels)].exact(), k)
        }
      }
    }
}

// Returns the position of the word that has this one's letters in the opposite order.
fn mirrored(position: Int, length: Int, channels: Int) -> Int {
  proved require channels >= 1, length >= 0, position >= 0

  claim result == mirror_of(position, length, channels)

  var rest = position, mirror = 0
  for done in 0..length {
    invariant rest >= 0
      and word_at(rest, length - done, channels)
        == word_at(position, length, channels)[..length - done]
    invariant mirror
      == position_of(word_at(position, length, channels).reversed()[..done], channels)

    mirror = mirror * channels + rest % channels
    rest /= channels
  }

  mirror
}

// Multiplies on the left by the signature of each straight segment between these points, from the
// last segment to the first. Working from that end makes the inner loops long and contiguous.
//
// A step v has the signature exp(v), so by Horner's rule level k of the product exp(v) S is
// S[k] + v (S[k - 1] + v/2 (S[k - 2] + … + v/k S[0])).
//
// Prepending a path in pieces does just the same arithmetic as prepending it whole.
pub simd fn Tensor.prepend_path(edit self, samples: [T], later: ProofOnly<List<Step>>) {
  spec steps = steps_between(points_in(samples, old @channels)) + later

  proved require samples.size >= @channels, @is_signature_of(later)

  claim @has_shape_of(old self) and @is_signature_of(steps)

  channels = @channels
  depth = @depth()

  // shares[n] is v/(n + 1), and partial[j] is the bracket above that begins with S[j].
  var shares = List.filled(depth, List.filled(channels, T.whole(0)))
  var partial = copy @levels[..depth]

  for point in reverse 1..samples.size / channels {
    // The levels hold the signature of the steps that are done.
    invariant every k in 0..depth + 1 {
      has_brackets(@levels[k], k, channels, steps[point - 1..], 1)
    }

    set_shares(edit shares, samples, point, channels)
    prepend_step(edit @levels, edit partial, shares, channels, proof_only(steps[point - 1..]))
  }
}

// Sets shares[n] to v/(n + 1), where v is the step that ends at this point.
inline fn set_shares<T: Scalar>(edit shares: [List<T>], samples: [T], point: Int, channels: Int) {
  spec v = steps_between(points_in(samples, channels))[point - 1]

  proved require channels >= 1, 1 <= point < samples.size / channels
  proved require every share in shares { share.size == channels }

  claim are_shares(shares, v, channels, channels)

  for channel in 0..channels {
    invariant are_shares(shares, v, channels, channel)

    at = point * channels + channel
    step = samples[at].minus(samples[at - channels])
    prove if T.is_exact() { step.exact() == along(v, channel) }
    for n in 0..shares.size {
      invariant every m in 0..n { is_share(shares[m][channel], v, channel, m + 1) }

      shares[n][channel] = step.over(n + 1)
    }
  }
}

// Takes the levels from the signature of steps[1..] to that of all the steps.
inline fn prepend_step<T: Scalar>(
  edit levels: [List<T>],
  edit partial: [List<T>],
  shares: [List<T>],
  channels: Int,
  steps: ProofOnly<List<Step>>,
) {
  proved require steps.size > 0, are_shares(shares, steps[0], channels, channels)
  proved require partial.size > 0, has_brackets(partial[0], 0, channels, [], 1), levels.size > 0
  proved require every k in 0..levels.size { has_brackets(levels[k], k, channels, steps[1..], 1) }

  claim identical(partial[0], old partial[0])
  claim every k in 0..levels.size { has_brackets(levels[k], k, channels, steps, 1) }

  // Each level is worked out from the old values of those below it, so the top one goes first.
  for k in reverse 1..levels.size {
    // The levels below k don't have the new step yet, and the rest do.
    invariant every j in 0..k { has_brackets(levels[j], j, channels, steps[1..], 1) }
    invariant every j in k..levels.size { has_brackets(levels[j], j, channels, steps, 1) }

    proof level_0_is_fixed(partial[0], channels, [], steps, k + 1)
    for j in 1..k {
      invariant has_brackets(partial[j - 1], j - 1, channels, steps, k - j + 2)

      set_outer(edit partial[j], levels[j], shares[k - j], partial[j - 1])
      proof next_bracket(partial[j], levels[j], shares[k - j], partial[j - 1], j, steps, k - j + 1)
    }

    spec before = levels[k]
    add_outer(edit levels[k], shares[0], partial[k - 1])
    proof next_bracket(levels[k], before, shares[0], partial[k - 1], k, steps, 1)
  }

  proof level_0_is_fixed(levels[0], channels, steps[1..], steps, 1)
}

// Adds left[u] * right[v] to the term of each word uv.
inline fn add_outer<T: Scalar>(edit out: [T], left: [T], right: [T]) {
  require out.size == left.size * right.size

  claim is_outer_sum(out, old out, left, right, out.size)

  for i, factor in left {
    invariant is_outer_sum(out, old out, left, right, i * right.size)
    invariant every at in i * right.size..out.size { identical(out[at], (old out)[at]) }

    edit row = out[i * right.size..(i + 1) * right.size]
    for j, x in right { row[j] = row[j].plus(factor.times(x)) }
  }
}

// The same, but it starts from `base` and overwrites `out`, which saves a pass to copy it.
inline fn set_outer<T: Scalar>(edit out: [T], base: [T], left: [T], right: [T]) {
  require out.size == left.size * right.size, base.size == out.size

  claim is_outer_sum(out, base, left, right, out.size)

  for i, factor in left {
    edit row = out[i * right.size..(i + 1) * right.size]
    base_row = base[i * right.size..(i + 1) * right.size]
    for j, x in right { row[j] = base_row[j].plus(factor.times(x)) }
  }
}
