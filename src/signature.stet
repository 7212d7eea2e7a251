part log_signature

import ./lyndon
import ./polyline { Polyline, check_overflow }
import ./problem { Problem, max_float_exp_depth }
import ./rational { Rational }
import ./scalar { Scalar }
import ./series { points_in, steps_between }
import ./sizes { is_possible }
import ./tensor { Tensor }

// The iterated integrals of a path, up to some depth. It has one term for each word, which is a
// list of 1 to `depth` channels.
pub type Signature<T: Scalar> { internal readonly tensor: Tensor<T> }
  claim @tensor.is_finite()

Signature is Equal

// Returns the signature of a path that doesn't move.
pub fn Signature.identity(channels: Int, depth: Int) -> Signature<T> fails Problem {
  claim if T.is_exact() { succeeds == is_possible(channels, depth) }
  claim if succeeds {
    result.channels() == channels and result.depth() == depth and result.tensor.is_signature_of([])
  }

  checked(Tensor<T>.one(channels, depth))
}

// Returns a path's signature, with a term for each word of up to `depth` letters.
pub fn Signature.of(path: Polyline<T>, depth: Int) -> Signature<T> fails Problem {
  claim if T.is_exact() { succeeds == is_possible(path.channels, depth) }
  claim if succeeds {
    result.channels() == path.channels and result.depth() == depth
  }

  claim if succeeds {
    result.tensor.is_signature_of(steps_between(points_in(path.samples, path.channels)))
  }

  var tensor = Tensor<T>.one(path.channels, depth)
  tensor.prepend_path(path.samples, proof_only([]))
  checked(tensor)
}

// Restores a signature from its terms, in the order that `terms` lists them. No term is altered.
//
// With fractions, terms that no path has fail with `not_a_signature`, since `reversed` and `log`
// would give wrong answers for them. Floats aren't checked, as rounding leaves any of them a bit
// off.
pub fn Signature.from_terms(channels: Int, depth: Int, terms: [T]) -> Signature<T> fails Problem {
  spec is_well_formed = is_possible(channels, depth)
    and terms.size == sizes.word_count(channels, depth)
    and terms.all(x => x.is_real())

  claim if not is_well_formed { fails }
  claim if is_well_formed and T.whole(1).is_real() {
    succeeds or (T.never_rounds and (fails :not_a_signature))
  }

  claim if succeeds {
    result.channels() == channels and result.depth() == depth and identical(result.terms(), terms)
  }

  claim if succeeds { identical(result.tensor.levels[0], [T.whole(1)]) }

  expected = sizes.term_count(channels, depth)
  if terms.size != expected { fail :expected_signature_terms(expected) }
  if terms.find_where(x => not x.is_real()) is some(at) { fail :not_finite(at) }

  restored = Tensor<T>.from_terms(channels, depth, terms)
  if T.never_rounds and not restored.is_from_a_path() { fail :not_a_signature }
  checked(restored)
}

pub fn Signature.channels(self) -> Int { @tensor.channels }

pub fn Signature.depth(self) -> Int { @tensor.depth() }

// Returns one term. The word [1] gives channel 1's total movement, and [0, 1] measures how much
// channel 0 moved before channel 1. It's none if the word is longer than the depth, or has a letter
// that isn't a channel. The empty word gives 1.
pub fn Signature.term(self, word: [Int]) -> T? { @tensor.term(word) }

// Returns all the terms, with shorter words first and then in dictionary order, as in [0], [1],
// [0, 0], [0, 1], [1, 0], [1, 1]. The empty word is left out.
pub fn Signature.terms(self) -> List<T> { @tensor.levels[1..].flat_map(level => level) }

// Returns the signature of this path followed by the next, which is the product of the two. A
// signature doesn't record where its path was, so the next path starts where this one ends.
pub fn Signature.join(self, next: Signature<T>) -> Signature<T> fails Problem {
  claim if T.is_exact() { succeeds == @tensor.has_shape_of(next.tensor) }
  claim if succeeds { result.tensor.is_product_of(@tensor, next.tensor) }

  if not @tensor.has_shape_of(next.tensor) { fail :different_shapes }
  checked(@tensor.times(next.tensor))
}

// Returns the signature of the same path run backward, which is this one's inverse.
pub fn Signature.reversed(self) -> Signature<T> {
  claim result.tensor.is_antipode_of(@tensor)

  Signature { tensor: @tensor.antipode() }
}

// Returns the signature of what's left of this path after a known beginning. Nothing can tell
// whether the path did begin that way. If not, the result is for a path that undoes `beginning`
// and then follows this one.
pub fn Signature.without_beginning(self, beginning: Signature<T>) -> Signature<T> fails Problem {
  claim if T.is_exact() { succeeds == @tensor.has_shape_of(beginning.tensor) }
  claim if succeeds {
    result.tensor.is_product_of(beginning.reversed().tensor, @tensor)
  }

  beginning.reversed().join(self)
}

// Returns the sum of the squared differences of the terms, for comparing paths by shape. A term of
// k letters grows with the kth power of the path's size, so scale the paths alike first.
pub fn Signature.squared_distance(self, other: Signature<T>) -> T fails Problem {
  claim if succeeds {
    @tensor.has_shape_of(other.tensor)
      and result.is_real()
      and (not T.is_exact()
        or result.exact() == squared_gaps(@tensor, other.tensor, @tensor.levels.size, 0))
  } else {
    not (T.is_exact() and @tensor.has_shape_of(other.tensor))
  }

  if not @tensor.has_shape_of(other.tensor) { fail :different_shapes }

  var total = T.whole(0)
  for k, level in @tensor.levels {
    invariant if T.is_exact() { total.exact() == squared_gaps(@tensor, other.tensor, k, 0) }

    for position, x in level {
      invariant if T.is_exact() {
        total.exact() == squared_gaps(@tensor, other.tensor, k, position)
      }

      gap = x.minus(other.tensor.levels[k][position])
      total = total.plus(gap.times(gap))
    }
  }

  check_overflow(total)
  total
}

// The sum of the squared differences of all the terms before this position in level k.
internal spec fn squared_gaps<T: Scalar>(
  a: Tensor<T>,
  b: Tensor<T>,
  k: Int,
  position: Int,
) -> Rational {
  require a.has_shape_of(b), 0 <= k <= a.levels.size
  require position == 0 or (k < a.levels.size and 0 < position <= a.levels[k].size)
  decreases (k, position)

  if position == 0 {
    return if k == 0 { rational.whole(0) } else { squared_gaps(a, b, k - 1, a.levels[k - 1].size) }
  }

  gap = a.levels[k][position - 1].exact().minus(b.levels[k][position - 1].exact())
  squared_gaps(a, b, k, position - 1).plus(gap.times(gap))
}

// An infinity or a NaN spoils every sum and product that it enters, so one test at the end will do.
internal fn checked<T: Scalar>(take tensor: Tensor<T>) -> Signature<T> fails Problem {
  if not tensor.is_finite() { fail :overflow }
  Signature { tensor }
}
