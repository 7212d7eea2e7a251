part of signature

// A signature's logarithm, in as few numbers as can hold it. It has a term for each Lyndon word:
// first each channel's total movement, then the signed area of each pair, and then the higher ones.
pub type LogSignature<T: Scalar> {
  pub readonly channels: Int,
  pub readonly depth: Int,
  pub readonly terms: List<T>,
}
  claim @channels >= 1 and @terms.all(x => x.is_real())

LogSignature is Equal

// Returns the compact logarithm, which is the tensor logarithm's terms at the Lyndon words.
pub fn Signature.log(self) -> LogSignature<T> fails Problem {
  // One channel's only term is its movement, which the series would take depth^3 steps to find.
  full = if @channels() == 1 { @tensor } else { @tensor.log() }
  terms = lyndon.words(@channels(), @depth()).map(word => lyndon_term(full, word))
  if not terms.all(x => x.is_real()) { fail :overflow }
  LogSignature { channels: @channels(), depth: @depth(), terms }
}

// Returns the word that each term belongs to, such as [0], [1], [0, 1], [0, 0, 1], [0, 1, 1].
pub fn LogSignature.words(self) -> List<List<Int>> { lyndon.words(@channels, @depth) }

// Restores a logarithm from its terms. Any numbers will do, as long as there's one for each word.
pub fn LogSignature.new(channels: Int, depth: Int, take terms: List<T>) -> LogSignature<T>
    fails Problem {
  claim succeeds
    == (is_possible(channels, depth)
      and terms.size == lyndon.count(channels, depth)
      and terms.all(x => x.is_real()))
  claim if succeeds {
    result.channels == channels and result.depth == depth and identical(result.terms, terms)
  }

  _ = sizes.term_count(channels, depth)
  expected = lyndon.count(channels, depth)
  if terms.size != expected { fail :expected_terms(expected) }
  if terms.find_where(x => not x.is_real()) is some(at) { fail :not_finite(at) }
  LogSignature { channels, depth, terms }
}

// Returns the signature that has this logarithm.
//
// A deep signature is very sensitive to these terms, and rounding them spoils it. So with floats
// and two or more channels, a depth above 10 fails with `too_deep_for_floats`. Use fractions there,
// from the points onward, since turning a float logarithm into fractions keeps its rounding.
pub fn LogSignature.exp(self) -> Signature<T> fails Problem {
  claim (fails :too_deep_for_floats) == (T.limits_exp_depth and @channels >= 2 and @depth > 10)

  // With one channel, it's the signature of a segment, which is far quicker than the series.
  if @channels == 1 {
    return Signature.of(Polyline<T>.from_samples([T.whole(0), @terms[0]], 1), @depth)
  }

  if T.limits_exp_depth and @depth > max_float_exp_depth { fail :too_deep_for_floats }

  // The whole logarithm is a sum of brackets. Each is added in the amount that puts its own word's
  // term right, which can't disturb an earlier word. Level 0 plays no part.
  var full = Tensor<T>.one(@channels, @depth)
  lyndon.each_bracket(@channels, @depth, (index, word, expansion) => {
    full.add_words(word.size, expansion, @terms[index].minus(lyndon_term(full, word)))
  })

  checked(full.exp())
}

fn lyndon_term<T: Scalar>(full: Tensor<T>, word: [Int]) -> T {
  full.term(word) else panic("a Lyndon word is one of the signature's words")
}
