part of signature

// A signature's logarithm, in as few numbers as can hold it. It has a term for each Lyndon word:
// first each channel's total movement, then the signed area of each pair, and then the higher ones.
pub type LogSignature<T: Scalar> {
  pub readonly channels: Int,
  pub readonly depth: Int,
  pub readonly terms: List<T>,
}
  claim @terms.all(x => x.is_real())

LogSignature is Equal

pub fn Signature.log(self) -> LogSignature<T> fails Problem {
  full = @tensor.log()
  terms = lyndon.words(@channels(), @depth()).map(word => {
    full.term(word) else panic("a Lyndon word is one of the signature's words")
  })

  if not terms.all(x => x.is_real()) { fail :overflow }
  LogSignature { channels: @channels(), depth: @depth(), terms }
}

// Returns the word that each term belongs to, such as [0], [1], [0, 1], [0, 0, 1], [0, 1, 1].
pub fn LogSignature.words(self) -> List<List<Int>> { lyndon.words(@channels, @depth) }
