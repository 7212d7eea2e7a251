// The test of whether a tensor is any path's signature.

part of tensor

// Whether some path has this signature, given that level 0 is 1 and that T never rounds.
//
// By Dynkin's criterion, that's so exactly when each level k of S * B is k times that of S, where B
// is S with each word turned into nested commutators. It costs a few products, and `log` followed
// by `exp` would cost far more.
pub fn Tensor.is_from_a_path(self) -> Bool {
  nested = List.filled_by(@levels.size, k => nested_commutators(@levels[k], k, @channels))
  product = @times(Tensor { channels: @channels, levels: nested })
  for k, level in @levels {
    if product.levels[k] != level.map(x => x.times(T.whole(k))) { return false }
  }

  true
}

// Turns each word abc… of a level into […[[a, b], c], …], where [u, c] is uc - cu. The empty word
// becomes zero.
fn nested_commutators<T: Scalar>(level: [T], length: Int, channels: Int) -> List<T> {
  claim result.size == level.size

  if length == 0 { return List.filled(level.size, T.whole(0)) }

  // Each pass takes in one more letter c, so the word cuv loses the term of ucv.
  var terms = copy level
  for done in 1..length {
    (heads, tails) = (channels.pow(done), channels.pow(length - done - 1))
    terms = List.filled_by(level.size, at => {
      (c, u, v) = (at / tails / heads, at / tails % heads, at % tails)
      terms[at].minus(terms[(u * channels + c) * tails + v])
    })
  }

  terms
}
