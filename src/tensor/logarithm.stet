// The logarithm of a tensor, and the way back from one.

part of tensor

// Returns the logarithm of a tensor 1 + x, which is x (1 + x (-1/2 + x (1/3 + …))). A partial sum
// is only worked out to the depth that can reach the result.
pub fn Tensor.log(self) -> Tensor<T> {
  claim result.has_shape_of(self)

  var levels = List<List<T>>()
  for n in reverse 0..@levels.size {
    invariant levels.size == @levels.size - n and has_level_sizes(levels, @channels)

    coefficient = if n == 0 {
      T.whole(0)
    } else {
      T.whole(if n % 2 == 1 { 1 } else { -1 }).over(n)
    }

    levels = @horner_step(coefficient, levels)
  }

  Tensor { channels: @channels, levels }
}

// Returns the exponential of x, which is 1 + x (1 + x/2 (1 + x/3 (1 + …))). Here x is this tensor
// without its level 0.
pub fn Tensor.exp(self) -> Tensor<T> {
  claim result.has_shape_of(self)

  var levels: List<List<T>> = [[T.whole(1)]]
  for n in reverse 1..@levels.size {
    invariant levels.size == @levels.size - n + 1 and has_level_sizes(levels, @channels)

    levels = @horner_step(T.whole(1), levels.map(level => level.map(x => x.over(n))))
  }

  Tensor { channels: @channels, levels }
}

// Returns constant + x * inner, to one more level than `inner` has, where x is this tensor without
// its level 0.
simd fn Tensor.horner_step(self, take constant: T, inner: [List<T>]) -> List<List<T>> {
  claim result.size == inner.size + 1 and has_level_sizes(result, @channels)

  var levels: List<List<T>> = [[constant]]
  for k in 1..inner.size + 1 {
    var level = List.filled(@levels[k].size, T.whole(0))
    for cut in 1..=k { add_outer(edit level, @levels[cut], inner[k - cut]) }
    levels.push(level)
  }

  levels
}

// Adds `amount` times a sum of words, each of which has `length` letters.
pub fn Tensor.add_words(edit self, length: Int, words: [(Int, Int)], amount: T) {
  claim @channels == old @channels and @levels.size == old @levels.size

  edit level = @levels[length]
  for (position, multiple) in words {
    level[position] = level[position].plus(amount.times(T.whole(multiple)))
  }
}
