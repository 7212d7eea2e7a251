part of tensor

proof fn word_count_step(channels: Int, depth: Int) {
  require depth >= 0

  claim word_count(channels, depth + 1) == (word_count(channels, depth) + 1) * channels
}

proof fn word_count_grows(channels: Int, low: Int, high: Int) {
  require channels >= 1, 0 <= low <= high

  claim word_count(channels, high) >= word_count(channels, low) + high - low
  claim if channels == 1 { word_count(channels, high) == high }
}

// Whether the first `done` terms are base[uv] + left[u] * right[v].
spec fn is_outer_sum<T: Scalar>(out: [T], base: [T], left: [T], right: [T], done: Int) -> Bool {
  out.size == left.size * right.size
    and base.size == out.size
    and done <= out.size
    and if T.is_exact() {
      every at in 0..done {
        out[at].exact() == base[at].exact()
          .plus(left[at / right.size].exact().times(right[at % right.size].exact()))
      }
    }
}

// Whether shares[n] holds step/(n + 1), in the first `done` channels.
spec fn are_shares<T: Scalar>(shares: [List<T>], step: Step, channels: Int, done: Int) -> Bool {
  done <= channels and every n, share in shares {
    share.size == channels and every c in 0..done { is_share(share[c], step, c, n + 1) }
  }
}

spec fn is_share<T: Scalar>(x: T, step: Step, channel: Int, n: Int) -> Bool {
  n >= 1 and if T.is_exact() { x.exact() == along(step, channel).over(n) }
}

proof fn level_0_is_fixed<T: Scalar>(
  level: [T],
  channels: Int,
  steps: [Step],
  others: [Step],
  n: Int,
) {
  require has_brackets(level, 0, channels, steps, 1), n >= 1

  claim has_brackets(level, 0, channels, others, n)
}

proof fn next_bracket<T: Scalar>(
  out: [T],
  base: [T],
  share: [T],
  inner: [T],
  length: Int,
  steps: [Step],
  n: Int,
) {
  spec channels = share.size

  require length >= 1, n >= 1, steps.size > 0, every c, x in share { is_share(x, steps[0], c, n) }
  require has_brackets(base, length, channels, steps[1..], 1)
  require has_brackets(inner, length - 1, channels, steps, n + 1)
  require is_outer_sum(out, base, share, inner, out.size)

  claim has_brackets(out, length, channels, steps, n)

  prove channels >= 1
  if not T.is_exact() { return }
  prove every at in 0..out.size {
    out[at].exact() == bracket(steps, word_at(at, length, channels), n)
  } by {
    word = word_at(at, length, channels)
    words.cuts_by_division(at, length, 1, channels)
    prove word_at(at / inner.size, 1, channels) == [at / inner.size]
    prove word[0] == at / inner.size
    series.opens(steps, word, n)
  }
}
