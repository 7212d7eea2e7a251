part of tensor

// Whether the first `done` terms are base[uv] + left[u] * right[v].
spec fn is_outer_sum<T: Scalar>(out: [T], base: [T], left: [T], right: [T], done: Int) -> Bool {
  out.size == left.size * right.size
    and base.size == out.size
    and done <= out.size
    and if T.is_exact() {
      every at in 0..done {
        out[at].exact() == base[at].exact()
          .plus(left[at / right.size].exact().times(right[at % right.size].exact()))
      }
    }
}

// Whether shares[n] holds step/(n + 1), in the first `done` channels.
spec fn are_shares<T: Scalar>(shares: [List<T>], step: Step, channels: Int, done: Int) -> Bool {
  done <= channels and every n, share in shares {
    share.size == channels and every c in 0..done { is_share(share[c], step, c, n + 1) }
  }
}

spec fn is_share<T: Scalar>(x: T, step: Step, channel: Int, n: Int) -> Bool {
  n >= 1 and if T.is_exact() { x.exact() == along(step, channel).over(n) }
}

proof fn level_0_is_fixed<T: Scalar>(
  level: [T],
  channels: Int,
  steps: [Step],
  others: [Step],
  n: Int,
) {
  require has_horner_sums(level, 0, channels, steps, 1), n >= 1

  claim has_horner_sums(level, 0, channels, others, n)
}

proof fn next_horner_sum<T: Scalar>(
  out: [T],
  base: [T],
  share: [T],
  inner: [T],
  length: Int,
  steps: [Step],
  n: Int,
) {
  spec channels = share.size

  require length >= 1, n >= 1, steps.size > 0, every c, x in share { is_share(x, steps[0], c, n) }
  require has_horner_sums(base, length, channels, steps[1..], 1)
  require has_horner_sums(inner, length - 1, channels, steps, n + 1)
  require is_outer_sum(out, base, share, inner, out.size)

  claim has_horner_sums(out, length, channels, steps, n)

  if not T.is_exact() { return }
  prove every at in 0..out.size {
    out[at].exact() == horner_sum(steps, word_at(at, length, channels), n)
  } by {
    words.cuts_by_division(at, length, 1, channels)
    prove word_at(at / inner.size, 1, channels) == [at / inner.size]
  }
}

// Whether this is level k of the product, counting only the first `cuts` ways to cut each word.
pub spec fn has_products<T: Scalar>(
  level: [T],
  left: Tensor<T>,
  right: Tensor<T>,
  k: Int,
  cuts: Int,
) -> Bool {
  require left.has_shape_of(right), 0 <= k < left.levels.size, cuts <= k + 1

  level.size == left.channels.power(k)
    and if T.is_exact() {
      every at, x in level { x.exact() == product_term(left, right, k, at, cuts) }
    }
}

pub spec fn product_term<T: Scalar>(
  left: Tensor<T>,
  right: Tensor<T>,
  k: Int,
  at: Int,
  cuts: Int,
) -> Rational {
  require left.has_shape_of(right),
    0 <= k < left.levels.size,
    cuts <= k + 1,
    0 <= at < left.channels.power(k)

  if cuts <= 0 { return rational.whole(0) }
  (heads, tails) = (left.levels[cuts - 1], right.levels[k - (cuts - 1)])
  proof words.cuts_by_division(at, k, cuts - 1, left.channels)
  product_term(left, right, k, at, cuts - 1)
    .plus(heads[at / tails.size].exact().times(tails[at % tails.size].exact()))
}

// The product of two paths' signatures is the signature of one followed by the other.
pub proof fn product_joins<T: Scalar>(
  product: Tensor<T>,
  left: Tensor<T>,
  right: Tensor<T>,
  first: [Step],
  second: [Step],
) {
  require product.is_product_of(left, right),
    left.is_signature_of(first),
    right.is_signature_of(second)

  claim product.is_signature_of(first + second)

  prove every k, level in product.levels {
    has_horner_sums(level, k, left.channels, first + second, 1)
  } by {
    if T.is_exact() {
      prove every at, x in level {
        x.exact() == horner_sum(first + second, word_at(at, k, left.channels), 1)
      } by {
        product_is_cut_sum(left, right, first, second, k, at, k + 1)
        series.chen(first, second, word_at(at, k, left.channels), 1)
      }
    }
  }
}

proof fn product_is_cut_sum<T: Scalar>(
  left: Tensor<T>,
  right: Tensor<T>,
  first: [Step],
  second: [Step],
  k: Int,
  at: Int,
  cuts: Int,
) {
  require T.is_exact(),
    left.has_shape_of(right),
    left.is_signature_of(first),
    right.is_signature_of(second)
  require 0 <= k < left.levels.size, cuts <= k + 1, 0 <= at < left.channels.power(k)

  claim product_term(left, right, k, at, cuts)
    == series.cut_sum(first, second, word_at(at, k, left.channels), 1, cuts)

  if cuts <= 0 { return }
  product_is_cut_sum(left, right, first, second, k, at, cuts - 1)
  words.cuts_by_division(at, k, cuts - 1, left.channels)
  width = left.channels.power(k - (cuts - 1))
  term_is_known(left, first, cuts - 1, at / width)
}

pub proof fn term_is_known<T: Scalar>(signature: Tensor<T>, steps: [Step], k: Int, at: Int) {
  require T.is_exact(), signature.is_signature_of(steps)
  require 0 <= k < signature.levels.size, 0 <= at < signature.channels.power(k)

  claim signature.levels[k][at].exact() == series.term(steps, word_at(at, k, signature.channels))
}

pub proof fn is_also_of<T: Scalar>(signature: Tensor<T>, steps: [Step], others: [Step]) {
  require signature.is_signature_of(steps), series.are_alike(steps, others)

  claim signature.is_signature_of(others)
}

// The antipode of a path's signature is the signature of the path run backward.
pub proof fn antipode_reverses<T: Scalar>(
  antipode: Tensor<T>,
  signature: Tensor<T>,
  steps: [Step],
) {
  spec back = series.backward(steps)
  spec channels = signature.channels

  require antipode.is_antipode_of(signature), signature.is_signature_of(steps)

  claim antipode.is_signature_of(back)

  prove every k, level in antipode.levels { has_horner_sums(level, k, channels, back, 1) } by {
    if T.is_exact() {
      prove every at, x in level { x.exact() == horner_sum(back, word_at(at, k, channels), 1) } by {
        series.backward_mirrors(steps, word_at(at, k, channels))
      }
    }
  }
}
