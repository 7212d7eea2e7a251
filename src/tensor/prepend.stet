// The inner loop, which works a path's steps into a signature.

part of tensor

// Multiplies on the left by the signature of each straight segment between these points, from the
// last segment to the first. Working from that end makes the inner loops long and contiguous.
//
// A step v has the signature exp(v), so by Horner's rule level k of the product exp(v) S is
// S[k] + v (S[k - 1] + v/2 (S[k - 2] + … + v/k S[0])).
//
// Prepending a path in pieces does just the same arithmetic as prepending it whole.
pub simd fn Tensor.prepend_path(edit self, samples: [T], later: ProofOnly<List<Step>>) {
  spec steps = steps_between(points_in(samples, old @channels)) + later

  proved require samples.size >= @channels, @is_signature_of(later)

  claim @has_shape_of(old self) and @is_signature_of(steps)

  channels = @channels
  depth = @depth()

  // shares[n] is v/(n + 1), and partial[j] is the partial sum above that begins with S[j].
  var shares = List.filled(depth, List.filled(channels, T.whole(0)))
  var partial = copy @levels[..depth]

  for point in reverse 1..samples.size / channels {
    // The levels hold the signature of the steps that are done.
    invariant every k in 0..depth + 1 {
      has_horner_sums(@levels[k], k, channels, steps[point - 1..], 1)
    }

    set_shares(edit shares, samples, point, channels)
    prepend_step(edit @levels, edit partial, shares, channels, proof_only(steps[point - 1..]))
  }
}

// Sets shares[n] to v/(n + 1), where v is the step that ends at this point.
inline fn set_shares<T: Scalar>(edit shares: [List<T>], samples: [T], point: Int, channels: Int) {
  spec v = steps_between(points_in(samples, channels))[point - 1]

  proved require channels >= 1, 1 <= point < samples.size / channels
  proved require every share in shares { share.size == channels }

  claim are_shares(shares, v, channels, channels)

  for channel in 0..channels {
    invariant are_shares(shares, v, channels, channel)

    at = point * channels + channel
    step = samples[at].minus(samples[at - channels])
    prove if T.is_exact() { step.exact() == along(v, channel) }
    for n in 0..shares.size {
      invariant every m in 0..n { is_share(shares[m][channel], v, channel, m + 1) }

      shares[n][channel] = step.over(n + 1)
    }
  }
}

// Takes the levels from the signature of steps[1..] to that of all the steps.
inline fn prepend_step<T: Scalar>(
  edit levels: [List<T>],
  edit partial: [List<T>],
  shares: [List<T>],
  channels: Int,
  steps: ProofOnly<List<Step>>,
) {
  proved require steps.size > 0, are_shares(shares, steps[0], channels, channels)
  proved require partial.size > 0, has_horner_sums(partial[0], 0, channels, [], 1), levels.size > 0
  proved require every k in 0..levels.size {
    has_horner_sums(levels[k], k, channels, steps[1..], 1)
  }

  claim identical(partial[0], old partial[0])
  claim every k in 0..levels.size { has_horner_sums(levels[k], k, channels, steps, 1) }

  // Each level is worked out from the old values of those below it, so the top one goes first.
  for k in reverse 1..levels.size {
    // The levels below k don't have the new step yet, and the rest do.
    invariant every j in 0..k { has_horner_sums(levels[j], j, channels, steps[1..], 1) }
    invariant every j in k..levels.size { has_horner_sums(levels[j], j, channels, steps, 1) }

    proof level_0_is_fixed(partial[0], channels, [], steps, k + 1)
    for j in 1..k {
      invariant has_horner_sums(partial[j - 1], j - 1, channels, steps, k - j + 2)

      set_outer(edit partial[j], levels[j], shares[k - j], partial[j - 1])
      proof next_horner_sum(
        partial[j],
        levels[j],
        shares[k - j],
        partial[j - 1],
        j,
        steps,
        k - j + 1,
      )
    }

    spec before = levels[k]
    add_outer(edit levels[k], shares[0], partial[k - 1])
    proof next_horner_sum(levels[k], before, shares[0], partial[k - 1], k, steps, 1)
  }

  proof level_0_is_fixed(levels[0], channels, steps[1..], steps, 1)
}

// This is `add_outer`, but it starts from `base` and overwrites `out`, which saves a pass to copy
// it.
inline fn set_outer<T: Scalar>(edit out: [T], base: [T], left: [T], right: [T]) {
  require out.size == left.size * right.size, base.size == out.size

  claim is_outer_sum(out, base, left, right, out.size)

  for i, factor in left {
    edit row = out[i * right.size..(i + 1) * right.size]
    base_row = base[i * right.size..(i + 1) * right.size]
    for j, x in right { row[j] = base_row[j].plus(factor.times(x)) }
  }
}
