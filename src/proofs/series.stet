part of series

// One step of the definition.
pub proof fn opens(steps: [Step], word: [Int], n: Int) {
  require n >= 1

  claim if word.size == 0 { horner_sum(steps, word, n) == whole(1) }
  claim if word.size > 0 and steps.size == 0 { horner_sum(steps, word, n) == whole(0) }
  claim if word.size > 0 and steps.size > 0 {
    horner_sum(steps, word, n) == term(steps[1..], word)
      .plus(along(steps[0], word[0]).over(n).times(horner_sum(steps, word[1..], n + 1)))
  }
}

// The sum, over the first `cuts` ways to cut the word in two, of the first part's Horner sum in
// one path times the second part's term in the next.
pub spec fn cut_sum(first: [Step], second: [Step], word: [Int], n: Int, cuts: Int) -> Rational {
  require n >= 1, cuts <= word.size + 1

  if cuts <= 0 { return whole(0) }
  cut_sum(first, second, word, n, cuts - 1)
    .plus(horner_sum(first, word[..cuts - 1], n).times(term(second, word[cuts - 1..])))
}

// Chen's identity, which for n = 1 says that joined paths have the product of their signatures.
pub proof fn chen(first: [Step], second: [Step], word: [Int], n: Int) {
  require n == 1 or (n > 1 and first.size > 0)
  decreases first.size + word.size

  claim horner_sum(first + second, word, n) == cut_sum(first, second, word, n, word.size + 1)

  if first.size == 0 or word.size == 0 {
    only_first_cut_counts(first, second, word, n, word.size + 1)
    return
  }

  chen(first[1..], second, word, 1)
  chen(first, second, word[1..], n + 1)
  cut_sum_opens(first, second, word, n, word.size + 1)
}

proof fn only_first_cut_counts(first: [Step], second: [Step], word: [Int], n: Int, cuts: Int) {
  require n >= 1, 1 <= cuts <= word.size + 1, first.size == 0 or cuts == 1

  claim cut_sum(first, second, word, n, cuts) == term(second, word)

  zero_and_one(term(second, word[cuts - 1..]))
  zero_and_one(term(second, word))
  if cuts > 1 { only_first_cut_counts(first, second, word, n, cuts - 1) }
}

// The sum obeys the rule that defines `horner_sum`.
proof fn cut_sum_opens(first: [Step], second: [Step], word: [Int], n: Int, cuts: Int) {
  spec share = along(first[0], word[0]).over(n)

  require n >= 1, first.size > 0, word.size > 0, 1 <= cuts <= word.size + 1

  claim cut_sum(first, second, word, n, cuts) == cut_sum(first[1..], second, word, 1, cuts)
    .plus(share.times(cut_sum(first, second, word[1..], n + 1, cuts - 1)))

  if cuts == 1 {
    zero_and_one(share)
    zero_and_one(term(second, word))
    return
  }

  cut = cuts - 1
  cut_sum_opens(first, second, word, n, cut)
  outer = term(first[1..], word[..cut])
  inner = horner_sum(first, word[..cut][1..], n + 1)
  later = term(second, word[cut..])
  outer_sum = cut_sum(first[1..], second, word, 1, cut)
  inner_sum = cut_sum(first, second, word[1..], n + 1, cut - 1)
  distributes(later, outer, share.times(inner))
  products_regroup(share, inner, later)
  distributes(share, inner_sum, inner.times(later))
  sums_interleave(
    outer_sum,
    share.times(inner_sum),
    outer.times(later),
    share.times(inner.times(later)),
  )
}

pub proof fn alike_at(a: [Step], b: [Step], letters: [Int]) {
  require are_alike(a, b)

  claim term(a, letters) == term(b, letters)
}

pub proof fn alike_carries_over(a: [Step], b: [Step], c: [Step]) {
  require are_alike(a, b), are_alike(b, c)

  claim are_alike(a, c)
}

// Part of a path can be swapped for another that has the same signature.
pub proof fn alike_within(before: [Step], a: [Step], b: [Step], after: [Step]) {
  require are_alike(a, b)

  claim are_alike(before + a + after, before + b + after)

  joins_are_alike(before, before, a, b)
  joins_are_alike(before + a, before + b, after, after)
}

proof fn joins_are_alike(a: [Step], like_a: [Step], b: [Step], like_b: [Step]) {
  require are_alike(a, like_a), are_alike(b, like_b)

  claim are_alike(a + b, like_a + like_b)

  prove every word: Word {
    term(a + b, word.letters) == term(like_a + like_b, word.letters)
  } by {
    chen(a, b, word.letters, 1)
    cut_sums_are_alike(a, like_a, b, like_b, word.letters, word.letters.size + 1)
  }
}

proof fn cut_sums_are_alike(
  a: [Step],
  like_a: [Step],
  b: [Step],
  like_b: [Step],
  word: [Int],
  cuts: Int,
) {
  require are_alike(a, like_a), are_alike(b, like_b), cuts <= word.size + 1

  claim cut_sum(a, b, word, 1, cuts) == cut_sum(like_a, like_b, word, 1, cuts)

  if cuts <= 0 { return }
  cut_sums_are_alike(a, like_a, b, like_b, word, cuts - 1)
}
