part of series

// One step of the definition.
pub proof fn opens(steps: [Step], word: [Int], n: Int) {
  require n >= 1

  claim if word.size == 0 { bracket(steps, word, n) == whole(1) }
  claim if word.size > 0 and steps.size == 0 { bracket(steps, word, n) == whole(0) }
  claim if word.size > 0 and steps.size > 0 {
    bracket(steps, word, n) == term(steps[1..], word)
      .plus(along(steps[0], word[0]).over(n).times(bracket(steps, word[1..], n + 1)))
  }
}

// The sum, over the first `cuts` ways to cut the word in two, of the first part's bracket in one
// path times the second part's term in the next.
pub spec fn cut_sum(first: [Step], second: [Step], word: [Int], n: Int, cuts: Int) -> Rational {
  require n >= 1, cuts <= word.size + 1

  if cuts <= 0 { return whole(0) }
  cut_sum(first, second, word, n, cuts - 1)
    .plus(bracket(first, word[..cuts - 1], n).times(term(second, word[cuts - 1..])))
}

// Chen's identity, which for n = 1 says that joined paths have the product of their signatures.
pub proof fn chen(first: [Step], second: [Step], word: [Int], n: Int) {
  require n == 1 or (n > 1 and first.size > 0)
  decreases first.size + word.size

  claim bracket(first + second, word, n) == cut_sum(first, second, word, n, word.size + 1)

  opens(first + second, word, n)
  if first.size == 0 or word.size == 0 {
    only_first_cut_counts(first, second, word, n, word.size + 1)
    opens(second, word, 1)
    return
  }

  prove (first + second)[1..] == first[1..] + second
  chen(first[1..], second, word, 1)
  chen(first, second, word[1..], n + 1)
  cut_sum_opens(first, second, word, n, word.size + 1)
}

proof fn only_first_cut_counts(first: [Step], second: [Step], word: [Int], n: Int, cuts: Int) {
  require n >= 1, 1 <= cuts <= word.size + 1, first.size == 0 or cuts == 1

  claim cut_sum(first, second, word, n, cuts) == term(second, word)

  opens(first, word[..cuts - 1], n)
  zero_and_one(term(second, word[cuts - 1..]))
  zero_and_one(term(second, word))
  if cuts > 1 { only_first_cut_counts(first, second, word, n, cuts - 1) }
}

// The sum obeys the rule that defines a bracket.
proof fn cut_sum_opens(first: [Step], second: [Step], word: [Int], n: Int, cuts: Int) {
  spec share = along(first[0], word[0]).over(n)

  require n >= 1, first.size > 0, word.size > 0, 1 <= cuts <= word.size + 1

  claim cut_sum(first, second, word, n, cuts) == cut_sum(first[1..], second, word, 1, cuts)
    .plus(share.times(cut_sum(first, second, word[1..], n + 1, cuts - 1)))

  if cuts == 1 {
    only_first_cut_counts(first, second, word, n, 1)
    only_first_cut_counts(first[1..], second, word, 1, 1)
    zero_and_one(share)
    zero_and_one(term(second, word))
    return
  }

  cut = cuts - 1
  cut_sum_opens(first, second, word, n, cut)
  opens(first, word[..cut], n)
  prove word[..cut][1..] == word[1..][..cut - 1] and word[cut..] == word[1..][cut - 1..]
  outer = term(first[1..], word[..cut])
  inner = bracket(first, word[..cut][1..], n + 1)
  later = term(second, word[cut..])
  outer_sum = cut_sum(first[1..], second, word, 1, cut)
  inner_sum = cut_sum(first, second, word[1..], n + 1, cut - 1)
  distributes(later, outer, share.times(inner))
  products_regroup(share, inner, later)
  distributes(share, inner_sum, inner.times(later))
  sums_interleave(
    outer_sum,
    share.times(inner_sum),
    outer.times(later),
    share.times(inner.times(later)),
  )
}
