// What happens when a path is run backward.

part of series

pub proof fn retracing_cancels(steps: [Step]) {
  decreases steps.size

  claim are_alike(steps + backward(steps), []) and are_alike(backward(steps) + steps, [])

  if steps.size == 0 { return }

  (v, rest) = (steps[0], steps[1..])
  retracing_cancels(rest)

  // The first step is the last to be undone.
  prove backward(steps) == backward(rest) + [opposite(v)]
  step_cancels(v)

  alike_within([v], rest + backward(rest), [], [opposite(v)])
  alike_carries_over(steps + backward(steps), [v, opposite(v)], [])

  alike_within(backward(rest), [opposite(v), v], [], rest)
}

proof fn step_cancels(v: Step) {
  claim are_alike([v, opposite(v)], []) and are_alike([opposite(v), v], [])

  still = v.map(_ => whole(0))
  prove every i in 0..v.size {
    v[i].plus(opposite(v)[i]) == whole(0)
      and opposite(v)[i].plus(v[i]) == whole(0)
      and v[i].times(whole(0)) == whole(0)
      and whole(0).times(v[i]) == whole(0)
      and opposite(v)[i].times(whole(0)) == whole(0)
      and whole(0).times(opposite(v)[i]) == whole(0)
  } by {
    rational.cancels(v[i])
    zero_and_one(v[i])
  }

  standing_still_is_nothing(still)
  straight_steps_merge(v, opposite(v), still)
  straight_steps_merge(opposite(v), v, still)
}

pub proof fn standing_still_is_nothing(still: Step) {
  require every x in still { x == whole(0) }

  claim are_alike([still], [])
}

// Running a path backward reverses each word, and negates the odd levels.
pub proof fn backward_mirrors(steps: [Step], word: [Int]) {
  decreases steps.size

  claim term(backward(steps), word) == signed(term(steps, word.reversed()), word.size)

  if steps.size == 0 { return }

  (v, rest) = (steps[0], steps[1..])

  // The first step is the last to be undone.
  prove backward(steps) == backward(rest) + [opposite(v)] and steps == [v] + rest
  chen(backward(rest), [opposite(v)], word, 1)
  chen([v], rest, word.reversed(), 1)
  prove every cut in 0..word.size + 1 { mirrors(backward(rest), rest, word[..cut]) } by {
    backward_mirrors(rest, word[..cut])
  }

  cut_sum_mirrors(v, rest, word, word.size + 1)
  zero_and_one(term(backward(steps), word))
}

spec fn mirrors(back: [Step], steps: [Step], word: [Int]) -> Bool {
  term(back, word) == signed(term(steps, word.reversed()), word.size)
}

// The first cuts of a word are the last cuts of its mirror image.
proof fn cut_sum_mirrors(v: Step, rest: [Step], word: [Int], cuts: Int) {
  spec k = word.size
  spec mirror = word.reversed()

  require 0 <= cuts <= k + 1
  require every cut in 0..k + 1 { mirrors(backward(rest), rest, word[..cut]) }

  claim cut_sum(backward(rest), [opposite(v)], word, 1, cuts)
      .plus(signed(cut_sum([v], rest, mirror, 1, k + 1 - cuts), k))
    == signed(cut_sum([v], rest, mirror, 1, k + 1), k)

  if cuts == 0 {
    zero_and_one(signed(cut_sum([v], rest, mirror, 1, k + 1), k))
    return
  }

  cut = cuts - 1
  cut_sum_mirrors(v, rest, word, cut)
  segment_mirrors(v, word[cut..])
  prove mirrors(backward(rest), rest, word[..cut])
  prove word[..cut].reversed() == mirror[k - cut..] and word[cut..].reversed() == mirror[..k - cut]
  (head, tail) = (term([v], mirror[..k - cut]), term(rest, mirror[k - cut..]))
  done = cut_sum(backward(rest), [opposite(v)], word, 1, cut)
  left = cut_sum([v], rest, mirror, 1, k - cut)
  signs_multiply(tail, cut, head, k - cut)
  commutes(head, tail)
  rational.negates(left, head.times(tail))
  rational.sums_regroup(done, signed(head.times(tail), k), signed(left, k))
}

proof fn segment_mirrors(v: Step, word: [Int]) {
  decreases word.size

  claim mirrors([opposite(v)], [v], word)

  (k, mirror) = (word.size, word.reversed())
  if k == 0 { return }

  (last, shorter) = (along(v, word[k - 1]), term([v], mirror[1..]))
  segment_mirrors(v, word[..k - 1])
  segment_ends(opposite(v), word, 1)
  segment_peels(v, mirror, 1)
  divisor_comes_out(signed(last, 1), k, signed(shorter, k - 1))
  signs_multiply(last, 1, shorter, k - 1)
  rational.negates(whole(k), term([v], mirror))
  divides(signed(term([v], mirror), k), k)
}

// A segment's term is the product of its movements along the word's letters, over a factorial.
pub proof fn segment_ends(v: Step, word: [Int], n: Int) {
  spec last = along(v, word[word.size - 1]).over(word.size + n - 1)

  require n >= 1, word.size > 0
  decreases word.size

  claim horner_sum([v], word, n) == last.times(horner_sum([v], word[..word.size - 1], n))

  shorter = word[..word.size - 1]
  segment_opens(v, word, n)
  if word.size == 1 { return }

  segment_ends(v, word[1..], n + 1)
  segment_opens(v, shorter, n)
  factors_swap(along(v, word[0]).over(n), last, horner_sum([v], shorter[1..], n + 1))
}

proof fn signs_multiply(x: Rational, m: Int, y: Rational, n: Int) {
  require m >= 0, n >= 0

  claim signed(x, m).times(signed(y, n)) == signed(x.times(y), m + n)

  rational.negates(x, y)
}
