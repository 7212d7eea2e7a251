// Two steps along one line have the signature of their sum. This is the binomial theorem, since
// exp(a) exp(b) = exp(a + b) if a and b commute.

part of series

// Whether a + b is c, and all three lie on one line.
pub spec fn is_straight(a: Step, b: Step, c: Step) -> Bool {
  a.size == c.size
    and b.size == c.size
    and (every i in 0..c.size { a[i].plus(b[i]) == c[i] })
    and every i in 0..c.size {
      every j in 0..c.size { a[i].times(c[j]) == c[i].times(a[j]) }
    }
}

pub proof fn straight_steps_merge(a: Step, b: Step, c: Step) {
  require is_straight(a, b, c)

  claim are_alike([a, b], [c])

  prove every word: Word { term([a, b], word.letters) == term([c], word.letters) } by {
    terms_merge(a, b, c, word.letters)
  }
}

// For a word of k letters, both terms are c[word[0]]/k times those for the rest of the word.
proof fn terms_merge(a: Step, b: Step, c: Step, word: [Int]) {
  require is_straight(a, b, c)

  claim term([a, b], word) == term([c], word)

  if word.size == 0 { return }
  terms_merge(a, b, c, word[1..])
  pair_peels(a, b, c, word, 1)
  segment_peels(c, word, 1)
  zero_and_one(term([b], word))
  zero_and_one(along(c, word[0]).times(term([c], word[1..])))
  divides(term([a, b], word), word.size)
  divides(term([c], word), word.size)
}

proof fn segment_opens(v: Step, word: [Int], n: Int) {
  require n >= 1, word.size > 0

  claim horner_sum([v], word, n)
    == along(v, word[0]).over(n).times(horner_sum([v], word[1..], n + 1))

  zero_and_one(along(v, word[0]).over(n).times(horner_sum([v], word[1..], n + 1)))
}

proof fn segment_peels(v: Step, word: [Int], n: Int) {
  require n >= 1, word.size > 0
  decreases word.size

  claim whole(word.size + n - 1).times(horner_sum([v], word, n))
    == along(v, word[0]).times(horner_sum([v], word[1..], n))

  first = along(v, word[0])
  segment_opens(v, word, n)
  if word.size == 1 {
    divides(first, n)
    products_regroup(whole(n), first.over(n), whole(1))
    return
  }

  second = along(v, word[1])
  segment_peels(v, word[1..], n + 1)
  segment_opens(v, word[1..], n)
  factors_swap(whole(word.size + n - 1), first.over(n), horner_sum([v], word[1..], n + 1))
  shares_swap(first, second, first, second, n, horner_sum([v], word[1..][1..], n + 1))
}

proof fn pair_peels(a: Step, b: Step, c: Step, word: [Int], n: Int) {
  require is_straight(a, b, c), n >= 1, word.size > 0
  decreases word.size

  claim whole(word.size + n - 1).times(horner_sum([a, b], word, n))
    == whole(n - 1)
      .times(term([b], word))
      .plus(along(c, word[0]).times(horner_sum([a, b], word[1..], n)))

  rest = word[1..]
  (a0, b0, c0) = (along(a, word[0]), along(b, word[0]), along(c, word[0]))
  (weight, inner) = (whole(word.size + n - 1), horner_sum([a, b], rest, n + 1))
  opens([a, b], rest, n)

  // What the first letter's share multiplies is known for the shorter word.
  deeper = if rest.size == 0 { whole(0) } else { horner_sum([a, b], rest[1..], n + 1) }
  letter = if rest.size == 0 { 0 } else { rest[0] }
  (a1, c1) = (along(a, letter), along(c, letter))
  (own, tail) = (term([b], rest), a1.over(n).times(deeper))
  prove weight.times(inner) == whole(n).times(own).plus(c1.times(deeper))
      and horner_sum([a, b], rest, n) == own.plus(tail) by {
    if rest.size > 0 {
      pair_peels(a, b, c, rest, n + 1)
    } else {
      opens([a, b], rest, n + 1)
      zero_and_one(c1)
      zero_and_one(a1.over(n))
      zero_and_one(whole(n))
      zero_and_one(own)
    }
  }

  straight_at(a, b, c, word[0], letter)
  prove weight.times(a0.over(n).times(inner)) == a0.times(own).plus(c0.times(tail)) by {
    factors_swap(weight, a0.over(n), inner)
    distributes(a0.over(n), whole(n).times(own), c1.times(deeper))
    factors_swap(a0.over(n), whole(n), own)
    products_regroup(whole(n), a0.over(n), own)
    divides(a0, n)
    shares_swap(a0, c1, c0, a1, n, deeper)
  }

  left_over = whole(n - 1).times(term([b], word))
  prove weight.times(term([b], word)) == left_over.plus(b0.times(own)) by {
    segment_peels(b, word, 1)
    rational.wholes_add(n - 1, word.size)
    distributes(term([b], word), whole(n - 1), whole(word.size))
  }

  distributes(weight, term([b], word), a0.over(n).times(inner))
  rational.sums_regroup(left_over, b0.times(own), a0.times(own).plus(c0.times(tail)))
  rational.sums_regroup(b0.times(own), a0.times(own), c0.times(tail))
  commutes(a0, b0)
  distributes(own, b0, a0)
  distributes(c0, own, tail)
}

proof fn straight_at(a: Step, b: Step, c: Step, i: Int, j: Int) {
  require is_straight(a, b, c)

  claim along(a, i).plus(along(b, i)) == along(c, i)
  claim along(a, i).times(along(c, j)) == along(c, i).times(along(a, j))

  zero_and_one(along(a, i))
  zero_and_one(along(c, i))
  zero_and_one(along(a, j))
  zero_and_one(along(c, j))
}

proof fn shares_swap(p: Rational, q: Rational, r: Rational, s: Rational, n: Int, x: Rational) {
  require n >= 1, p.times(q) == r.times(s)

  claim p.over(n).times(q.times(x)) == r.times(s.over(n).times(x))

  products_regroup(p.over(n), q, x)
  commutes(r, s.over(n))
  divisor_comes_out(s, n, r)
}
