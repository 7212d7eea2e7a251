// What a signature's terms are, for claims. Here a path is a list of straight steps, a step has a
// number for each channel, and there's no limit on the depth.

part proofs/series, proofs/straight, proofs/backward

import ./rational {
  Rational, commutes, distributes, divides, divisor_comes_out, factors_swap, products_regroup,
  sums_interleave, whole, zero_and_one,
}
import ./scalar { Scalar }

pub type Step = List<Rational>

// Returns a word's term in the signature of the path that takes these steps.
pub spec fn term(steps: [Step], word: [Int]) -> Rational { horner_sum(steps, word, 1) }

spec data Word { letters: List<Int> }

// Whether two paths have the same signature, to every depth.
pub spec fn are_alike(a: [Step], b: [Step]) -> Bool {
  opaque

  every word: Word { term(a, word.letters) == term(b, word.letters) }
}

// A step v has the signature exp(v). So if the later steps have the signature S, the term of the
// word abc is S[abc] + v[a]/1 (S[bc] + v[b]/2 (S[c] + v[c]/3)). That's Horner's rule, and this is
// the partial sum there that divides by n.
pub spec fn horner_sum(steps: [Step], word: [Int], n: Int) -> Rational {
  opaque

  require n >= 1
  decreases steps.size + word.size

  if word.size == 0 { return whole(1) }
  if steps.size == 0 { return whole(0) }
  horner_sum(steps[1..], word, 1)
    .plus(along(steps[0], word[0]).over(n).times(horner_sum(steps, word[1..], n + 1)))
}

pub spec fn along(step: Step, channel: Int) -> Rational {
  if 0 <= channel < step.size { step[channel] } else { whole(0) }
}

// Returns the points of an interleaved recording.
pub spec fn points_in<T: Scalar>(samples: [T], channels: Int) -> [List<Rational>] {
  opaque

  require channels >= 1

  claim result.size == samples.size / channels
  claim every i in 0..result.size { result[i].size == channels }
  claim every i in 0..result.size {
    every c in 0..channels { result[i][c] == samples[i * channels + c].exact() }
  }

  range_list(0, samples.size / channels)
    .map(i => range_list(0, channels).map(c => samples[i * channels + c].exact()))
}

// Returns the steps from each point to the next.
pub spec fn steps_between(points: [List<Rational>]) -> [Step] {
  opaque

  claim result.size == max(points.size - 1, 0)
  claim every i in 0..result.size { result[i] == step_from(points[i], points[i + 1]) }

  range_list(0, points.size - 1).map(i => step_from(points[i], points[i + 1]))
}

pub spec fn step_from(start: List<Rational>, end: List<Rational>) -> Step {
  opaque

  claim result.size == start.size
  claim every c in 0..start.size { result[c] == along(end, c).minus(start[c]) }

  range_list(0, start.size).map(c => along(end, c).minus(start[c]))
}

// Returns the steps of the same path run backward.
pub spec fn backward(steps: [Step]) -> [Step] {
  opaque

  claim result.size == steps.size
  claim every i in 0..steps.size { result[i] == opposite(steps[steps.size - 1 - i]) }

  steps.reversed().map(step => opposite(step))
}

pub spec fn opposite(step: Step) -> Step {
  opaque

  claim result.size == step.size and every c in 0..step.size { result[c] == step[c].negated() }

  step.map(x => x.negated())
}

// Negates a term if its word has an odd number of letters.
pub spec fn signed(x: Rational, length: Int) -> Rational {
  if length % 2 == 0 { x } else { x.negated() }
}
