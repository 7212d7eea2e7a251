// How many terms a signature has, and so which channels and depths it can have.

import ./problem { Problem }

// The number of words that have 1 to `depth` letters.
pub spec fn word_count(channels: Int, depth: Int) -> Int {
  if depth <= 0 { 0 } else { word_count(channels, depth - 1) + channels.power(depth) }
}

// Whether a signature can have these sizes.
pub spec fn is_possible(channels: Int, depth: Int) -> Bool {
  channels >= 1 and depth >= 1 and word_count(channels, depth) < Size.max_items()
}

// Returns how many terms a signature has, which is channels + channels^2 + … + channels^depth.
pub fn term_count(channels: Int, depth: Int) -> Size fails Problem {
  claim succeeds == is_possible(channels, depth)
  claim if succeeds { result == word_count(channels, depth) }

  if channels < 1 { fail :no_channels }
  if depth < 1 { fail :no_depth }
  proof word_count_grows(channels, 0, depth)
  if depth >= Size.max_items() { fail :too_many_terms }
  if channels == 1 { return depth }

  var count = 0
  for done in 0..depth {
    invariant count == word_count(channels, done) and count < Size.max_items()

    proof word_count_step(channels, done)
    proof word_count_grows(channels, done + 1, depth)
    count = (count + 1).checked_mul(channels) else fail :too_many_terms
    if count >= Size.max_items() { fail :too_many_terms }
  }

  count
}

proof fn word_count_step(channels: Int, depth: Int) {
  require depth >= 0

  claim word_count(channels, depth + 1) == (word_count(channels, depth) + 1) * channels
}

pub proof fn word_count_grows(channels: Int, low: Int, high: Int) {
  require channels >= 1, 0 <= low <= high

  claim word_count(channels, high) >= word_count(channels, low) + high - low
  claim if channels == 1 { word_count(channels, high) == high }
}
