// Where each word is in its level, for claims.

// Returns the word of `length` letters that's at this position.
pub spec fn word_at(position: Int, length: Int, channels: Int) -> [Int] {
  opaque

  require channels >= 1

  claim result.size == max(length, 0)
  claim if position >= 0 { is_word(result, channels) }

  if length <= 0 { return [] }
  word_at(position / channels, length - 1, channels) + [position % channels]
}

pub spec fn position_of(word: [Int], channels: Int) -> Int {
  last = word.last() else return 0
  position_of(word[..word.size - 1], channels) * channels + last
}

// Returns the position of the word that has this one's letters in the opposite order.
pub spec fn mirror_of(position: Int, length: Int, channels: Int) -> Int {
  opaque

  require channels >= 1, length >= 0, position >= 0

  claim 0 <= result < channels.power(length)
  claim word_at(result, length, channels) == word_at(position, length, channels).reversed()

  mirror = word_at(position, length, channels).reversed()
  proof is_at_its_position(mirror, channels)
  position_of(mirror, channels)
}

pub spec fn is_word(word: [Int], channels: Int) -> Bool {
  every letter in word { 0 <= letter < channels }
}

pub proof fn is_at_its_position(word: [Int], channels: Int) {
  require channels >= 1, is_word(word, channels)

  claim 0 <= position_of(word, channels) < channels.power(word.size)
  claim word_at(position_of(word, channels), word.size, channels) == word

  last = word.last() else return
  is_at_its_position(word[..word.size - 1], channels)
  index_splits(position_of(word[..word.size - 1], channels), last, channels)
}

// Cutting a word in two divides its position by the size of the second part's level.
pub proof fn cuts_by_division(position: Int, length: Int, cut: Int, channels: Int) {
  spec word = word_at(position, length, channels)
  spec width = channels.power(length - cut)

  require channels >= 1, 0 <= cut <= length, 0 <= position < channels.power(length)

  claim channels.power(length) == channels.power(cut) * width
  claim 0 <= position / width < channels.power(cut)
  claim word[..cut] == word_at(position / width, cut, channels)
  claim word[cut..] == word_at(position % width, length - cut, channels)

  power_of_sum(channels, cut, length - cut)
  joins_by_position(position / width, cut, position % width, length - cut, channels)
}

proof fn joins_by_position(u: Int, m: Int, v: Int, n: Int, channels: Int) {
  require channels >= 1, u >= 0, m >= 0, n >= 0, 0 <= v < channels.power(n)
  decreases n

  claim word_at(u * channels.power(n) + v, m + n, channels)
    == word_at(u, m, channels) + word_at(v, n, channels)

  if n == 0 { return }
  joins_by_position(u, m, v / channels, n - 1, channels)
}
