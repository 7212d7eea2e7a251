part of tensor

proof fn word_count_step(channels: Int, depth: Int) {
  require depth >= 0

  claim word_count(channels, depth + 1) == (word_count(channels, depth) + 1) * channels
}

proof fn word_count_grows(channels: Int, low: Int, high: Int) {
  require channels >= 1, 0 <= low <= high

  claim word_count(channels, high) >= word_count(channels, low) + high - low
  claim if channels == 1 { word_count(channels, high) == high }
}
