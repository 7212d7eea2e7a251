import ./fixtures { Channels }
import ./model

expect words(2, 3) == [[0], [1], [0, 1], [0, 0, 1], [0, 1, 1]]
expect words(1, 9) == [[0]]

type Length = Int where 1 <= it <= 6

test "Lyndon words come before all their rotations" (channels: Channels, depth: Length) {
  expect words(channels, depth) == model.all_words(channels, depth).filter(word => {
    var is_first = true
    for cut in 1..word.size { is_first = is_first and word < word[cut..] + word[..cut] }
    is_first
  })
}

test "the count is the number of words" {
  (channels, depth) = (each(1..=4), each(1..=8))
  expect count(channels, depth) == words(channels, depth).size
}

test "a bracket begins with its own word" {
  each_bracket(2, 10, (_, word, expansion) => {
    var position = 0
    for letter in word { position = 2 * position + letter }
    expect expansion.min() == (position, 1)
    if word == [0, 0, 1] {
      expect expansion.sorted() == [(0b001, 1), (0b010, -2), (0b100, 1)]
    }
  })
}
