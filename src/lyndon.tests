import ./model { Channels }

expect words(2, 3) == [[0], [1], [0, 1], [0, 0, 1], [0, 1, 1]]
expect words(1, 9) == [[0]]

type Length = Int where 1 <= it <= 6

test "Lyndon words come before all their rotations" (channels: Channels, depth: Length) {
  expect words(channels, depth) == model.all_words(channels, depth).filter(word => {
    var is_first = true
    for cut in 1..word.size { is_first = is_first and word < word[cut..] + word[..cut] }
    is_first
  })
}
