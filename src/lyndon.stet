// Lyndon words, which come before all of their own rotations in dictionary order. A signature's
// logarithm is fixed by its terms at these words, and those terms can be any numbers.

// Returns the Lyndon words of up to `depth` letters, with shorter ones first and then in dictionary
// order. This is Duval's algorithm.
pub fn words(channels: Int, depth: Int) -> List<List<Int>> {
  require channels >= 1, depth >= 1

  var found = List<List<Int>>(), word: List<Int> = [0]
  while not word.is_empty() {
    found.push(word)
    period = word.size
    while word.size < depth { word.push(word[word.size - period]) }
    while word.last() == channels - 1 { _ = word.pop() }
    if not word.is_empty() { word[word.size - 1] += 1 }
  }

  found.sort_by_int(each => each.size)
  found
}
