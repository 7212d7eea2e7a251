// Lyndon words, which come before all of their own rotations in dictionary order. A signature's
// logarithm is fixed by its terms at these words, and those terms can be any numbers.

// Returns the Lyndon words of up to `depth` letters, with shorter ones first and then in dictionary
// order. This is Duval's algorithm.
pub fn words(channels: Int, depth: Int) -> List<List<Int>> {
  require channels >= 1, depth >= 1

  if channels == 1 { return [[0]] }
  var found = List<List<Int>>(), word: List<Int> = [0]
  while not word.is_empty() {
    found.push(word)
    period = word.size
    while word.size < depth { word.push(word[word.size - period]) }
    while word.last() == channels - 1 { _ = word.pop() }
    if not word.is_empty() { word[word.size - 1] += 1 }
  }

  found.sort_by_int(each => each.size)
  found
}

// Returns the size of `words(channels, depth)` without listing them, so channels^depth has to fit
// in an Int. Each word of n letters is a rotation of a Lyndon word, repeated a whole number of
// times.
pub fn count(channels: Int, depth: Int) -> Int {
  require channels >= 1, depth >= 1

  if channels == 1 { return 1 }
  var by_length = List.filled(depth + 1, 0)
  for n in 1..=depth {
    var aperiodic = channels.pow(n)
    for period in 1..n {
      if n % period == 0 { aperiodic -= period * by_length[period] }
    }

    by_length[n] = aperiodic / n
  }

  by_length.sum()
}

// A sum of words of one length, as pairs of a word's position in its level and its multiple.
pub type Expansion = List<(Int, Int)>

// Calls `visit` with the index of each of `words(channels, depth)`, the word, and its standard
// bracket multiplied out. For example, 001 has the bracket [0, [0, 1]], which is 001 - 2 *
// 010 + 100. A bracket always has its own word once, and its other words come later in dictionary
// order.
pub fn each_bracket(channels: Int, depth: Int, visit: fn(Int, [Int], Expansion)) {
  for index, word in words(channels, depth) { visit(index, word, bracket(word, channels)) }
}

// The standard bracket cuts a word before its longest proper suffix that's a Lyndon word, which is
// also its least. The two parts are worked out afresh, since keeping every shorter word's bracket
// would take far more memory than the signature does.
fn bracket(word: [Int], channels: Int) -> Expansion {
  decreases word.size

  if word.size == 1 { return [(word[0], 1)] }

  var cut = 1
  for at in 2..word.size {
    if word[at..] < word[cut..] { cut = at }
  }

  // allow(deep-input): a Lyndon word has under 48 letters, or no list could hold its signature.
  (left, right) = (bracket(word[..cut], channels), bracket(word[cut..], channels))
  commutator(left, channels.pow(cut), right, channels.pow(word.size - cut))
}

// Returns left * right - right * left. Each comes with the size of its level.
fn commutator(left: Expansion, left_size: Int, right: Expansion, right_size: Int) -> Expansion {
  var total = Map<Int, Int>()
  for (u, m) in left {
    for (v, n) in right {
      total.get_or_insert(u * right_size + v, 0) += m * n
      total.get_or_insert(v * left_size + u, 0) -= m * n
    }
  }

  total.filter_map((position, multiple) => if multiple == 0 { none } else { (position, multiple) })
}
