expect term_count(2, 4) == 30 and term_count(10, 5) == 111_110 and term_count(1, 7) == 7
expect term_count(0, 1) fails :no_channels
expect term_count(1, 0) fails :no_depth

test "the count stops where a list does" {
  expect term_count(2, 47) == (1 << 48) - 2
  expect term_count(2, 48) fails :too_many_terms
}

test "the README's example gives what it says" {
  path = Polyline<F64>.new([[0.0, 0.0], [2.0, 0.0], [2.0, 3.0]])
  whole = Signature.of(path, 2)
  expect "{whole.terms()}" == "[2, 3, 2, 6, 0, 4.5]"
  expect "{whole.log().terms}" == "[2, 3, 3]"

  beginning = Signature.of(Polyline<F64>.new([[0.0, 0.0], [2.0, 0.0]]), 2)
  expect "{whole.without_beginning(beginning).terms()}" == "[0, 3, 0, 0, 0, 4.5]"
  expect path.lead(0, 1)?.leader == 0
}
