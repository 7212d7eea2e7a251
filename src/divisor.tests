// The answers are proved. These tests are for what isn't: that a call ends, and doesn't panic.

fn matches_library(a: Nat, b: Nat) -> Bool {
  greatest_common(a, b) == a.gcd(b) and greatest_common(b, a) == a.gcd(b)
}

test "the divisor is the library's" (a: List<u64>, b: List<u64>, shared: List<u64>) {
  (x, y, factor) = (Nat.from_limbs(a), Nat.from_limbs(b), Nat.from_limbs(shared))
  expect matches_library(x, y)
  expect matches_library(x.mul(factor), y.mul(factor))
}

test "numbers at the edges of a word have the library's divisor" {
  edges = [0, 1, 62, 63, 64, 65, 126, 127, 128, 129, 192].flat_map(bits => {
    power = Nat.from_u64(1).shl(bits)
    below = power.checked_sub(Nat.from_u64(1)) else panic("a power of two is at least 1")
    [below, power, power.add(Nat.from_u64(1))].list()
  })

  for a in edges {
    for b in edges { expect matches_library(a, b) }
  }
}

// Quotients of 1 make the most steps, and huge ones can't be found from the leading bits.
test "any run of quotients leads back to the divisor" {
  quotients = each([1, 1], [1, 2], [1, 1 << 31], [1 << 30, 3], [1, Int.max_value()])
  common = Nat.from_u64(12)
  var x = copy common, y = Nat.zero()
  for step in 0..300 {
    (x, y) = (x.mul(Nat.from_u64(u64(quotients[step % 2]))).add(y), x)
    expect greatest_common(x, y) == common
  }
}
