// Greatest common divisors of big numbers. The library has one too, but it isn't proved, and `==`
// on fractions is only right if no common factor is ever missed.

part proofs/divisor

import big { Nat, limbs_value }

// Euclid's definition, for claims.
pub spec fn gcd(a: Int, b: Int) -> Int {
  opaque

  decreases b.abs()

  claim result >= 0 and (result == 0) == (a == 0 and b == 0)

  if b == 0 { a.abs() } else { gcd(b, a % b) }
}

// Returns the greatest common divisor.
pub fn greatest_common(a: Nat, b: Nat) -> Nat {
  claim result.value() == gcd(a.value(), b.value())

  if a.to_u64() is some(x) and b.to_u64() is some(y) { return Nat.from_u64(of_words(x, y)) }
  if a.compare(b) >= 0 { by_lehmer(a, b) } else { by_lehmer(b, a) }
}

// Stein's binary method, which is faster on one word than Euclid's.
fn of_words(a: u64, b: u64) -> u64 {
  claim result == gcd(a, b)

  proof euclid_step(a, b)
  if b == 0 { return a }

  // One division comes first, since a numerator is often far larger than its denominator.
  rest = a % b
  if rest == 0 { return b }

  (b_odd, b_twos) = split_twos(b)
  (rest_odd, rest_twos) = split_twos(rest)
  var x = b_odd, y = rest_odd
  while x != y {
    invariant x % 2 == 1 and y % 2 == 1 and gcd(x, y) == gcd(b_odd, rest_odd)

    (smaller, gap) = (min(x, y), max(x, y) - min(x, y))
    (gap_odd, gap_twos) = split_twos(gap)
    proof stein_step(x, y, gap_odd, gap_twos)
    (x, y) = (smaller, gap_odd)
  }

  proof euclid_step(x, x)
  proof euclid_step(x, 0)
  proof shared_twos(b_odd, b_twos, rest_odd, rest_twos)
  x * (u64(1) << min(b_twos, rest_twos))
}

// Returns (odd, twos), where n is odd * 2^twos.
inline fn split_twos(n: u64) -> (u64, Int) {
  proved require n > 0

  claim result.0 % 2 == 1 and 0 <= result.1 < 64 and result.0 << result.1 == n

  twos = n.trailing_zeros()
  (n >> twos, twos)
}

// Lehmer's method works out many of Euclid's steps from the numbers' leading bits, and then takes
// them all at once. The larger number goes first.
fn by_lehmer(a: Nat, b: Nat) -> Nat {
  claim result.value() == gcd(a.value(), b.value())

  var x = copy a, y = copy b
  loop {
    invariant gcd(x.value(), y.value()) == gcd(a.value(), b.value())

    if y.bit_length() > 64 and leading_steps(x, y) is some(steps) {
      proof steps_keep_divisor(x.value(), y.value(), steps.a, steps.b, steps.c, steps.d)
      (x, y) = steps.apply(x, y)
      continue
    }

    division = x.div_rem(y) else return x
    if y.to_u64() is some(small) and division.remainder.to_u64() is some(rest) {
      return Nat.from_u64(of_words(small, rest))
    }

    (x, y) = (y, division.remainder)
  }
}

// Some of Euclid's steps, which take (x, y) to (a x + b y, c x + d y).
type Steps { a: Int, b: Int, c: Int, d: Int }
  // They can be undone in whole numbers, so even a bad guess can't change the divisor.
  claim @a * @d - @b * @c == 1 or @a * @d - @b * @c == -1

// Returns the steps that the leading bits decide, if there are any. The test is Jebelean's.
fn leading_steps(x: Nat, y: Nat) -> Steps? {
  shift = max(x.bit_length() - 62, 0)
  var high = leading_bits(x, shift), low = leading_bits(y, shift)
  var a = 1, b = 0, c = 0, d = 1
  while low > 0 {
    // Each step flips this sign.
    invariant a * d - b * c == 1 or a * d - b * c == -1

    (quotient, rest) = (high / low, high % low)
    next_d = b - quotient * d
    if rest < next_d.abs() or low - rest < (next_d - d).abs() { break }
    (a, b, c, d) = (c, d, a - quotient * c, next_d)
    (high, low) = (low, rest)
  }

  if b == 0 { none } else { Steps { a, b, c, d } }
}

// This is n >> shift, for a result of up to 62 bits, and it doesn't allocate.
fn leading_bits(n: Nat, shift: Size) -> Int {
  (lower, upper) = (n.limbs.get(shift / 64) else 0, n.limbs.get(shift / 64 + 1) else 0)
  Int(((i128(upper) << 64) + lower) >> (shift % 64))
}

// Takes the steps in one pass over both numbers, and reuses their memory.
fn Steps.apply(self, take x: Nat, take y: Nat) -> (Nat, Nat) {
  claim result.0.value() == @a * x.value() + @b * y.value()
  claim result.1.value() == @c * x.value() + @d * y.value()

  spec x_value = x.value()
  spec y_value = y.value()
  var xs = take x.limbs, ys = take y.limbs
  while ys.size < xs.size {
    invariant limbs_value(ys) == y_value

    proof big.value_after_push(ys, 0)
    ys.push(0)
  }

  if ys.size > xs.size { panic("the larger number goes first") }
  spec old_xs = xs
  spec old_ys = ys
  var x_carry = 0, y_carry = 0
  for i in 0..xs.size {
    // The limbs from i on are untouched.
    invariant xs[i..] == old_xs[i..] and ys[i..] == old_ys[i..]

    // With its carry, each number's finished limbs are its sum over the old ones.
    invariant is_sum_so_far(xs[..i], x_carry, @a, old_xs, @b, old_ys)
      and is_sum_so_far(ys[..i], y_carry, @c, old_xs, @d, old_ys)

    (x_limb, next_x_carry) = limb_and_carry(i128(@a) * xs[i] + i128(@b) * ys[i] + x_carry)
    (y_limb, next_y_carry) = limb_and_carry(i128(@c) * xs[i] + i128(@d) * ys[i] + y_carry)
    proof one_more_limb(xs[..i], x_carry, @a, old_xs, @b, old_ys, x_limb, next_x_carry)
    proof one_more_limb(ys[..i], y_carry, @c, old_xs, @d, old_ys, y_limb, next_y_carry)
    xs[i] = x_limb
    ys[i] = y_limb
    (x_carry, y_carry) = (next_x_carry, next_y_carry)
  }

  if x_carry != 0 or y_carry != 0 { panic("Euclid's remainders shrink, and are never negative") }
  (trimmed(xs), trimmed(ys))
}

inline fn limb_and_carry(total: i128) -> (u64, Int) {
  claim result.0 + (result.1 << 64) == total

  (u64.wrap(total), Int(total >> 64))
}

inline fn trimmed(take limbs: List<u64>) -> Nat {
  claim result.value() == limbs_value(old limbs)

  while limbs.last() == 0 {
    proof big.prefix_value_step(limbs, limbs.size - 1)
    _ = limbs.pop()
  }

  Nat { limbs }
}
