part of divisor

// Returns (s, t), where s a + t b is the greatest common divisor.
pub spec fn bezout(a: Int, b: Int) -> (Int, Int) {
  opaque

  decreases b.abs()

  claim result.0 * a + result.1 * b == gcd(a, b)

  if b == 0 {
    return (if a < 0 { -1 } else { 1 }, 0)
  }

  (s, t) = bezout(b, a % b)
  (t, s - a / b * t)
}

// Returns what's left of a and b when they're divided by their greatest common divisor.
pub spec fn cofactors(a: Int, b: Int) -> (Int, Int) {
  opaque

  decreases b.abs()

  claim result.0 * gcd(a, b) == a and result.1 * gcd(a, b) == b

  if b == 0 {
    return (if a < 0 { -1 } else { 1 }, 0)
  }

  (p, q) = cofactors(b, a % b)
  (a / b * p + q, p)
}

proof fn euclid_step(a: Int, b: Int) {
  claim gcd(a, b) == if b == 0 { a.abs() } else { gcd(b, a % b) }
}

// Two numbers' divisor is at most that of any two sums of their multiples, unless both are zero.
proof fn divides_sums(x: Int, y: Int, a: Int, b: Int, c: Int, d: Int) {
  spec both = gcd(a * x + b * y, c * x + d * y)

  claim both == 0 or gcd(x, y) <= both

  (p, q) = cofactors(x, y)
  (s, t) = bezout(a * x + b * y, c * x + d * y)
  multiple = s * (a * p + b * q) + t * (c * p + d * q)
  prove both == multiple * gcd(x, y)
}

proof fn factor_is_smaller(whole: Int, multiple: Int, factor: Int) {
  require whole == multiple * factor, whole >= 0, factor >= 0

  claim whole == 0 or factor <= whole
}

proof fn steps_keep_divisor(x: Int, y: Int, a: Int, b: Int, c: Int, d: Int) {
  require a * d - b * c == 1 or a * d - b * c == -1

  claim gcd(a * x + b * y, c * x + d * y) == gcd(x, y)

  (u, v) = (a * x + b * y, c * x + d * y)
  divides_sums(x, y, a, b, c, d)
  if a * d - b * c == 1 {
    divides_sums(u, v, d, -b, -c, a)
  } else {
    divides_sums(u, v, -d, b, c, -a)
  }
}

proof fn order_is_ignored(a: Int, b: Int) { claim gcd(a, b) == gcd(b, a) }

pub proof fn signs_are_ignored(a: Int, b: Int) {
  claim gcd(a.abs(), b.abs()) == gcd(a, b)

  steps_keep_divisor(a, b, if a < 0 { -1 } else { 1 }, 0, 0, if b < 0 { -1 } else { 1 })
}

pub proof fn factor_comes_out(a: Int, b: Int, factor: Int) {
  require factor > 0

  claim gcd(a * factor, b * factor) == gcd(a, b) * factor

  (p, q) = cofactors(a, b)
  (s, t) = bezout(a, b)
  (scaled_p, scaled_q) = cofactors(a * factor, b * factor)
  (scaled_s, scaled_t) = bezout(a * factor, b * factor)
  factor_is_smaller(gcd(a * factor, b * factor), scaled_s * p + scaled_t * q, gcd(a, b) * factor)
  factor_is_smaller(gcd(a, b) * factor, s * scaled_p + t * scaled_q, gcd(a * factor, b * factor))
}

// Numbers have no common factor if a sum of their multiples is 1.
proof fn makes_one(a: Int, b: Int, s: Int, t: Int) {
  require s * a + t * b == 1

  claim gcd(a, b) == 1

  (p, q) = cofactors(a, b)
  factor_is_smaller(1, s * p + t * q, gcd(a, b))
}

// If two numbers have no common factor, nor do any factors of theirs.
pub proof fn factors_stay_coprime(a: Int, m: Int, b: Int, n: Int) {
  require gcd(a * m, b * n) == 1

  claim gcd(a, b) == 1 and gcd(b, a) == 1

  (s, t) = bezout(a * m, b * n)
  makes_one(a, b, s * m, t * n)
}

pub proof fn product_stays_coprime(a: Int, b: Int, c: Int) {
  require gcd(a, b) == 1, gcd(a, c) == 1

  claim gcd(a, b * c) == 1 and gcd(b * c, a) == 1

  (s, t) = bezout(a, b)
  (u, v) = bezout(a, c)
  makes_one(a, b * c, s + t * b * u, t * v)
  makes_one(b * c, a, t * v, s + t * b * u)
}

pub proof fn multiples_are_ignored(a: Int, b: Int, n: Int) {
  claim gcd(a + n * b, b) == gcd(a, b)

  steps_keep_divisor(a, b, 1, n, 0, 1)
}

proof fn twos_are_ignored(odd: Int, n: Int, twos: Int) {
  require odd > 0, odd % 2 == 1, twos >= 0

  claim gcd(odd, n << twos) == gcd(odd, n)

  if twos == 0 { return }
  half = n << (twos - 1)
  twos_are_ignored(odd, n, twos - 1)
  divides_sums(odd, half, 1, 0, 0, 2)
  divides_sums(odd, 2 * half, 1, 0, half, -(odd / 2))
}

proof fn stein_step(x: Int, y: Int, odd: Int, twos: Int) {
  require x > 0, y > 0, x % 2 == 1, y % 2 == 1, twos >= 0, odd << twos == max(x, y) - min(x, y)

  claim gcd(min(x, y), odd) == gcd(x, y)

  steps_keep_divisor(min(x, y), max(x, y), 1, 0, -1, 1)
  twos_are_ignored(min(x, y), odd, twos)
}

proof fn shared_twos(x: Int, m: Int, y: Int, n: Int) {
  require x > 0, y > 0, x % 2 == 1, y % 2 == 1, m >= 0, n >= 0

  claim gcd(x << m, y << n) == gcd(x, y) << min(m, n)

  if m <= n {
    shift_of_sum(n - m, m)
    factor_comes_out(x, y << (n - m), 1 << m)
    twos_are_ignored(x, y, n - m)
  } else {
    shift_of_sum(m - n, n)
    factor_comes_out(y, x << (m - n), 1 << n)
    order_is_ignored(x, y)
  }
}

// Whether these limbs and their carry are a xs + b ys, over as many limbs of each.
spec fn is_sum_so_far(done: [u64], carry: Int, a: Int, xs: [u64], b: Int, ys: [u64]) -> Bool {
  done.size <= min(xs.size, ys.size)
    and limbs_value(done) + big.place_value(2 * done.size) * carry
      == a * limbs_value(xs[..done.size]) + b * limbs_value(ys[..done.size])
}

proof fn one_more_limb(
  done: [u64],
  carry: Int,
  a: Int,
  xs: [u64],
  b: Int,
  ys: [u64],
  limb: u64,
  next_carry: Int,
) {
  require done.size < min(xs.size, ys.size), is_sum_so_far(done, carry, a, xs, b, ys)
  require limb + (next_carry << 64) == a * xs[done.size] + b * ys[done.size] + carry

  claim is_sum_so_far(done + [limb], next_carry, a, xs, b, ys)

  big.value_after_push(done, limb)
  big.prefix_value_step(xs, done.size)
  big.prefix_value_step(ys, done.size)
}
