import ./fraction { Fraction }

fn exactly(x: F64) -> Fraction {
  Fraction.from_float(x) else panic("a test's floats are finite")
}

fn is_rounded_once(a: [F64], b: [F64]) -> Bool {
  var total = Fraction(0)
  for i, x in a { total = total.add(exactly(x).mul(exactly(b[i]))) }
  nearest = total.to_float() else return not exact_dot(a, b).is_finite()
  exact_dot(a, b) == nearest
}

// Every bit of this is set, so its square has the most bits that a product can have.
const nearly_one = 1.0 - F64.epsilon() / 2.0

// The first two products cancel but for the lowest bits of one, which are the first to be lost.
test "a product keeps its lowest bits at every scale" {
  for scale in -1074..=1024 {
    (x, y) = (nearly_one.ldexp(scale / 2), nearly_one.ldexp(scale - scale / 2))
    expect is_rounded_once([x, x * y], [y, -1.0])

    // If each product were rounded to the smallest float, many small losses would add up.
    expect is_rounded_once([x, x, x, x, x * y], [y, y, y, y, -4.0])
  }
}

test "a huge factor can meet a tiny one" {
  x = each(F64.max_value(), 1e300 / 3.0)
  y = each(5e-324, 1e-310 / 3.0, F64.smallest_normal() * nearly_one, 1.0 / 3.0, nearly_one)
  expect is_rounded_once([x, x * y], [y, -1.0])
  expect is_rounded_once([y, x * y], [x, -1.0])
}

test "a product may be just over the largest float, if the sum isn't" {
  (x, y) = ((1.0 + F64.epsilon()).ldexp(512), (1.0 - F64.epsilon()).ldexp(512))
  expect exact_dot([x, F64.max_value()], [y, -1.0]) > 0.0
  expect is_rounded_once([x, F64.max_value()], [y, -1.0])

  // These products are within a rounding of the largest float, on either side.
  factor = F64(each(3..40))
  expect is_rounded_once([F64.max_value() / factor, F64.max_value()], [factor, -1.0])
}

type Exponent = Int where -1074 <= it <= 960
data Factor { digits: Int, exponent: Exponent }

fn Factor.float(self) -> F64 { F64(@digits).ldexp(@exponent) }

test "products of any sizes are rounded once" (large: [[Factor; 2]], small: [[Factor; 2]]) {
  (a, b) = (large.map(pair => pair[0].float()), large.map(pair => pair[1].float()))
  (c, d) = (small.map(pair => pair[0].float()), small.map(pair => pair[1].float()))
  expect is_rounded_once(a, b)
  expect is_rounded_once(a + c + a, b + d + b.map(x => -x))
}
