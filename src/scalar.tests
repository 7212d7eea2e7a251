// Tests of the optional parts of `Scalar`, with scalars such as a caller would write.

import ./fixtures { bits, led_by, numbers, starts_and_terms, waves, whole_signature }
import ./polyline { Polyline }
import ./signature { LogSignature, Signature }
import ./sliding_leads { window_leads }
import ./sliding_signatures { window_signatures }

// It sets `never_rounds`, and has nothing else that's optional.
data OwnExact { value: Fraction }

OwnExact is Scalar {
  never_rounds = true

  fn whole(n: Int) -> OwnExact { OwnExact { value: Fraction(n) } }
  fn plus(self, other: OwnExact) -> OwnExact { OwnExact { value: @value.add(other.value) } }
  fn negated(self) -> OwnExact { OwnExact { value: @value.neg() } }
  fn times(self, other: OwnExact) -> OwnExact { OwnExact { value: @value.mul(other.value) } }
  fn over(self, divisor: Int) -> OwnExact { OwnExact { value: @value.div_int(divisor) } }
  fn exceeds(self, other: OwnExact) -> Bool { other.value.is_less(@value) }
  fn is_real(self) -> Bool { true }

  fn dot(a: [OwnExact], b: [OwnExact]) -> OwnExact {
    OwnExact { value: fraction.dot(a.map(x => x.value), b.map(x => x.value)) }
  }
}

test "a caller's scalar that never rounds has its terms checked when they're restored" {
  terms = numbers<OwnExact>("2, 2")
  expect Signature<OwnExact>.from_terms(1, 2, terms).terms() == terms
  expect Signature<OwnExact>.from_terms(1, 2, numbers<OwnExact>("2, 1")) fails :not_a_signature
}

test "a caller's exact scalar is rebuilt from a deep logarithm" {
  corner = whole_signature<OwnExact>([[0, 0], [2, 0], [2, 3]], 11)
  expect corner.log().exp() == corner
}

test "a caller's exact scalar has windows without a running sum" {
  path = Polyline<OwnExact>.new(
    List.filled_by(12, i => [i, i * i % 5].list().map(n => OwnExact.whole(n)))
  )
  expect starts_and_terms(window_signatures(path, 7, 3, 2)) == [
    (0, numbers<OwnExact>("7, 4, 49/2, 15, 13, 8")),
    (3, numbers<OwnExact>("7, -4, 49/2, -13, -15, 8")),
  ]

  (zero, one) = (OwnExact.whole(0), OwnExact.whole(1))
  expect window_leads(path, 7, 3, 0, 1, zero) == [led_by(0, 0, one), led_by(3, 0, one)]
}

// It sets `is_float`, and has nothing else that's optional.
data OwnFloat { value: F64 }

OwnFloat is Scalar {
  is_float = true

  fn whole(n: Int) -> OwnFloat { OwnFloat { value: F64(n) } }
  fn plus(self, other: OwnFloat) -> OwnFloat { OwnFloat { value: @value + other.value } }
  fn negated(self) -> OwnFloat { OwnFloat { value: 0.0 - @value } }
  fn times(self, other: OwnFloat) -> OwnFloat { OwnFloat { value: @value * other.value } }
  fn over(self, divisor: Int) -> OwnFloat { OwnFloat { value: @value / F64(divisor) } }
  fn exceeds(self, other: OwnFloat) -> Bool { @value > other.value }
  fn is_real(self) -> Bool { @value.is_finite() }

  fn dot(a: [OwnFloat], b: [OwnFloat]) -> OwnFloat {
    OwnFloat { value: F64.dot(a.map(x => x.value), b.map(x => x.value)) }
  }
}

test "a caller's scalar that says it's a float has a float's limit on exp" {
  log = LogSignature<OwnFloat>.new(2, 11, List.filled(412, OwnFloat.whole(0)))
  expect log.exp() fails :too_deep_for_floats
}

test "a caller's scalar that says it's a float takes long strides as a float does" {
  floats = Polyline<F64>.new(waves(60))
  path = Polyline<OwnFloat>.from_samples(floats.samples.map(value => OwnFloat { value }), 2)
  found = window_signatures(path, 23, 5, 3).flat_map(window => window.value().terms())
  expected = window_signatures(floats, 23, 5, 3).flat_map(window => window.value().terms())
  expect bits(found.map(x => x.value)) == bits(expected)
}
