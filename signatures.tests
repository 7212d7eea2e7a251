import big { Integer }
import json { Json }
import math { tau }
import ./src/fixtures { bits }

expect term_count(2, 4) == 30 and term_count(10, 5) == 111_110 and term_count(1, 7) == 7
expect term_count(0, 1) fails :no_channels
expect term_count(1, 0) fails :no_depth

test "the count stops where a list does" {
  expect term_count(2, 47) == (1 << 48) - 2
  expect term_count(2, 48) fails :too_many_terms
}

fn signature_of(points: [List<F64>]) -> Signature<F64> {
  Signature.of(Polyline<F64>.new(points), depth: 3)
}

test "the README's example of comparing strokes gives what it says" {
  letters = [
    signature_of([[0.0, 1.0], [0.0, 0.0], [1.0, 0.0]]),
    signature_of([[0.0, 1.0], [1.0, 1.0], [0.4, 0.0]]),
    signature_of([[0.0, 1.0], [1.0, 1.0], [0.0, 0.0], [1.0, 0.0]]),
  ]

  stroke =
    signature_of([[5.0, 3.0], [5.4, 3.05], [5.95, 3.0], [5.5, 2.45], [5.05, 2.0], [6.0, 1.95]])
  expect letters.map(letter => stroke.squared_distance(letter).to_fixed(3)).join(" ")
    == "1.015 1.584 0.016"
}

test "the README's example of the other calls gives what it says" {
  path = Polyline<F64>.new([[0.0, 0.0], [2.0, 0.0], [2.0, 3.0]])
  whole = Signature.of(path, 2)
  expect "{whole.terms()}" == "[2, 3, 2, 6, 0, 4.5]"
  expect "{whole.log().terms}" == "[2, 3, 3]"

  beginning = Signature.of(Polyline<F64>.new([[0.0, 0.0], [2.0, 0.0]]), 2)
  expect "{whole.without_beginning(beginning).terms()}" == "[0, 3, 0, 0, 0, 4.5]"
  expect path.lead(0, 1)?.leader == 0
}

fn climbing_wave(i: Int) -> F64 {
  angle = tau * F64(i) / 50.0
  angle + angle.sin()
}

fn without_trend(points: [List<F64>]) -> List<List<F64>> {
  (first, last) = (points[0], points[points.size - 1])
  List.filled_by(points.size, i => {
    share = F64(i) / F64(max(points.size - 1, 1))
    List.filled_by(first.size, c => points[i][c] - share * (last[c] - first[c]))
  })
}

// Returns how many windows of width 100 each of the two channels leads.
fn windows_led(path: Polyline<F64>) -> (Int, Int) {
  leaders = window_leads(path, 100, 1, 0, 1).filter_map(window => window.value()?.leader)
  (leaders.count(leader => leader == 0), leaders.count(leader => leader == 1))
}

test "the README's example of a trend gives what it says" {
  points = List.filled_by(1_001, i => [climbing_wave(i), climbing_wave(i - 2)].list())
  climbing = Polyline<F64>.new(points)
  expect climbing.lead(0, 1)?.leader == 1 and climbing.lead(0, 1)?.area.to_fixed(2) == "15.67"
  expect windows_led(climbing) == (594, 307)

  level = Polyline<F64>.new(without_trend(points))
  expect level.lead(0, 1)?.leader == 0 and level.lead(0, 1)?.area.to_fixed(2) == "15.58"
  expect windows_led(level) == (901, 0)
}

type Phase = Int where 0 <= it < 50
type Delay = Int where 1 <= it <= 12

test "without its trend, a wave leads its delayed copy" (phase: Phase, delay: Delay, slope: i8) {
  points = List.filled_by(201, i => {
    [i + phase, i + phase - delay].list().map(at => climbing_wave(at) + F64(slope) * F64(at))
  })

  level = Polyline<F64>.new(without_trend(points))
  expect level.lead(0, 1)?.leader == 0 and windows_led(level) == (101, 0)
}

data Stored is Json { channels: Int, depth: Int, terms: List<F64> }

test "the README's example of storing gives what it says" {
  stroke = Polyline<F64>.new([[0.1, 0.7], [0.4, -0.2], [1.3, 0.9], [0.6, 0.3]])
  original = Signature.of(stroke, 12)
  text = json.encode(Stored {
    channels: original.channels(),
    depth: original.depth(),
    terms: original.terms(),
  })

  stored = json.decode<Stored>(text)
  restored = Signature<F64>.from_terms(stored.channels, stored.depth, stored.terms)
  expect restored == original
  expect bits(restored.terms()) == bits(original.terms())
}

data StoredExactly is Json { channels: Int, depth: Int, terms: List<(Text, Text)> }
type NotAFraction {}

fn store(signature: Signature<Fraction>) -> Text {
  json.encode(StoredExactly {
    channels: signature.channels(),
    depth: signature.depth(),
    terms: signature.terms().map(term => (term.numerator.decimal(), term.denominator.decimal())),
  })
}

// This allows as many digits as there are. For text from outside, pass a limit of your own.
fn parse_fraction(numerator: Str, denominator: Str) -> Fraction? {
  top = try Integer.parse_decimal(numerator, max_digits: numerator.size)
  bottom = try Integer.parse_decimal(denominator, max_digits: denominator.size)
  Fraction.from_integers(top, bottom)
}

fn restore(text: Str) -> Signature<Fraction> {
  stored = json.decode<StoredExactly>(text)
  terms = stored.terms.map(((top, bottom)) => parse_fraction(top, bottom) else fail NotAFraction {})
  Signature<Fraction>.from_terms(stored.channels, stored.depth, terms)
}

test "a long exact signature comes back when it's stored as the README says" {
  set_time_limit(120s)
  n = 1_000
  circle = Polyline<Fraction>.new(List.filled_by(n, k => {
    [Fraction(n * n - k * k, n * n + k * k), Fraction(2 * k * n, n * n + k * k)].list()
  }))

  original = Signature.of(circle, 3)
  expect original.terms().map(term => term.denominator.decimal().size).max() == 7_088
  expect restore(store(original)) == original
}

type Digits = Int where 0 <= it <= 12_000

test "an exact signature comes back whatever the length of its numbers" (
  factor: Int,
  top_digits: Digits,
  bottom_digits: Digits,
) {
  top = Integer.from_int(10).pow(top_digits).add_int(1).mul_int(factor)
  long =
    Fraction.from_integers(top, Integer.from_int(10).pow(bottom_digits)) else panic("it's above 0")
  original = Signature.of(Polyline<Fraction>.from_samples([Fraction(0), long], 1), 1)
  expect restore(store(original)) == original
}

test "the README's example of windows gives what it says" {
  points = List.filled_by(401, i => {
    (angle, delay) = (tau * F64(i) / 50.0, if i < 200 { 0.3 } else { -0.3 })
    [angle.sin(), (angle - delay).sin()].list()
  })

  recording = Polyline<F64>.new(points)
  whole = window_leads(recording, width: 100, stride: 100, a: 0, b: 1)
  expect whole.map(window => window.start) == [0, 100, 200, 300]
  expect whole.filter_map(window => window.value()?.leader) == [0, 0, 1, 1]

  windows = window_signatures(recording, width: 100, stride: 100, depth: 2)
  expect windows[0].value().squared_distance(windows[3].value()).to_fixed(1) == "27.4"

  var leads = SlidingLeads<F64>.new(channels: 2, width: 100, stride: 100, a: 0, b: 1)
  expect leads.feed(points[..150]) == whole[..1]
  expect leads.feed(points[150..300]) == whole[1..2]
  expect leads.feed(points[300..]) == whole[2..]
}
