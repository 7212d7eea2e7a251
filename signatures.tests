import json { Json }
import math { tau }

expect term_count(2, 4) == 30 and term_count(10, 5) == 111_110 and term_count(1, 7) == 7
expect term_count(0, 1) fails :no_channels
expect term_count(1, 0) fails :no_depth

test "the count stops where a list does" {
  expect term_count(2, 47) == (1 << 48) - 2
  expect term_count(2, 48) fails :too_many_terms
}

test "the README's example gives what it says" {
  path = Polyline<F64>.new([[0.0, 0.0], [2.0, 0.0], [2.0, 3.0]])
  whole = Signature.of(path, 2)
  expect "{whole.terms()}" == "[2, 3, 2, 6, 0, 4.5]"
  expect "{whole.log().terms}" == "[2, 3, 3]"

  beginning = Signature.of(Polyline<F64>.new([[0.0, 0.0], [2.0, 0.0]]), 2)
  expect "{whole.without_beginning(beginning).terms()}" == "[0, 3, 0, 0, 0, 4.5]"
  expect path.lead(0, 1)?.leader == 0
}

data Stored is Json { channels: Int, depth: Int, terms: List<F64> }

test "the README's example of storing gives what it says" {
  stroke = Polyline<F64>.new([[0.1, 0.7], [0.4, -0.2], [1.3, 0.9], [0.6, 0.3]])
  original = Signature.of(stroke, 12)
  text = json.encode(Stored {
    channels: original.channels(),
    depth: original.depth(),
    terms: original.terms(),
  })

  stored = json.decode<Stored>(text)
  restored = Signature<F64>.from_terms(stored.channels, stored.depth, stored.terms)
  expect restored == original
  expect restored.terms().map(x => x.bits()) == original.terms().map(x => x.bits())
}

test "the README's example of windows gives what it says" {
  points = List.filled_by(401, i => {
    (angle, delay) = (tau * F64(i) / 50.0, if i < 200 { 0.3 } else { -0.3 })
    [angle.sin(), (angle - delay).sin()].list()
  })

  recording = Polyline<F64>.new(points)
  whole = window_leads(recording, width: 100, stride: 100, a: 0, b: 1)
  expect whole.map(window => window.start) == [0, 100, 200, 300]
  expect whole.filter_map(window => window.value()?.leader) == [0, 0, 1, 1]

  windows = window_signatures(recording, width: 100, stride: 100, depth: 2)
  expect windows[0].value().squared_distance(windows[3].value()).to_fixed(1) == "27.4"

  var leads = SlidingLeads<F64>.new(channels: 2, width: 100, stride: 100, a: 0, b: 1)
  expect leads.feed(points[..150]) == whole[..1]
  expect leads.feed(points[150..300]) == whole[1..2]
  expect leads.feed(points[300..]) == whole[2..]
}
