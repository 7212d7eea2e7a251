// Checks windows on a recording of 200,001 points, given whole and fed a point at a time.
import signatures {
  Lead, Polyline, Problem, SlidingLeads, SlidingSignatures, Window, window_leads, window_signatures,
}
import ./checks { check, in_ten_seconds }

const wide = 50_000

fn one_at_a_time<A: Owned>(
  points: [List<F64>],
  feed: fn([List<F64>]) -> List<Window<A>> fails Problem,
) -> List<Window<A>> {
  var windows = List<Window<A>>()
  for piece in points.chunks(1) { windows.append(feed(piece)) }
  windows
}

fn narrow_signatures(points: [List<F64>]) {
  windows = window_signatures(Polyline<F64>.new(points), 10, 1, 4)
  check(windows.size == 199_991, "each narrow window is given")
  for window in windows {
    term = window.value().term([0, 0, 0, 0]) else panic("the depth is 4")
    check(term.is_near(10_000.0 / 24.0, 1e-9), "a late window is as accurate as an early one")
  }
}

fn wide_signatures(points: [List<F64>]) {
  path = Polyline<F64>.new(points)
  whole = in_ten_seconds("the signatures", () => window_signatures(path, wide, 1, 4))
  check(whole.size == 150_001, "each wide window has a signature")
  for at, window in whole {
    check(window.start == at, "windows come in order")
    check(window.value().term([0]) == F64(wide), "channel 0 moves by the width")
  }

  var sliding = SlidingSignatures<F64>.new(2, wide, 1, 4)
  fed = in_ten_seconds("fed signatures", () => one_at_a_time(points, piece => sliding.feed(piece)))
  check(fed == whole, "feeding gives the same signatures")
}

fn wide_leads(points: [List<F64>]) {
  path = Polyline<F64>.new(points)
  whole = in_ten_seconds("the leads", () => window_leads(path, wide, 1, 0, 1))
  check(whole.size == 150_001, "each wide window has an answer")
  check(whole[0].value() is none, "the first window has no lead")
  last = Lead { leader: 0, follower: 1, area: 25_000.5 }
  check(whole[150_000].value() == last, "channel 0 leads in the last window")
  for start in 0..whole.size by 997 {
    own = Polyline<F64>.new(points[start..=start + wide]).lead(0, 1)
    check(whole[start].value() == own, "a window has the lead of its own points")
  }

  var sliding = SlidingLeads<F64>.new(2, wide, 1, 0, 1)
  fed = in_ten_seconds("fed leads", () => one_at_a_time(points, piece => sliding.feed(piece)))
  check(fed == whole, "feeding gives the same leads")
}

fn main() {
  points = List.filled_by(200_001, i => [F64(i), F64(i % 7)].list())
  narrow_signatures(points)
  wide_signatures(points)
  wide_leads(points)
}
