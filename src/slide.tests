// Tests of feeding, for signatures and leads side by side.

import ./fixtures {
  OwnScalar, Recording, Stride, Width, bits, led_by, numbers, own, sevenths, short_recording,
  starts_and_terms, waves,
}
import ./fraction { Fraction }
import ./polyline { Lead, Polyline }
import ./signature { Signature }
import ./sliding_leads { SlidingLeads, window_leads }
import ./sliding_signatures { SlidingSignatures, window_signatures }

fn expect_the_short_recording_in_pieces<T: Scalar, A: Owned + Copy + Equal>(
  whole: [Window<A>],
  feed: fn([List<T>]) -> List<Window<A>> fails Problem,
) {
  points = short_recording<T>()
  expect feed(points[..2]).is_empty()
  expect feed([]).is_empty()
  expect feed(points[2..3]) == whole[..1]
  expect feed([points[3], [T.whole(4)]]) fails :uneven_point(4)
  expect feed(points[3..]) == whole[1..] and whole.size == 4
}

fn expect_both_jobs_in_pieces<T: Scalar>() {
  path = Polyline<T>.new(short_recording<T>())
  var signatures = SlidingSignatures<T>.new(2, 2, 1, 2), leads = SlidingLeads<T>.new(2, 2, 1, 0, 1)
  expect_the_short_recording_in_pieces<T, Signature<T>>(
    window_signatures(path, 2, 1, 2),
    piece => signatures.feed(piece),
  )

  expect_the_short_recording_in_pieces<T, Lead<T>?>(
    window_leads(path, 2, 1, 0, 1, T.whole(0)),
    piece => leads.feed(piece),
  )
}

test "each feed gives just the windows that it completes" {
  expect_both_jobs_in_pieces<F64>()
  expect_both_jobs_in_pieces<Fraction>()
  expect_both_jobs_in_pieces<OwnScalar>()
}

test "bad settings are refused before any points arrive" {
  bad = each(0, -1)
  expect SlidingSignatures<F64>.new(bad, 2, 1, 2) fails :no_channels
  expect SlidingSignatures<F64>.new(2, bad, 1, 2) fails :no_width
  expect SlidingSignatures<F64>.new(2, 2, bad, 2) fails :no_stride
  expect SlidingSignatures<F64>.new(2, 2, 1, bad) fails :no_depth
  expect SlidingLeads<F64>.new(bad, 2, 1, 0, 1) fails :no_channels
  expect SlidingLeads<F64>.new(2, bad, 1, 0, 1) fails :no_width
  expect SlidingLeads<F64>.new(2, 2, bad, 0, 1) fails :no_stride
  expect SlidingLeads<F64>.new(2, 2, 1, 0, 2) fails :no_such_channel(2)
  expect SlidingLeads<F64>.new(2, 2, 1, 0, 1, -1.0) fails :bad_noise
}

test "a bad point is refused in a gap too, and an uneven one is reported first" {
  var leads = SlidingLeads<F64>.new(2, 1, 100, 0, 1)
  expect leads.feed(short_recording<F64>()).size == 1
  expect leads.feed([[0.0, 0.0], [0.0, F64.nan()]]) fails :not_finite(7)
  expect leads.feed([[0.0, F64.nan()], [1.0, 2.0, 3.0, 4.0]]) fails :uneven_point(7)
  expect leads.feed([[]]) fails :uneven_point(6)
  expect leads.feed_samples([0.0, 0.0, 1.0]) fails :uneven_point(7)
}

fn starts_and_bits(windows: [Window<Signature<F64>>]) -> List<(Int, List<u64>)> {
  windows.map(window => (window.start, bits(window.value().terms())))
}

test "a few wide windows have the same bits whole as fed a point at a time" {
  points = List.filled_by(1_001, i => [F64((i + 1) / 2) / 7.0, F64(i / 2) / 7.0].list())
  var sliding = SlidingSignatures<F64>.new(2, 991, 1, 4), fed = List<Window<Signature<F64>>>()
  for point in points { fed.append(sliding.feed([point])) }
  expect fed.size == 10
  expect starts_and_bits(fed)
    == starts_and_bits(window_signatures(Polyline<F64>.new(points), 991, 1, 4))
}

// Unlike a float, this scalar has its long strides joined, and not taken a step at a time.
test "a caller's scalar that rounds gives the same signatures whole as fed" {
  (width, stride, count) = (each(7, 23), each(1..=6), each(24, 30, 60))
  points = waves(count).map(point => point.map(own))
  var sliding = SlidingSignatures<OwnScalar>.new(2, width, stride, 3)
  expect sliding.feed(points)
    == window_signatures(Polyline<OwnScalar>.new(points), width, stride, 3)
}

test "a job and its copy go on apart" {
  points: List<List<F64>> = [[0.0, 0.0], [1.0, 0.0], [2.0, 0.0], [2.0, 3.0]]
  var signatures = SlidingSignatures<F64>.new(2, 3, 1, 2)
  var leads = SlidingLeads<F64>.new(2, 3, 1, 0, 1)
  expect signatures.feed(points).size == 1 and leads.feed(points).size == 1

  var other_signatures = copy signatures, other_leads = copy leads
  expect starts_and_terms(other_signatures.feed([[0.0, 3.0]]))
    == [(1, numbers<F64>("-1, 3, 1/2, 3, -6, 9/2"))]
  expect other_leads.feed([[0.0, 3.0]]) == [led_by(1, 0, 4.5)]

  expect starts_and_terms(signatures.feed([[5.0, 3.0]]))
    == [(1, numbers<F64>("4, 3, 8, 3, 9, 9/2"))]
  expect leads.feed([[5.0, 3.0]]) == [led_by(1, 1, 3.0)]
}

type PieceSize = Int where 0 <= it <= 7
type Offer = good | interleaved | uneven | infinite | not_a_number

test "any pieces give the whole recording's answers, whatever is refused between them" (
  recording: Recording,
  width: Width,
  stride: Stride,
  offers: List<(Offer, PieceSize)>,
) {
  points = sevenths<F64>(recording, 3)
  var signatures = SlidingSignatures<F64>.new(3, width, stride, 3)
  var leads = SlidingLeads<F64>.new(3, width, stride, 2, 0, 0.1)
  var fed = 0, found_signatures = List<Window<Signature<F64>>>()
  var found_leads = List<Window<Lead<F64>?>>()
  for (offer, size) in offers + [(Offer.good, 7); 6] {
    piece = points[fed..].first_items(size)
    end = fed + piece.size
    match offer {
      :good => {
        found_signatures.append(signatures.feed(piece))
        found_leads.append(leads.feed(piece))
        fed = end
      }
      :interleaved => {
        found_signatures.append(signatures.feed_samples(piece.flat_map(point => point)))
        found_leads.append(leads.feed_samples(piece.flat_map(point => point)))
        fed = end
      }
      :uneven => {
        spoiled = piece + [List.filled(6, 1.0)] + piece
        expect signatures.feed(spoiled) fails :uneven_point(end)
        expect leads.feed(spoiled) fails :uneven_point(end)
      }
      :infinite | :not_a_number => {
        bad = if offer is :infinite { -F64.infinity() } else { F64.nan() }
        spoiled = piece + [[1.0, bad, 1.0].list()] + piece
        expect signatures.feed(spoiled) fails :not_finite(end)
        expect leads.feed(spoiled) fails :not_finite(end)
      }
    }

    if fed == 0 { continue }
    so_far = Polyline<F64>.new(points[..fed])
    expect starts_and_bits(found_signatures)
      == starts_and_bits(window_signatures(so_far, width, stride, 3))
    expect found_leads == window_leads(so_far, width, stride, 2, 0, 0.1)
  }

  expect fed == points.size
}
