// Times the package on long, wide and deep paths, and checks an answer from each.
import random
import signatures { Fraction, Polyline, Scalar, Signature, SlidingLeads, SlidingSignatures }

// Returns the samples of a random walk whose steps are whole numbers from -3 to 3.
fn random_walk(points: Int, channels: Int) -> List<Int> {
  var rng = random.new(1), samples = List.filled(channels, 0)
  for at in 0..(points - 1) * channels { samples.push(samples[at] + rng.below(7) - 3) }
  samples
}

fn timed<R: Owned>(label: Str, work: fn() -> R fails signatures.Problem) -> R {
  start = Clock.monotonic()
  answer = work()
  Console.print("  {label}: {Clock.monotonic() - start}")
  answer
}

// The coordinates are whole numbers, so even floats get the area exactly.
fn measure<T: Scalar>(kind: Str, points: Int, channels: Int, depth: Int) {
  Console.print("{kind}: {points} points, {channels} channels, depth {depth}")
  path = Polyline<T>.from_samples(random_walk(points, channels).map(n => T.whole(n)), channels)
  signature = timed("signature", () => Signature.of(path, depth))
  _ = timed("join", () => signature.join(signature))
  _ = timed("reversed", () => signature.reversed())
  log = timed("log", () => signature.log())
  _ = timed("exp", () => log.exp()) catch :too_deep_for_floats { Console.print("  exp: refused") }
  area = timed("signed area", () => path.signed_area(0, 1))
  if log.terms[channels] != area { panic("the logarithm and the path disagree about the area") }
}

// The coordinates are sevenths, so that floats use all of their digits.
fn measure_windows<T: Scalar>(kind: Str, points: Int, width: Int, stride: Int) {
  Console.print("{kind}: {points} points, 2 channels, depth 4, width {width}, stride {stride}")
  path = Polyline<T>.from_samples(random_walk(points, 2).map(n => T.whole(n).over(7)), 2)
  count = timed("signatures", () => signatures.window_signatures(path, width, stride, 4).size)
  leads = timed("leads", () => signatures.window_leads(path, width, stride, 0, 1))
  if leads[0].value() != Polyline<T>.from_samples(path.samples[..2 * (width + 1)], 2).lead(0, 1) {
    panic("the first window and its points disagree about the lead")
  }

  var for_signatures = SlidingSignatures<T>.new(2, width, stride, 4)
  var for_leads = SlidingLeads<T>.new(2, width, stride, 0, 1)
  time_feeding("signatures", path, count, point => for_signatures.feed_samples(point).size)
  time_feeding("leads", path, count, point => for_leads.feed_samples(point).size)
}

fn time_feeding<T: Scalar>(
  label: Str,
  path: Polyline<T>,
  count: Int,
  feed: fn([T]) -> Int fails signatures.Problem,
) {
  var fed = 0
  timed("{label}, a point at a time", () => {
    for point in path.samples.chunks(path.channels) { fed += feed(point) }
  })

  if fed != count { panic("feeding gave another number of windows") }
}

fn main() {
  measure<F64>("floats", 1_000_000, 2, 4)
  measure<F64>("floats", 1_000_000, 3, 5)
  measure<F64>("floats", 10_000, 10, 5)
  measure<F64>("floats", 1_000, 2, 10)
  measure<F64>("floats", 1_000, 2, 14)
  measure<Fraction>("fractions", 10_000, 3, 4)
  for width in [10, 1_000, 50_000] { measure_windows<F64>("floats", 200_000, width, 1) }
  measure_windows<F64>("floats", 200_000, 50_000, 100)
  measure_windows<Fraction>("fractions", 10_000, 1_000, 1)
}
