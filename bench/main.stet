// Times the package on long, wide and deep paths, and checks an answer from each.
import random
import signatures { Fraction, Polyline, Scalar, Signature }

// Returns the samples of a random walk whose steps are whole numbers from -3 to 3.
fn random_walk(points: Int, channels: Int) -> List<Int> {
  var rng = random.new(1), samples = List.filled(channels, 0)
  for at in 0..(points - 1) * channels { samples.push(samples[at] + rng.below(7) - 3) }
  samples
}

fn timed<R: Owned>(label: Str, work: fn() -> R fails signatures.Problem) -> R {
  start = Clock.monotonic()
  answer = work()
  Console.print("  {label}: {Clock.monotonic() - start}")
  answer
}

// The coordinates are whole numbers, so even floats get the area exactly.
fn measure<T: Scalar>(kind: Str, points: Int, channels: Int, depth: Int) {
  Console.print("{kind}: {points} points, {channels} channels, depth {depth}")
  path = Polyline<T>.from_samples(random_walk(points, channels).map(n => T.whole(n)), channels)
  signature = timed("signature", () => Signature.of(path, depth))
  _ = timed("join", () => signature.join(signature))
  _ = timed("reversed", () => signature.reversed())
  log = timed("log", () => signature.log())
  _ = timed("exp", () => log.exp()) catch :too_deep_for_floats { Console.print("  exp: refused") }
  area = timed("signed area", () => path.signed_area(0, 1))
  if log.terms[channels] != area { panic("the logarithm and the path disagree about the area") }
}

fn main() {
  measure<F64>("floats", 1_000_000, 2, 4)
  measure<F64>("floats", 1_000_000, 3, 5)
  measure<F64>("floats", 10_000, 10, 5)
  measure<F64>("floats", 1_000, 2, 10)
  measure<F64>("floats", 1_000, 2, 14)
  measure<Fraction>("fractions", 10_000, 3, 4)
}
