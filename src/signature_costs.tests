// Tests of the memory and the time that calls on a signature or a logarithm take.

import tasks
import ./fixtures { OwnScalar, float_signature }
import ./polyline { Polyline }
import ./problem { Problem }
import ./scalar { Scalar }
import ./signature { LogSignature, Signature }
import ./sizes

test "rebuilding a signature of one megabyte doesn't take dozens" {
  log = Signature<OwnScalar>.identity(2, 16).log()
  expect tasks.isolated(limits: tasks.Limits { memory: 16 << 20 }, () => log.exp().depth()) == 16
}

// A caller can only check `term_count`, so no call may need much more room than the terms do.
// Returns how far the calls take a signature from where it began.
fn drift_in_little_memory<T: Scalar>(
  channels: Int,
  depth: Int,
  rebuild: fn(LogSignature<T>, Signature<T>) -> Signature<T> fails Problem,
) -> T {
  limits = tasks.Limits { memory: 128 * sizes.term_count(channels, depth) }
  samples = List.filled_by(3 * channels, i => T.whole(i * i % 7).over(8))
  tasks.isolated(limits: limits, () => {
    signature = Signature.of(Polyline<T>.from_samples(samples, channels), depth)
    log = signature.log()
    expect log.words().size == log.terms.size
    signature.join(rebuild(log, signature)).without_beginning(signature).squared_distance(signature)
  })
}

test "each call's memory is in proportion to the terms" {
  (channels, depth) = each((2, 10), (3, 10), (4, 8), (10, 5), (300, 2))
  expect drift_in_little_memory<F64>(channels, depth, (log, _) => log.exp()) < 1e-6
}

test "each call's memory is in proportion to the terms at a great depth too" {
  expect drift_in_little_memory<OwnScalar>(2, 15, (log, _) => log.exp()).value < 1e-6

  // Floats get every call but `exp`.
  expect drift_in_little_memory<F64>(2, 15, (_, signature) => signature) < 1e-6
}

test "one channel has one word in its logarithm, however deep that is" {
  log = LogSignature<F64>.new(1, 1 << 40, [3.0])
  expect tasks.isolated(limits: tasks.Limits { memory: 1 << 20 }, () => log.words()) == [[0]]
}

test "one channel's logarithm is no harder than its signature" {
  signature = float_signature([[0.0], [3.0]], 2000)
  expect tasks.isolated(limits: tasks.Limits { cpu: :total(2s) }, () => signature.log().terms)
    == [3.0]
}

// A test counts steps for CPU time, so this limit is the same on any machine.
test "with one channel, no call takes more than depth squared" {
  (depth, limits) = (1500, tasks.Limits { cpu: :total(500ms) })
  signature = tasks.isolated(limits: limits, () => float_signature([[0.0], [5.0], [3.0]], depth))
  log = LogSignature<F64>.new(1, depth, [3.0])
  distance = tasks.isolated(
    limits: limits,
    () => signature.squared_distance(
      each(
        log.exp(),
        signature.log().exp(),
        signature.reversed().reversed(),
        signature.join(signature).without_beginning(signature),
      )
    ),
  )

  expect distance < 1e-12
}
