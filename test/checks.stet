// What the scripts here and the programs in timed/ share.
import signatures { Problem }

pub fn check(holds: Bool, rule: Str) {
  if not holds { panic("broken: {rule}") }
}

pub fn in_ten_seconds<R: Owned>(job: Str, work: fn() -> R fails Problem) -> R {
  start = Clock.monotonic()
  answer = work()
  check(Clock.monotonic() - start < 10s, "finding {job} takes under 10 seconds")
  answer
}
