// Checks exact answers on points of a quarter circle, each of which has its own denominator.
import signatures { Fraction, Lead, Polyline, Problem, Window, window_leads }
import tasks

fn check(holds: Bool, rule: Str) {
  if not holds { panic("broken: {rule}") }
}

fn in_ten_seconds<R: Owned + Copy>(work: concurrent fn() -> R fails Problem) -> R {
  tasks.isolated(limits: tasks.Limits { cpu: :total(10s) }, () => work())
}

fn circle(n: Int) -> Polyline<Fraction> {
  Polyline<Fraction>.new(List.filled_by(n, k => {
    [Fraction(n * n - k * k, n * n + k * k), Fraction(2 * k * n, n * n + k * k)].list()
  }))
}

fn the_whole_area(path: Polyline<Fraction>) {
  area = in_ten_seconds(() => path.signed_area(0, 1))
  check(area.denominator.decimal().size == 45_196, "the area is exact")
  check(area.to_float() == 0.28534815976753625, "the area is the circle's")

  lead = Lead { leader: 0, follower: 1, area }
  check(in_ten_seconds(() => path.lead(0, 1)) == lead, "channel 0 leads with that area")

  windows = in_ten_seconds(() => window_leads(path, 9_999, 1, 0, 1))
  check(windows == [Window { start: 0, answer: :ok(some(lead)) }], "the one window has that lead")
}

fn ten_wide_windows(path: Polyline<Fraction>) {
  windows = in_ten_seconds(() => window_leads(path, 9_990, 1, 0, 1))
  check(windows.size == 10, "there are ten windows")
  for window in windows {
    check(window.value()?.leader == 0, "channel 0 leads in each")
  }

  check(windows[0].value()?.area.to_float() == 0.2848981599349125, "the first has its own area")
  check(windows[9].value()?.area.to_float() == 0.28444906002030307, "the last has its own area")
}

fn main() {
  check(circle(3).signed_area(0, 1) == Fraction(6, 65), "three points have a triangle's area")
  path = circle(10_000)
  the_whole_area(path)
  ten_wide_windows(path)
}
