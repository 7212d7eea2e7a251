// Checks exact answers on points of a quarter circle, each of which has its own denominator.
import signatures { Fraction, Lead, Polyline, Window, window_leads }
import ../test/checks { check, in_ten_seconds }

fn circle(n: Int) -> Polyline<Fraction> {
  Polyline<Fraction>.new(List.filled_by(n, k => {
    [Fraction(n * n - k * k, n * n + k * k), Fraction(2 * k * n, n * n + k * k)].list()
  }))
}

fn the_whole_area(path: Polyline<Fraction>) {
  area = in_ten_seconds("the area", () => path.signed_area(0, 1))
  check(area.denominator.decimal().size == 45_196, "the area is exact")
  check(area.to_float() == 0.28534815976753625, "the area is the circle's")

  lead = Lead { leader: 0, follower: 1, area }
  found = in_ten_seconds("the lead", () => path.lead(0, 1))
  check(found == lead, "channel 0 leads with that area")

  windows = in_ten_seconds("one window", () => window_leads(path, 9_999, 1, 0, 1))
  check(windows == [Window { start: 0, answer: :ok(some(lead)) }], "the one window has that lead")
}

fn ten_wide_windows(path: Polyline<Fraction>) {
  windows = in_ten_seconds("ten windows", () => window_leads(path, 9_990, 1, 0, 1))
  check(windows.size == 10, "there are ten windows")
  for window in windows {
    check(window.value()?.leader == 0, "channel 0 leads in each")
  }

  check(windows[0].value()?.area.to_float() == 0.2848981599349125, "the first has its own area")
  check(windows[9].value()?.area.to_float() == 0.28444906002030307, "the last has its own area")
}

fn main() {
  check(circle(3).signed_area(0, 1) == Fraction(6, 65), "three points have a triangle's area")
  path = circle(10_000)
  the_whole_area(path)
  ten_wide_windows(path)
}
