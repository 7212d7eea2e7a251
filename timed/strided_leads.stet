// Checks the time of wide windows' leads at strides above 1, on a recording of 200,001 points.
import signatures { Lead, Polyline, Window, window_leads }
import tasks
import ../test/checks { check }

fn leads_in_a_second(path: Polyline<F64>, stride: Int) -> List<Window<Lead<F64>?>> {
  limits = tasks.Limits { cpu: :total(1s) }
  tasks.isolated(limits: limits, () => window_leads(path, 50_000, stride, 0, 1))
}

fn main() {
  path = Polyline<F64>.new(List.filled_by(200_001, i => [F64(i), F64(i % 7)].list()))

  by_two = leads_in_a_second(path, 2)
  check(by_two.size == 75_001, "each window at stride 2 is given")
  check(by_two[0].value() is none, "the first has no lead")
  check(
    by_two[1].value() == Lead { leader: 1, follower: 0, area: 75_001.5 },
    "channel 1 leads at 2",
  )
  check(by_two[75_000].value() == Lead { leader: 0, follower: 1, area: 25_000.5 }, "0 leads last")

  by_seven = leads_in_a_second(path, 7)
  check(by_seven.size == 21_429, "each window at stride 7 is given")
  check(by_seven.all(window => window.answer is :ok(none)), "none of those has a lead")
}
