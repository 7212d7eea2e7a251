// A tour of the package: it recognizes a pen stroke, takes an exact path apart, and finds which of
// two channels leads.
import signatures { Fraction, Polyline, Signature }

fn signature_of(points: [List<F64>]) -> Signature<F64> {
  Signature.of(Polyline<F64>.new(points), 3)
}

fn recognize_a_stroke() {
  letters = [
    ("L", signature_of([[0.0, 1.0], [0.0, 0.0], [1.0, 0.0]])),
    ("7", signature_of([[0.0, 1.0], [1.0, 1.0], [0.4, 0.0]])),
    ("Z", signature_of([[0.0, 1.0], [1.0, 1.0], [0.0, 0.0], [1.0, 0.0]])),
  ]

  // It's shaky, is drawn somewhere else, and pauses at the first corner.
  stroke = signature_of([
    [5.0, 3.0],
    [5.4, 3.05],
    [5.95, 3.0],
    [5.95, 3.0],
    [5.5, 2.45],
    [5.05, 2.0],
    [6.0, 1.95],
  ])

  for (name, letter) in letters {
    Console.print("squared distance to {name}: {stroke.squared_distance(letter).to_fixed(3)}")
  }
}

fn take_a_path_apart() {
  (zero, one) = (Fraction(0), Fraction(1))
  right = Signature.of(Polyline<Fraction>.new([[zero, zero], [one, zero]]), 3)
  up = Signature.of(Polyline<Fraction>.new([[zero, zero], [zero, one]]), 3)
  corner = right.join(up)
  Console.print("right, then up: {corner.terms()}")
  Console.print("without its beginning, it goes up: {corner.without_beginning(right) == up}")
  Console.print("there and back: {corner.join(corner.reversed()).terms()}")

  log = corner.log()
  for at, word in log.words() { Console.print("logarithm at {word}: {log.terms[at]}") }
}

fn find_a_lead() {
  names = ["river", "rain"]
  recording = Polyline<F64>.new([[1.0, 0.0], [1.0, 8.0], [4.0, 3.0], [3.0, 0.0], [1.0, 0.0]])
  if recording.lead(0, 1) is some(lead) {
    Console.print("{names[lead.leader]} leads {names[lead.follower]}, with an area of {lead.area}")
  } else {
    Console.print("neither channel leads")
  }
}

fn main() {
  recognize_a_stroke()
  take_a_path_apart()
  find_a_lead()
}
