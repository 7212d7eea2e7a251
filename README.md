# signatures

This Stet package compares pen strokes and multichannel recordings by their shape. It turns a path into its *signature*, which is a fixed-size list of numbers that sums up the order in which the path's coordinates moved. A signature doesn't depend on where the path was, how fast it went or how many points it has, so paths of different lengths can be compared directly. The package also says which of two channels tends to lead the other, and follows a long recording with a sliding window.

The basics come first, and then [what's proved and what's only tested](#whats-proved-and-whats-only-tested). After that come [further jobs](#further-jobs) and the [limits](#limits).

## Comparing strokes

Add the package to your program with `stet add PATH/TO/signatures local/signatures`. Make a path from each stroke's points, take its signature, and measure the distance between signatures. The smaller the distance, the more alike the shapes.

```stet
import local/signatures { Polyline, Signature }

fn signature_of(points: [List<F64>]) -> Signature<F64> {
  Signature.of(Polyline<F64>.new(points), depth: 3)
}

fn main() {
  letters = [
    ("L", signature_of([[0.0, 1.0], [0.0, 0.0], [1.0, 0.0]])),
    ("7", signature_of([[0.0, 1.0], [1.0, 1.0], [0.4, 0.0]])),
    ("Z", signature_of([[0.0, 1.0], [1.0, 1.0], [0.0, 0.0], [1.0, 0.0]])),
  ]

  // This Z is shaky, has more points, and is drawn somewhere else.
  stroke =
    signature_of([[5.0, 3.0], [5.4, 3.05], [5.95, 3.0], [5.5, 2.45], [5.05, 2.0], [6.0, 1.95]])

  // This prints L: 1.015, 7: 1.584 and Z: 0.016, so the stroke is nearest to the Z.
  for (name, letter) in letters {
    Console.print("{name}: {stroke.squared_distance(letter).to_fixed(3)}")
  }
}
```

Each coordinate is a *channel*, and channels are counted from 0. A *word* is a list of channels, and a signature has a *term* for each word of 1 to `depth` letters. The word `[1]` has channel 1's total movement, and `[0, 1]` measures how much channel 0 moved before channel 1. A greater depth sees finer detail, and has many more terms. A signature does depend on a path's size, so scale your strokes alike, to a size of about 1.

The numbers can be `F64` or `Fraction`. Floats are over a hundred times as fast, but they round. Fractions, such as `Fraction(3, 4)` or `Fraction.from_float(x)`, never round or overflow. With either, bad input fails with a `Problem` that says what's wrong.

demo/main.stet is a longer tour. Build and run it with `stet build demo/main.stet -o tmp/demo && tmp/demo`.

## The other calls

Signatures multiply when paths are joined, and invert when they're reversed, so a known beginning can be removed. A signature's logarithm holds the same information in fewer numbers. A channel *leads* another if it tends to move first, which the sign of the area between them shows.

```stet
import local/signatures { Polyline, Signature }

fn main() {
  // Two steps right, and then three up.
  path = Polyline<F64>.new([[0.0, 0.0], [2.0, 0.0], [2.0, 3.0]])
  whole = Signature.of(path, 2)
  Console.print("{whole.terms()}")  // [2, 3, 2, 6, 0, 4.5]
  Console.print("{whole.log().terms}")  // [2, 3, 3]: the two movements, and the signed area

  beginning = Signature.of(Polyline<F64>.new([[0.0, 0.0], [2.0, 0.0]]), 2)
  rest = whole.without_beginning(beginning)
  Console.print("{rest.terms()}")  // [0, 3, 0, 0, 0, 4.5]

  if path.lead(0, 1) is some(lead) { Console.print("channel {lead.leader} leads") }  // channel 0
}
```

| Call | What it gives |
|-|-|
| `Polyline<T>.new(points)`, `Polyline<T>.from_samples(samples, channels)` | A path, from a list of points or from an interleaved recording |
| `path.signed_area(x, y)` | The area between the path and its chord, which is positive if it turns counterclockwise |
| `path.lead(a, b)`, `path.lead(a, b, noise)` | The leader, the follower and their area, or none if the area is zero or no larger than `noise` |
| `Signature.of(path, depth)` | The path's signature |
| `Signature<T>.identity(channels, depth)` | The signature of a path that doesn't move |
| `s.term(word)`, `s.terms()` | One term, or all of them with shorter words first |
| `Signature<T>.from_terms(channels, depth, terms)` | A signature whose `terms()` you had stored |
| `s.join(next)` | The signature of one path followed by another |
| `s.reversed()` | The signature of the path run backward |
| `s.without_beginning(beginning)` | The signature of the rest of the path |
| `s.squared_distance(other)` | The sum of the squared differences of the terms |
| `s.log()` | The compact logarithm, whose `terms` belong to the Lyndon words in its `words()` |
| `log.exp()` | The signature again. In floats with two or more channels, only up to depth 10 |
| `LogSignature<T>.new(channels, depth, terms)` | A logarithm whose terms you had stored |
| `window_signatures(path, width, stride, depth)` | The signature of each window that slides along the path |
| `window_leads(path, width, stride, a, b)`, with an optional `noise` | The lead in each of those windows, or none |
| `SlidingSignatures<T>.new(channels, width, stride, depth)`, `SlidingLeads<T>.new(channels, width, stride, a, b)`, with an optional `noise` | The same jobs, for a recording that's still arriving |
| `sliding.feed(points)`, `sliding.feed_samples(samples)` | The windows that the next piece completes |
| `term_count(channels, depth)` | How many terms a signature would have |

For one signature of a recording that comes in pieces, start each piece at the last point of the one before, and join their signatures.

## What's proved, and what's only tested

In short, the laws of signatures are proved for fractions. How close floats come is only tested, and so are the values of logarithms, and all time and memory.

The proofs are for floats and fractions, and don't cover a `Scalar` of your own. Each is about calls that return or fail, so none rules out a panic, an endless wait or running out of memory. They rely on the claims of Stet's `big` and standard libraries. To read them, start at src/laws.stet. The rest are at the top of the calls that they're about.

### Proved

**Signatures with fractions** obey these laws exactly, by `==`, for any path, any number of channels and any depth whose terms fit in a list. None of these calls fails, as long as the signatures have the same channels and depth.
- `join` gives the signature of one path followed by the next, and it's the product of their two signatures. That is, to get a word's `term`, cut the word in two in every way, multiply the front's term in the first path by the back's term in the next, and add those up.
- Removing a beginning leaves the signature of the rest.
- A path followed by its reverse gives the identity, and `reversed` gives the signature of the points in the opposite order.
- An extra point along a straight segment changes nothing, and nor does moving the whole path.
- For a straight segment, `term` gives a word of k letters the product of the movements along them, divided by k!. With the first law, that fixes every term of every path.
- `squared_distance` is the sum of the squared differences of the terms. It's never negative, and is zero exactly when the signatures are `==`.

**A path's area and lead** are proved to follow these rules.
- With fractions, the signed area is exactly what the shoelace formula gives. A lead is reported exactly when the size of that area is above `noise`, so never when it's zero, and the area's sign picks the leader.
- With floats, the lead is chosen in the same way from what `signed_area` returns. It fails only if `signed_area` does, or if `noise` is negative or not finite.

**Windows** are proved to follow these rules, for a whole path and for each feed.
- Every whole window is given once, in order and with its position, by the feed that completes it.
- With fractions, each window has exactly the signature of its own points. So no other point, and no way of cutting the recording, can change it.
- A call is refused only for a bad setting or a bad piece, and always for those. A piece that's refused changes nothing. One window can still have `:failed` in place of its lead or float signature.
- If a window reports a lead, it's between the two channels that were asked for, and the reported area is finite and above `noise`.

**Restoring** is proved to follow these rules.
- A restored signature has the channels and the depth that were given, and `terms` lists just the terms that were given, to the last bit.
- Bad sizes, the wrong number of terms, an infinity or a NaN are always refused. Floats are refused for nothing else, and never when they're a signature's own terms. The only other refusal of fractions is `not_a_signature`.
- With fractions, a path's signature that's restored from its own terms is `==` to the original.

**Fractions, input and sizes** are proved to follow these rules.
- Making a fraction from two whole numbers, adding, subtracting, multiplying and ordering fractions, and dividing one by a whole number, gives the exact answer. That holds for a denominator or a divisor of either sign, and `from_integers` gives none only for zero.
- A fraction is always in lowest terms with its denominator above zero, and two are `==` exactly when they're the same number.
- `Polyline.new` and `from_samples` accept exactly the inputs that are one or more whole points of finite numbers, and keep them unchanged.
- `term_count` gives channels + … + channels^depth. It fails only if a size is below 1, or the count reaches the limit on a list's size.
- `LogSignature.new` accepts exactly the finite terms that are as many as it expects, for sizes that `term_count` allows, and keeps them unchanged.
- With floats, `log.exp()` fails with `too_deep_for_floats` exactly when there are two or more channels and the depth is above 10. With fractions, it never fails that way.

### Checked on every call

No path, signature, logarithm, area or distance holds a NaN or an infinity. The call fails instead.

### Only tested

- **Signatures.** The proved terms match a slow model that integrates the definition, and `terms` lists them in order. In floats, signatures, joins, logarithms and distances come close to the exact ones on small paths. No law is proved for floats, and on a large path [rounding](#rounding-in-floats) can swamp an answer.
- **Logarithms.** Nothing is proved about the values of `log` and `exp`. With fractions, a logarithm matches a slow model of its series, has a term for each Lyndon word, and gives the signature back. Generated paths go up to 3 channels and depth 4, and fixed ones go wider and deeper. A float `log().exp()` comes close on the paths that were tried, and a deep one is refused before any work.
- **Float areas.** `signed_area` gives the float that's nearest to the true area, so rounding never invents a lead or swaps the leader. Areas and their sums of products are compared with fractions, from the smallest floats to the largest.
- **Windows.** A window's lead and its area are exactly those of its own points, and its float signature is close to theirs, by a slow model that cuts each window out. So even with fractions, only tests show that a window has the right leader, and that no lead is invented or missed. Other points and the cutting of a recording change no lead, and no bit of a float signature. A window has `:failed` only when floats overflow.
- **Restoring.** Fractions are restored exactly when some path has those terms, by a slow model that checks each pair of words, so a signature's own terms are never refused. A restored signature is also `==` to the original with floats or a `Scalar` of your own, or if the original came from a call other than `Signature.of`. Floats and long fractions come back from JSON when they're stored as shown below.
- **The cost of signatures.** A call on a signature or a logarithm takes memory in proportion to the terms, and no call on one channel's signature takes more than depth². Arithmetic between a long fraction and a short one takes time in proportion to the length, so an exact area of 10,000 points with many denominators takes under 10 s.
- **The cost of windows.** In floats, their time doesn't grow with the width, at stride 1 or at larger strides, and the memory kept between feeds doesn't grow with the recording. A whole path's windows take memory in proportion to its points and the answers, and a few take no more than about twice as long as its signature.
- **The rest.** Tests alone cover scalars of your own, converting fractions to and from floats, printing them, and which `Problem` a refusal gives, with the position in it.

## Further jobs

### Sliding a window along a recording

One answer for a whole recording hides when its shape changed. A window that slides along it shows that:

```stet
import math { tau }
import local/signatures { Polyline, SlidingLeads, window_leads, window_signatures }

fn main() {
  // Two waves, which swap the lead at point 200.
  points = List.filled_by(401, i => {
    (angle, delay) = (tau * F64(i) / 50.0, if i < 200 { 0.3 } else { -0.3 })
    [angle.sin(), (angle - delay).sin()].list()
  })

  // Channel 0 leads from 0 and 100, and channel 1 from 200 and 300.
  recording = Polyline<F64>.new(points)
  for window in window_leads(recording, width: 100, stride: 100, a: 0, b: 1) {
    match window.answer {
      :ok(some(lead)) => Console.print("from {window.start}, channel {lead.leader} leads")
      :ok(none) => Console.print("from {window.start}, neither leads")
      :failed(problem) => Console.print("from {window.start}: {problem}")
    }
  }

  windows = window_signatures(recording, width: 100, stride: 100, depth: 2)
  Console.print(windows[0].value().squared_distance(windows[3].value()).to_fixed(1))  // 27.4

  // The same leads, while the points are still arriving.
  var leads = SlidingLeads<F64>.new(channels: 2, width: 100, stride: 100, a: 0, b: 1)
  for piece in points.chunks(150) {
    Console.print("{leads.feed(piece).map(window => window.start)}")  // [0], [100], [200, 300]
  }
}
```

The width and the stride are counted in steps, and can be any whole number from 1 up. Below that, the call fails with `no_width` or `no_stride`. Windows start at point 0 and at each multiple of the stride, and run to the point that's the width later, both included. Only whole windows count, so a short recording has none.

A window's `answer` is that of its own points taken as a path, so a glitch spoils only the windows that hold it. If it overflows a float, it's `:failed(:overflow)`, and the other windows still get theirs. `window.value()` returns the answer, or fails with that reason.

A piece is any number of whole points, even none, and doesn't repeat the last point of the one before. However the recording is cut, the answers are the same to the last bit. A piece with an uneven point, an infinity or a NaN is refused whole, with that point's position from the recording's start, and feeding goes on as if it had never been offered.

### Taking out a trend before finding a lead

The sign of the signed area picks the leader, and nothing else does. That names the channel that moves first if the two rise and fall together, about a steady level. Otherwise it can name the wrong one, with no warning, for a whole path or for a window. If one channel mirrors the other, the answer is reversed, so negate one first. If the channels climb or sink as they wave, as running totals do, the trend adds an area of its own, and even an exact delayed copy can be named as the leader. So take the trend out first:

```stet
import math { tau }
import local/signatures { Polyline }

fn climbing_wave(i: Int) -> F64 {
  angle = tau * F64(i) / 50.0
  angle + angle.sin()
}

// Takes an even share of each channel's total movement out of each step.
fn without_trend(points: [List<F64>]) -> List<List<F64>> {
  (first, last) = (points[0], points[points.size - 1])
  List.filled_by(points.size, i => {
    share = F64(i) / F64(max(points.size - 1, 1))
    List.filled_by(first.size, c => points[i][c] - share * (last[c] - first[c]))
  })
}

fn print_lead(points: [List<F64>]) {
  if Polyline<F64>.new(points).lead(0, 1) is some(lead) {
    Console.print("channel {lead.leader} leads, with {lead.area.to_fixed(2)}")
  }
}

fn main() {
  // Channel 1 is a copy of channel 0, two points later.
  points = List.filled_by(1_001, i => [climbing_wave(i), climbing_wave(i - 2)].list())
  print_lead(points)  // channel 1 leads, with 15.67
  print_lead(without_trend(points))  // channel 0 leads, with 15.58
}
```

That also puts channel 0 ahead in each window of width 100, where a third of them had named channel 1. It only removes a steady trend, so one that bends or changes pace can still mislead.

### Storing and restoring a signature

To keep a signature between runs, store its channels, its depth and its terms. That works at any depth, and no term is altered, even in a float's last bit. So store floats in a form that keeps all of their digits, as `json` does:

```stet
import json { Json }
import local/signatures { Polyline, Signature }

data Stored is Json { channels: Int, depth: Int, terms: List<F64> }

fn main() {
  stroke = Polyline<F64>.new([[0.1, 0.7], [0.4, -0.2], [1.3, 0.9], [0.6, 0.3]])
  original = Signature.of(stroke, 12)

  // This text can be kept in a file or a database.
  text = json.encode(Stored {
    channels: original.channels(),
    depth: original.depth(),
    terms: original.terms(),
  })

  // In a later run:
  stored = json.decode<Stored>(text)
  restored = Signature<F64>.from_terms(stored.channels, stored.depth, stored.terms)
  Console.print("{restored == original}")  // true
}
```

A fraction's `numerator` and `denominator` can have thousands of digits, since they grow with the depth and with the number of different denominators in the path. Store them as text:

```stet
import big { Integer }
import json { Json }
import local/signatures { Fraction, Polyline, Signature }

data StoredExactly is Json { channels: Int, depth: Int, terms: List<(Text, Text)> }
type NotAFraction {}

fn store(signature: Signature<Fraction>) -> Text {
  json.encode(StoredExactly {
    channels: signature.channels(),
    depth: signature.depth(),
    terms: signature.terms().map(term => (term.numerator.decimal(), term.denominator.decimal())),
  })
}

// This allows as many digits as there are. For text from outside, pass a limit of your own.
fn parse_fraction(numerator: Str, denominator: Str) -> Fraction? {
  top = try Integer.parse_decimal(numerator, max_digits: numerator.size)
  bottom = try Integer.parse_decimal(denominator, max_digits: denominator.size)
  Fraction.from_integers(top, bottom)
}

fn restore(text: Str) -> Signature<Fraction> {
  stored = json.decode<StoredExactly>(text)
  terms = stored.terms.map(((top, bottom)) => parse_fraction(top, bottom) else fail NotAFraction {})
  Signature<Fraction>.from_terms(stored.channels, stored.depth, terms)
}

fn main() {
  // Exact points on a quarter circle. One denominator of their signature has 7,088 digits.
  n = 1_000
  circle = Polyline<Fraction>.new(List.filled_by(n, k => {
    [Fraction(n * n - k * k, n * n + k * k), Fraction(2 * k * n, n * n + k * k)].list()
  }))

  original = Signature.of(circle, 3)
  Console.print("{restore(store(original)) == original}")  // true
}
```

### Using numbers of your own

Any type can stand in for `F64` or `Fraction` if it meets the trait `Scalar`. You have to write `whole`, `plus`, `negated`, `times`, `over`, `exceeds`, `is_real` and `dot`. If your arithmetic is exact, also set `never_rounds = true`. src/scalar.stet says what each of those and each optional part does, and src/scalar.tests has two short examples.

## Limits

### Rounding in floats

An error is in proportion to the largest terms that went into a result, so `without_beginning` loses digits if the beginning is much larger than the rest. Areas and leads are the exception, for a path or a window: they're worked out exactly from the points, and rounded at the end. A window's float signature can differ from that of `Signature.of` by rounding, and where numbers near the largest float cancel, one of the two may overflow when the other doesn't.

Where large terms cancel, the error can be larger than the answer. That happens in the signature of a path that doubles back, and in the logarithm of a straight one. At depth 12, the logarithm of a stroke from (0, 0) to (100, 70) has a term of 4e7 that should be 0. So scale paths to a size of about 1 before you compare them at such depths.

### Rebuilding a signature from its logarithm

With floats and two or more channels, `log.exp()` fails with `too_deep_for_floats` at any depth above 10, because the rounding in the logarithm would spoil the signature. `log()`, `words()` and `LogSignature.new` work at any depth, since a deep logarithm is still good for comparing. Fractions and one channel have no limit. Nor does a `Scalar` of your own, even if it rounds, unless it asks for one.

To rebuild a deeper signature, use fractions from the points onward. Turning a float logarithm's terms into fractions keeps their rounding, and gives the same wrong signature without failing.

Even at depth 10, `log().exp()` in floats loses digits. These are the worst errors that were seen in any term, on paths of 2 or 3 channels in a square or cube of each size. They aren't bounds: 4 channels reached 1.2e-3 of the largest term.

| Size of the path | Error | As a share of the largest term |
|-:|-:|-:|
| 1 | 2e-10 | 2e-10 |
| 10 | 2 | 7e-4 |
| 100 | 2e10 | 8e-4 |

The last column leaves out paths that retrace themselves. Their terms cancel, so the error can be larger than any of them.

### What restoring refuses

`Signature.from_terms` first refuses bad channels or a bad depth, as `identity` does. Next, the wrong number of terms fails with `expected_signature_terms`, which has the right number. Then an infinity or a NaN fails with `not_finite`, which has the first one's position from 0.

Last, a signature's terms depend on each other, so most lists of numbers aren't the signature of any path. With fractions, such a list fails with `not_a_signature`, as does a float signature that was rounded and then turned into fractions. Floats can't be checked in that way, so any finite terms are accepted. If they aren't a signature's, as an average of several usually isn't, `reversed` and `without_beginning` won't undo a join, and the logarithm will lose something. A `Scalar` of your own is only checked if it sets `never_rounds = true`.

### Fractions

A denominator, or the divisor of `div_int`, can be any whole number but zero, so `Fraction(1, -2)` is -1/2. Zero makes `Fraction(n, d)` and `div_int(d)` panic, and `Fraction.from_integers` give none.

This package doesn't limit a number's length, but Stet's `big` reads only 5,000 digits unless you pass `max_digits`. So don't store a fraction's parts as `Integer` fields: JSON writes longer ones, and then refuses to read them, with "must be a whole number". As text, they're limited only by the `max_digits` that you pass, by memory, and by the 1 GiB that `json` reads at once.

### Size and speed

A signature has channels + channels² + … + channels^depth terms. The package sets no limit short of what a list can hold, and a signature that doesn't fit in memory stops the program. So check `term_count` and the depth if the sizes come from outside.

With floats, each point takes time in proportion to the terms, or to depth² if there's just one channel. A call on a float signature or logarithm takes memory in proportion to the terms, but the time of `log.exp()` grows faster: with two channels it triples for each level, and at depth 10 it takes about 1 s with four channels and 10 s with five. Restoring floats takes about as long as copying their terms, and restoring fractions about as long as two joins. These times are from bench/main.stet, on one core, and its fractions are whole numbers.

| Scalars | Points | Channels | Depth | Terms | Signature | Logarithm |
|-|-:|-:|-:|-:|-:|-:|
| Floats | 1,000,000 | 2 | 4 | 30 | 0.09 s | 0.02 ms |
| Floats | 1,000,000 | 3 | 5 | 363 | 0.3 s | 0.04 ms |
| Floats | 10,000 | 10 | 5 | 111,110 | 0.3 s | 2 ms |
| Fractions | 10,000 | 3 | 4 | 120 | 0.4 s | 0.1 ms |

Fractions cost more as their numbers get longer. If the points share a few denominators, as decimals do, the numbers stay short, and each point costs about the same. If they have many, the numbers grow with each point, and twice the points can make a signature take eight times as long, and an area or a lead four times. On a circle whose points each have their own denominator, a signature of depth 4 takes 1 s for 500 points and 7 s for 1,000, and an area takes 0.5 s for 10,000. The time to restore a stored number grows with up to the square of its length.

Windows take time in proportion to the points and the windows, whatever the width. Fractions with many different denominators are an exception, since a wider window has longer numbers. So are leads in a `Scalar` of your own that has no running sum, since each is worked out from all of its window's points. These times are for 2 channels and depth 4, and are about the same if the points are fed one at a time.

| Scalars | Points | Width | Stride | Signatures | Leads |
|-|-:|-:|-:|-:|-:|
| Floats | 200,000 | 10 | 1 | 0.3 s | 0.2 s |
| Floats | 200,000 | 1,000 | 1 | 0.3 s | 0.2 s |
| Floats | 200,000 | 50,000 | 1 | 0.2 s | 0.1 s |
| Floats | 200,000 | 50,000 | 100 | 0.02 s | 0.04 s |
| Fractions | 10,000 | 1,000 | 1 | 1 s | 0.02 s |

That's the total, and feeds don't share it evenly: for signatures, about one point in each width does a whole window's work, and for leads, the point that completes the first window does. Between feeds, a job keeps up to four widths of points, and a signature for each window that's under way. `window_signatures` knows where its path ends, so it keeps none for a window that can't be completed: a few wide windows cost about what the path's signature does, plus the answers.
