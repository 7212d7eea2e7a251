# signatures

A Stet package for the *signature* of a path: a fixed-size summary of the order in which its coordinates moved. It doesn't depend on where the path was, how fast it went or how many points it has, so it suits comparing pen strokes and multichannel recordings by shape. Signatures multiply when paths are joined, and invert when they're reversed.

Add it to your program with `stet add PATH/TO/signatures local/signatures`, and then:

```stet
import local/signatures { Polyline, Signature }

fn main() {
  // Two steps right, and then three up.
  path = Polyline<F64>.new([[0.0, 0.0], [2.0, 0.0], [2.0, 3.0]])
  whole = Signature.of(path, 2)
  Console.print("{whole.terms()}")  // [2, 3, 2, 6, 0, 4.5]
  Console.print("{whole.log().terms}")  // [2, 3, 3]: the two movements, and the signed area

  beginning = Signature.of(Polyline<F64>.new([[0.0, 0.0], [2.0, 0.0]]), 2)
  rest = whole.without_beginning(beginning)
  Console.print("{rest.terms()}")  // [0, 3, 0, 0, 0, 4.5]

  if path.lead(0, 1) is some(lead) { Console.print("channel {lead.leader} leads") }  // channel 0
}
```

demo/main.stet is a longer tour, which recognizes a pen stroke and uses exact fractions. Build and run it with `stet build demo/main.stet -o tmp/demo && tmp/demo`.

## Calls

Channels are counted from 0. A *word* is a list of channels, and a signature has a term for each word of 1 to `depth` letters. The word `[1]` has channel 1's total movement, and `[0, 1]` measures how much channel 0 moved before channel 1.

| Call | What it gives |
|-|-|
| `Polyline<T>.new(points)`, `Polyline<T>.from_samples(samples, channels)` | A path, from a list of points or from an interleaved recording |
| `path.signed_area(x, y)` | The area between the path and its chord, which is positive if it turns counterclockwise |
| `path.lead(a, b)`, `path.lead(a, b, noise)` | The leader, the follower and their area, or none if the area is zero or no larger than `noise` |
| `Signature.of(path, depth)` | The path's signature |
| `Signature<T>.identity(channels, depth)` | The signature of a path that doesn't move |
| `s.term(word)`, `s.terms()` | One term, or all of them with shorter words first |
| `s.join(next)` | The signature of one path followed by another |
| `s.reversed()` | The signature of the path run backward |
| `s.without_beginning(beginning)` | The signature of the rest of the path |
| `s.squared_distance(other)` | The sum of the squared differences of the terms |
| `s.log()` | The compact logarithm, whose `terms` belong to the Lyndon words in its `words()` |
| `log.exp()` | The signature again. In floats with two or more channels, only up to depth 10 |
| `LogSignature<T>.new(channels, depth, terms)` | A logarithm whose terms you had stored |
| `term_count(channels, depth)` | How many terms a signature would have |

Bad input fails with a `Problem` that says what's wrong. To handle a recording in pieces, start each piece at the last point of the one before, and join their signatures.

A lead assumes that the two channels rise and fall together. If one mirrors the other, negate it first, or the answer is reversed.

## Floats or fractions

`T` is `F64` or `Fraction`. Fractions, such as `Fraction(3, 4)` or `Fraction.from_float(x)`, never round or overflow, so the laws below hold with `==`. A denominator, or the divisor of `div_int`, can be any whole number but zero, so `Fraction(1, -2)` is -1/2. Zero makes `Fraction(n, d)` and `div_int(d)` panic, and `Fraction.from_integers` give none.

Floats are over a hundred times as fast, but they round. An error is in proportion to the largest terms that went into a result, so `without_beginning` loses digits if the beginning is much larger than the rest. Areas and leads are the exception: they're worked out exactly from the points, and rounded at the end.

With floats and two or more channels, `log.exp()` fails with `too_deep_for_floats` at any depth above 10, because the rounding in the logarithm would spoil the signature. `log()`, `words()` and `LogSignature.new` work at any depth, since a deep logarithm is still good for comparing. Fractions, one channel and a `Scalar` of your own have no limit, even if yours rounds.

To rebuild a deeper signature, use fractions from the points onward. Turning a float logarithm's terms into fractions keeps their rounding, and gives the same wrong signature without failing.

Even at depth 10, `log().exp()` in floats loses digits. These are the worst errors that were seen in any term, on paths of 2 or 3 channels in a square or cube of each size. They aren't bounds: 4 channels reached 1.2e-3 of the largest term.

| Size of the path | Error | As a share of the largest term |
|-:|-:|-:|
| 1 | 2e-10 | 2e-10 |
| 10 | 2 | 7e-4 |
| 100 | 2e10 | 8e-4 |

The last column leaves out paths that retrace themselves. Their terms cancel, so the error can be larger than any of them.

## Size and speed

A signature has channels + channels² + … + channels^depth terms, and each point takes time in proportion to that, or to depth² if there's just one channel. With floats, a call on a signature or a logarithm takes memory in proportion to the terms, but the time of `log.exp()` grows faster: with two channels it triples for each level, and at depth 10 it takes about 1 s with four channels and 10 s with five.

The package sets no limit short of what a list can hold, and a signature that doesn't fit in memory stops the program. So check `term_count` and the depth if the sizes come from outside. These times are from bench/main.stet, on one core.

| Scalars | Points | Channels | Depth | Terms | Signature | Logarithm |
|-|-:|-:|-:|-:|-:|-:|
| Floats | 1,000,000 | 2 | 4 | 30 | 0.09 s | 0.02 ms |
| Floats | 1,000,000 | 3 | 5 | 363 | 0.3 s | 0.04 ms |
| Floats | 10,000 | 10 | 5 | 111,110 | 0.3 s | 2 ms |
| Fractions | 10,000 | 3 | 4 | 120 | 0.4 s | 0.1 ms |

## What's proved, and what's tested

Each proof is about calls that return or fail. That a call doesn't panic, or run forever, is only tested. The proofs rely on the claims of Stet's `big` and standard libraries.

**Proved of signatures with fractions** (src/laws.stet), for any path, any number of channels and any depth whose terms fit in a list. For paths of the same channels and depth, none of these calls fails, and the answers are `==`.
- Joined paths have the product of their signatures: a word's `term` is the sum, over the ways to cut it in two, of the first piece's term in one path times the second's in the next. Removing a beginning leaves the signature of the rest.
- A path followed by its reverse gives the identity, and `reversed` gives the signature of the points in the opposite order.
- An extra point along a straight segment changes nothing, and nor does moving the whole path.
- For a straight segment, `term` gives a word of k letters the product of the movements along them, divided by k!. With the first law, that fixes every term of every path.
- `squared_distance` is the sum of the squared differences of the terms. It's never negative, and is zero exactly when the signatures are `==`.

**Proved of areas and leads** (proved.stet):
- With fractions, the signed area is exactly what the shoelace formula gives. A lead is reported exactly when the size of that area is above `noise`, so never when it's zero, and the area's sign picks the leader.
- With floats, a lead follows what `signed_area` returns in the same way, and fails only if that does or `noise` is negative or not finite. That `signed_area` gives the float nearest to the true area is only tested.

**Proved of the limit on `log.exp()`** (src/log_signature.stet and proved.stet): with floats, it fails with `too_deep_for_floats` exactly when there are two or more channels and the depth is above 10. With fractions, it never fails that way.

**Proved of fractions and input** (the claims in src/ and signatures.stet):
- Making a fraction from two whole numbers, adding, subtracting, multiplying and ordering fractions, and dividing one by a whole number, gives the exact answer. That holds for a denominator or a divisor of either sign, and `from_integers` gives none only for zero.
- A fraction is always in lowest terms with its denominator above zero, and two are `==` exactly when they're the same number.
- `Polyline.new` and `from_samples` accept exactly the inputs that are one or more whole points of finite numbers, and keep them unchanged.
- `term_count` gives channels + … + channels^depth. It fails only if a size is below 1, or the count reaches the limit on a list's size.
- `LogSignature.new` accepts exactly the finite terms that are as many as it expects, for sizes that `term_count` allows, and keeps them unchanged. That it expects one for each Lyndon word is only tested.

**Checked on every call:** no path, signature, logarithm, area or distance holds a NaN or an infinity. The call fails instead.

**Only tested:**
- Everything about the values of `log` and `exp`. With fractions, a logarithm matches a slow model of its series, and the signature can be rebuilt from it. Generated paths go up to 3 channels and depth 4, and fixed ones go wider and deeper.
- That the proved terms are the path's iterated integrals, by a slow model that integrates the definition, and that `terms` lists them in order.
- That signatures, joins, logarithms and distances in floats come close to the exact ones. No law is proved for floats, which round.
- That a float `log().exp()` comes close wherever it isn't refused, that the refusal comes before the work, and that a `Scalar` of your own has no limit.
- That a float area is the nearest one to the exact area. It and its sums of products are compared with fractions, from the smallest floats to the largest.
- That memory is in proportion to the terms, and that no call on one channel's signature takes more than depth².
- Converting fractions to and from floats, and printing them.
- Which `Problem` a refusal gives.
