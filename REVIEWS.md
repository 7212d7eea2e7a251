# Reviews

## 2027-01-09, second review, at 930b7ba

This looked where the first one, below, didn't. No code has changed since, so its bug and its questions are still open.

### Bug: an exact area or lead takes minutes when the points have many denominators

**Input.** `path.signed_area(0, 1)` or `path.lead(0, 1)`, on 10,000 exact points of a quarter circle. With n = 10,000, point k is (`Fraction(n*n - k*k, n*n + k*k)`, `Fraction(2*k*n, n*n + k*k)`), for k from 0 to n - 1. README.md's tables use that many points for fractions.

**Right answer.** An area of about 0.28535, within a few seconds. Its denominator has 45,196 digits, but a plain shoelace sum in Python's `fractions` gives the very same fraction in 0.9 s.

**What it did.** It gave the right answer after 111 s, for each call. Twice the points take eight times as long: n = 1,000 took 0.1 s, 2,000 took 0.8 s and 4,000 took 6 s. `window_leads` with `width: 9_999` took 114 s for its one window. It isn't just circles: with 10,000 points whose coordinates are ratios of random whole numbers up to a million, `lead` took 71 s, and Python 0.9 s. README.md warns of many denominators only for windows.

### For the owner to decide

1. **On a rising recording, a delayed copy can be named as the leader.** Let channel 0 be a + sin(a), where a = tau * i / 50 for i from 0 to 1,000, and let channel 1 be the same, two points later. `lead(0, 1)` says that channel 1 leads, with an area of 15.7, and so does each of the 20 windows at width 50 and stride 50. With i from 25 to 1,025, channel 0 leads. At width 100 and stride 1, a third of the windows name channel 1. The smallest case is (0, 0), (1, 0), (1, 1), (2, 1), (2, 2) at width 2 and stride 1, whose leaders are 0, 1, 0. The areas are right, so this follows from the rule. But these channels do "rise and fall together", which is all that README.md asks, and running totals have this shape. Without the trend, channel 0 leads. Should README.md say to remove a trend first?
2. **A long exact signature that's stored as JSON can't be read back in the same way.** Take the circle above with n = 1,000, at depth 3, and store each term's `numerator` and `denominator`, as README.md says. `json.encode` succeeds, and `json.decode` then fails with "must be a whole number". Some denominators have 7,088 digits, and Stet's `big` reads up to 5,000 by default. With n = 300 it works. Nothing is lost, since `Integer.parse_decimal` with a larger limit restores them. Should README.md say so?
3. **An exact signature's time isn't in proportion to the points, if they have many denominators.** At depth 4, that circle took 18 s with n = 1,000, and 143 s with 2,000. Python took over half as long, so I don't count it as a bug. But README.md says that each point takes time in proportion to the terms, and gives 0.4 s for 10,000 points.

### What I tried

I called the package from separate projects, and saw no answer that breaks a rule.
- Float areas and wide window leads on 300,000 points matched exact sums in Python to the last bit. They included a signal that decays to zero, nanosecond timestamps, and sums that overflow on the way.
- Exact signatures came back from their terms and their logarithms, from 2 channels at depth 15 to 300 channels at depth 2, each call in under 5 s.
- Float `log().exp()` at depth 10, with 2 to 5 channels, was off by at most 1e-3 of the largest term. I tried long scribbles, 1,000 loops, nearly straight strokes and a time channel.
- Six tasks each copied a half-fed job, and fed it one of two endings, without disturbing each other. Feeding 30 million points took 14 MB.
- An exact scalar of my own, with its own `running_half_dot`, gave the same windows as fractions for each width up to 29 and stride up to 11.
- README.md's three examples print what they say after `stet add`, and a program that uses the package passes `stet release`.

## 2027-01-09, at cb33ea1

### Bug: a wide window on a whole path can run out of memory for a single answer

**Input.** `window_signatures(path, width: 9_999, stride: 1, depth: 5)`, on a float path of 10,000 points and 10 channels. That's a size from README.md's table. Mine was a random walk whose steps were sevenths from -3/7 to 3/7.

**Right answer.** One window, in about the time and memory of that path's signature. The whole path is given, so no other window can ever be complete, and the answer is under 1 MB. README.md allows a signature for each window that's under way only between feeds. With `stride: 9_999`, the same call gives that one window in 0.2 s and 13 MB.

**What it did.** It took 16 s and 8.5 GB. With 50,001 points and `width: 50_000`, it ended the program with "stopped: Memory", under a limit of 8 GB that I set. At that rate it would need about 44 GB. With `stride: 50_000` it took 1.6 s under the same limit. At depth 4, ten windows of that width took 4.3 GB. With fractions, 10,000 points, 3 channels, depth 6 and `width: 9_999`, it took 23 s and 1.2 GB at stride 1, and 3.6 s and 13 MB at stride 9,999. README.md's advice to check `term_count` doesn't guard against this.

### For the owner to decide

These are known gaps or follow from rounding, but each can give a user a wrong answer or a long wait with no warning.

1. **A deep float logarithm of a straight stroke is mostly rounding.** From (0, 0) to (100, 70), the true terms are 100, 70 and then zeros. The largest of those zeros comes out as 3,000 at depth 10, 4e7 at depth 12 and 5e16 at depth 16. At depth 12, adding the point (30, 21) on the stroke moves its logarithm by 4e7, while two strokes of length 70 at right angles are 99 apart. A stroke of size 1 was fine, and so, as a share of the largest term, were bent ones. A deep `log()` was kept as "still good for comparing". Is advice to scale the path down enough?
2. **A float signature of a path that doubles back can be mostly rounding too.** With one channel, the path 0, 1000, 1 has 1/8! = 0.000025 as its term of 8 letters, and gets 20,480. The path (0, 0), (301, 207), (50, 401) and back should give zeros, and at depth 8 has a term of -463. Is the same advice enough?
3. **Floats restore terms that no path has.** [1, 1, 1, 0, 0, 1] is the average of two strokes' signatures. Restored, and with itself removed as a beginning, it gives [0, 0, 1, -1, -1, 1] and not zeros. An exact scalar of the caller's own does the like unless it sets `never_rounds`. Fractions refuse such terms, though the ticket lists no such refusal. This is the open question in NOTES.md.
4. **A caller's own scalar that rounds has no limit on `exp()`.** With 32-bit floats, the stroke (1, 7), (4, -2), (13, 9), (6, 3) comes back from its logarithm at a distance of 12,000 at depth 10, where its largest term is 545,000. At depth 12 that's 1.8e9, against 2.8e6.
5. **With fractions, the time for windows can grow with the width.** On 3,000 points whose denominators are drawn from 1 to 1,000, with 2 channels and depth 4, width 10 took 1.4 s and width 1,000 took 18 s.

### What I tried

I called the package from a separate project, and compared it with a model in Python's exact fractions. None of some 220,000 cases differed.
- With fractions: signatures, reverses, logarithms, `exp`, restoring and windows, for 1 to 5 channels, with many ties and with numbers beyond 64 bits. Terms with one of them changed by 1e-30 were refused.
- Float areas and window leads, to the last bit, from the smallest floats to the largest and far from the origin.
- Feeding in pieces, with refused pieces between them for signatures, and the largest Int as a width or a stride.
- Floats through JSON and `from_terms`, including a negative zero. Reducing fractions at the edges of a word, and converting them to and from floats.

Apart from those, a glitch changed no bit of a float window that didn't hold it, and impossible sizes were refused. I also timed 1 to 100,000 channels and depths up to 5,000, and tried two scalars of my own. A mirrored channel, decimal points that only look collinear, and a window that overflows when its own points don't all behave as README.md and NOTES.md say.
