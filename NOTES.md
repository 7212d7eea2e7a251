# Notes

## Open questions
- **Which logarithm is "compact"?** The spec names no basis. The package keeps the logarithm's coefficients at Lyndon words, which is the fewest numbers that lose nothing. Some libraries give coordinates in the basis of Lyndon brackets instead. The two always agree up to depth 2, and can differ beyond it.
- **What does a lead mean for channels that move in opposite directions?** The spec ties a lead to the signed area, and so does the package. If one channel is a delayed and negated copy of the other, the area's sign flips, and the copy is named as the leader. The caller has to negate such a channel first.
- **Should there be a limit on a signature's size?** The spec gives none, so sizes are refused only if no list could hold them. Two channels at depth 46 are accepted, and then stop the program for lack of memory. The alternative is a limit that the caller can raise.

## Rules that must always hold
1. With exact scalars, the signature of two joined paths is the product of their signatures.
2. With exact scalars, a path followed by its reverse gives the identity, and removing a known beginning leaves the signature of the rest.
3. With exact scalars, extra points along a straight segment change nothing.
4. A lead is reported only when the signed area is nonzero. Rounding never invents a lead or swaps the leader.
5. The compact logarithm loses nothing: with exact scalars, the signature can be rebuilt from it, at any depth.
6. Exact scalars never round or overflow, and `==` on fractions compares their values, whatever signs they were made with.
7. Bad input is refused with a reason, and no answer ever holds a NaN or an infinity.
8. In floats, with two or more channels and a depth above 10, `exp()` never gives a signature. That limit refuses no other call.

## Other rules
- A path of one point is allowed, and has the identity as its signature. A path of no points is refused, since it has no number of channels.
- The depth is at least 1. Signatures that differ in channels or depth can't be joined or compared.
- `without_beginning` can't tell whether the path did begin that way. If it didn't, the result is for a path that undoes the beginning and then follows the whole.
- A float area is the float that's nearest to the true one. If that's zero there's no lead, and if the area is too large for a float the call fails with `overflow`.
- A float is taken as the exact number that it holds. So decimal points that look collinear, such as (0.1, 0.3), (0.2, 0.6) and (0.3, 0.9), may have a tiny area and a lead, unless `noise` is set.
- A channel never leads itself.
- A float signature, logarithm or distance fails with `overflow` if a number on the way to it is too large, even where the answer would fit.
