# Notes

## Open questions
None.

## Rules that must always hold
1. With exact scalars, the signature of two joined paths is the product of their signatures.
2. With exact scalars, a path followed by its reverse gives the identity, and removing a known beginning leaves the signature of the rest. With a caller's own scalar that doesn't say `never_rounds`, this doesn't cover restored terms that no path has.
3. With exact scalars, extra points along a straight segment change nothing.
4. A lead is reported only when the signed area is nonzero. Rounding never invents a lead or swaps the leader.
5. The compact logarithm loses nothing: with exact scalars, the signature can be rebuilt from it, at any depth. With a caller's own scalar that doesn't say `never_rounds`, this doesn't cover restored terms that no path has.
6. Exact scalars never round or overflow, and `==` on fractions compares their values, whatever signs they were made with.
7. Bad input is refused with a reason, and no answer ever holds a NaN or an infinity.
8. In floats, with two or more channels and a depth above 10, `exp()` never gives a signature. That limit refuses no other call.
9. A window's answer is that of its own points taken as a path. That's exact for fractions, and for every lead and its area with any scalar. A float signature may differ by rounding, and near the largest float, either it or that of the path may overflow when the other doesn't. The owner has settled that this stays, for the sake of rule 12.
10. Changing points outside a window never changes its answer, even in a float's last bit.
11. However a recording is cut into pieces, the answers are those for the whole recording at once, to the last bit. A piece that's refused changes nothing.
12. In floats, the time for windows goes with the number of points and windows, and not with the width. The memory kept between feeds doesn't grow with the recording, and a width costs nothing until its points arrive.
13. A signature restored from its own terms equals the original, at any depth, and in floats to the last bit.
14. Restoring never alters a term. It refuses exact terms that no path has, and accepts any finite floats. A caller's own scalar is only checked if it says `never_rounds`.
15. In floats, the windows of a whole path take memory in proportion to its points and the answers, whatever the width.

## Other rules
- A path of one point is allowed, and has the identity as its signature. A path of no points is refused, since it has no number of channels.
- The depth is at least 1. Signatures that differ in channels or depth can't be joined or compared.
- `without_beginning` can't tell whether the path did begin that way. If it didn't, the result is for a path that undoes the beginning and then follows the whole.
- A float area is the float that's nearest to the true one. If that's zero there's no lead, and if the area is too large for a float the call fails with `overflow`.
- A float is taken as the exact number that it holds. So decimal points that look collinear, such as (0.1, 0.3), (0.2, 0.6) and (0.3, 0.9), may have a tiny area and a lead, unless `noise` is set.
- A channel never leads itself.
- A float signature, logarithm or distance fails with `overflow` if a number on the way to it is too large, even where the answer would fit.
- The compact logarithm is the logarithm's coefficients at the Lyndon words, and not its coordinates in the basis of Lyndon brackets, which some libraries give. The two agree up to depth 2, and can differ beyond it.
- Restoring reports bad channels or a bad depth first, as `identity` does. Next comes the wrong number of terms, then the first infinity or NaN, and last, exact terms that no path has.
- The last bits of a window's float signature can depend on the stride and the window's position, as well as on its points.
- A bad width is reported before a bad stride, and both before any other bad setting.
- A piece that has both an uneven point and an infinity or a NaN is refused for the uneven one, as a path is. Points in the gaps between windows are checked too.
- A whole recording is a path, so it needs at least one point. A piece needs none.
