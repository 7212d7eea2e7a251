# Notes

## Rules that must always hold
1. With exact scalars, the signature of two joined paths is the product of their signatures.
2. With exact scalars, a path followed by its reverse gives the identity, and removing a known beginning leaves the signature of the rest.
3. With exact scalars, extra points along a straight segment change nothing.
4. A lead is reported only when the signed area is nonzero. Rounding never invents a lead or swaps the leader.
5. The compact logarithm loses nothing: with exact scalars, the signature can be rebuilt from it, at any depth.
6. Exact scalars never round or overflow, and `==` on fractions compares their values, whatever signs they were made with.
7. Bad input is refused with a reason, and no answer ever holds a NaN or an infinity. A piece of a recording that's refused changes nothing.
8. In floats, with two or more channels and a depth above 10, `exp()` never gives a signature. That limit refuses no other call.
9. A window's answer is that of its own points taken as a path. Neither the points outside it nor the way that the recording is cut into pieces can change it, even in a float's last bit. It equals that path's answer exactly for fractions, and for every lead and its area with any scalar. A float signature may differ from the path's by rounding, and near the largest float, either may overflow when the other doesn't.
10. In floats, windows cost no more for being wide. Their time goes with the number of points and windows, and a whole path's windows take memory in proportion to its points and the answers. The memory kept between feeds doesn't grow with the recording, and a width costs nothing until its points arrive.
11. Restoring never alters a term, so a signature restored from its own terms equals the original, at any depth, and in floats to the last bit. It accepts any finite floats, and refuses exact terms that no path has. A caller's own scalar is only checked if it says `never_rounds`. If it doesn't, rules 2 and 5 don't cover restored terms that no path has.

## Other rules
- A path of one point is allowed, and has the identity as its signature. A path of no points is refused, since it has no number of channels. That goes for a whole recording too.
- The depth is at least 1. Signatures that differ in channels or depth can't be joined or compared.
- `without_beginning` can't tell whether the path did begin that way. If it didn't, the result is for a path that undoes the beginning and then follows the whole.
- If the float that's nearest to an area is zero, there's no lead. If the area is too large for a float, the call fails with `overflow`.
- A float is taken as the exact number that it holds. So decimal points that look collinear, such as (0.1, 0.3), (0.2, 0.6) and (0.3, 0.9), may have a tiny area and a lead, unless `noise` is set.
- A channel never leads itself.
- A float signature, logarithm or distance fails with `overflow` if a number on the way to it is too large, even where the answer would fit.
- The compact logarithm is the logarithm's coefficients at the Lyndon words, and not its coordinates in the basis of Lyndon brackets, which some libraries give. The two agree up to depth 2, and can differ beyond it.
- The last bits of a window's float signature can depend on the stride and the window's position, as well as on its points.
- Of several bad settings, the first in this order is reported: the width, the stride, the number of channels, the depth or the noise, and the two channels of a lead.
- A path or a piece that has both an uneven point and an infinity or a NaN is refused for the uneven one. Points in the gaps between windows are checked too.
