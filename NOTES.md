# Notes

## Open questions about the spec
- **Does "rises" allow a level stretch?** No. Two forces would look alike there, so a constant curve is a violation. A slope of zero at a single reading, as x³ has at 0, is allowed.
- **What is "near its predecessor"?** The two forces differ by at most a tolerance, in force units, at every reading of the range. A difference of exactly the tolerance is allowed. There's no tolerance as a percentage.
- **Must there be a predecessor?** No, since a first calibration has none. The report then says that drift wasn't checked, and the sensor can still pass.
- **Is every dip reported?** No. Each check stops at its first violation, which is enough to reject the curve. A violation outranks any ranges that the same check had left undecided.

## Rules that must always hold
1. A curve is called rising only if every higher reading gives a higher force, across the entire range.
2. A curve is called near its predecessor only if no reading in the range takes it beyond the tolerance.
3. Every violation comes with exact readings, inside the range, that show it.
4. Reaching the depth limit gives an undecided result, and never a pass.
5. The curve that's checked is the one that was written: no digit is rounded, and no line is skipped.
