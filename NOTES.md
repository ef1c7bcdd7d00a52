# Notes

## Open questions about the spec
None.

## Rules that must always hold
1. A curve is called rising only if every higher reading gives a higher force, across the entire range.
2. A curve is called near its predecessor only if, at every reading of the range, its drift is at most what's allowed at that reading.
3. Every violation comes with exact readings, inside the range, that show it. For drift, that's a reading where it's more than all of the amounts allow.
4. Reaching the depth limit gives an undecided result, and never a pass. That result lists every reading that wasn't cleared.
5. The curve that's checked is the one that was written. No answer rests on a rounded digit, no line is skipped, and a byte-order mark never hides a line or changes a number.
6. Input that stops partway through a line, or has a zero byte anywhere, never gets a verdict for any sensor.
7. A sensor's report is the same however many cores there are, and whichever code settles it. Files that are each accepted alone are accepted when joined end to end, and their sensors get the same reports.
8. Each sensor is counted once, under the status that its report gives, and the exit code follows from those counts.
9. Adding another amount to a tolerance never stops a sensor from passing at the same depth.
10. A valid `--places` never changes a check's own line, a sensor's status, the summary or the exit code.
11. At any `--places`, a drift violation's printed drift is more than its printed limit. That's the "at most" figure if there is one, and otherwise the tolerance in the check's own line.

## Other rules
### Input
- A sensor's lines can come in any order, but each only once. Its name is the rest of its `sensor` line, can't have control characters, and needn't be unique.
- A range's low reading has to be below its high one. An amount can be zero, and a percentage can be over 100.
- A comma is never part of a number or a separator, so `1,5` is refused.
- A line ends with LF or CR LF. A comment has a line to itself, and can have any bytes except a zero or another line break, such as a CR alone.
- UTF-8 byte-order marks at the very start of a line are ignored. Anywhere else one is an ordinary character, so it's refused after an indent, or in a keyword or a number, and allowed in a name or a comment.
- A file with no sensors is a mistake.

### Which mistake is reported
- A wrong N for `--places` or `--depth` is reported before a FILE that's missing, empty or given twice.
- The first mistake that's noticed in the file is reported. Most are noticed on their own line. A missing line, a wrong range, a curve with no coefficients, and a tolerance of bare numbers that isn't one number from zero up are only noticed at the sensor's end, in the order range, curve, previous, tolerance.
- A comment that has both a zero byte and an odd line break is refused for the zero byte.
- A missing line feed at the end is only reported if there's no other mistake, even one that the cut itself made, as in `1.5E-`.

### Verdicts
- A level stretch is a violation, since two forces would look alike there. A slope of zero at a single reading, as x³ has at 0, is allowed.
- With `%` alone, a reading where two different curves both give zero is an exact touch, so it stays undecided if no halving lands on it. Two curves that are the same are always proved near.
- Each check reports one violation, which outranks any ranges that the same check had left undecided.
- A violation's readings are chosen to be short. They needn't be the worst ones, or mark the whole of a dip. One that needs over 64 places more than the range's width may get up to twice as many.
- Undecided ranges are rounded outward to short decimals, within the sensor's range, and are joined where they meet.
- A drift proof's count of pieces adds up both directions, so it's at least 2. If the tolerance has either kind of percentage, even `0%`, a proof has no count, and a violation also gives the drift that's allowed at its reading.

### `--places`
- Each figure is rounded from its own exact value, so the drift may differ slightly from the difference of the two forces shown. It has no trailing zeros, is never `-0`, and isn't marked as rounded.
- If N places would break rule 11, that violation's two forces, drift and drift allowed all get the fewest places above N that keep it, even past 30. Its reading doesn't change. A dip's forces always get N, even if they then look the same.
- Readings that fit are kept. To replace the others, the nearest are tried first, and then the whole range, whatever `--depth` is. The forces are those at the new readings.
- Undecided ranges are joined again where rounding makes them meet. They stop at the ends of the sensor's range, which are written in full.

### A run that's disturbed
- If a large file is changed during the run, the report stops before the changed part, with no summary. Adding to its end counts as a change, since its last sensor may have been half written.
- If the report's reader stops early, as `head` does, the exit code is 141 and there's no message.
