# Notes

## Open questions about the spec
None.

## Rules that must always hold
1. A curve is called rising only if every higher reading gives a higher force, across the entire range.
2. A curve is called near its predecessor only if, at every reading of the range, its drift is at most what's allowed at that reading.
3. Every violation comes with exact readings, inside the range, that show it. For drift, that's a reading where it's more than all of the amounts allow.
4. Reaching the depth limit gives an undecided result, and never a pass.
5. The curve that's checked is the one that was written: no answer rests on a rounded digit, and no line is skipped.
6. The report is the same however many cores there are, and whichever code settles a sensor.
7. An undecided check lists every reading that wasn't cleared.
8. Each sensor is counted once, under the status that its report gives, and the exit code follows from those counts.
9. Input that stops partway through a line never gets a verdict for any sensor.
10. If files are each accepted alone, they're accepted when joined end to end, and each sensor gets the same report as it got in its own file.
11. A byte-order mark never hides a line or changes a number.
12. Adding another amount to a tolerance never stops a sensor from passing at the same depth.
13. `--places` never changes a verdict, a sensor's status, the summary or the exit code of a run with a valid N.
14. Without `--places`, every figure is written in full, and the option costs no time.
15. Input with a zero byte anywhere never gets a verdict for any sensor.
16. At any `--places`, a drift violation's printed drift is more than its printed limit. That's the "at most" figure if there is one, and otherwise the tolerance in the check's own line.

## Other rules
- A level stretch is a violation, since two forces would look alike there. A slope of zero at a single reading, as x³ has at 0, is allowed.
- A tolerance has one to three amounts, joined by `or`, in any order and each kind at most once: a force, a percentage of the previous curve's force at the same reading (`%`), and a percentage of full scale (`%FS`). Full scale is the larger of the previous curve's forces at the range's two ends. The forces' signs are ignored.
- The drift allowed at a reading is the greatest of the amounts, and exactly that much is allowed in either direction.
- The predecessor is optional. Without one, the report says that drift wasn't checked, and the sensor can still pass.
- Each check reports one violation, which outranks any ranges that the same check had left undecided.
- A coefficient's leading bits are enough where the rest can't change a sign. Otherwise all of them are halved.
- An exact touch that no halving lands on, as x³ has from -1 to 2, stays undecided at every depth. With `%` alone, that includes such a reading where two different curves both give zero, even if one is exactly that percentage above the other. Two curves that are the same are always proved near.
- A mistake anywhere in the file stops the run before any sensor is checked. A file with no sensors is a mistake too.
- A missing line feed at the end is only reported if there's no other mistake, even one that the cut itself made, as in `1.5E-`.
- The command takes one file, so among files that were joined it can't notice an empty one, or every cut.
- A large file is read twice. If it's changed in between, the report stops before the changed part, with no summary and exit code 2. Adding to its end counts as a change, since its last sensor may have been half written.
- If the report's reader stops early, as `head` does, the exit code is 141 and there's no message.
- A sensor's lines can come in any order, but each only once. Its name is the rest of its `sensor` line, can't have control characters, and needn't be unique.
- A line ends with LF or CR LF. A comment has a line to itself, and is refused if it has any other line break inside it, such as a CR alone, since that could hide a line. If it also has a zero byte, that's the mistake that's reported. Any other byte is allowed in a comment.
- A byte-order mark that isn't at the very start of its line is an ordinary character. So it's refused after an indent, or in a keyword or a number, and allowed in a name or a comment.
- A comma is never part of a number or a separator, so `1,5` is refused.
- A range's low reading has to be below its high one, and an amount can't be negative. Zero, and percentages over 100, are allowed.
- A violation's readings are chosen to be short. They needn't be the worst ones, or mark the whole of a dip. One that needs over 64 places more than the range's width may get up to twice as many.
- Undecided ranges are rounded outward to short decimals, within the sensor's range, and are joined where they meet.
- `--places N` takes a whole number from 0 to 30, and only applies to the lines beneath a check. A force, a drift or a drift allowed is rounded from its own exact value to the nearest, with a tie going away from zero.
- If N places would break rule 16, that violation's two forces, drift and drift allowed all get the fewest places above N that keep it, even past 30. Its reading doesn't change, and a dip's forces always get N.
- A wrong N for `--places` or `--depth` is reported before a FILE that's missing, empty or given twice.
- Rule 3 outranks `--places`, so a reading is never just rounded. Readings that don't fit are replaced by ones that do and that also show a violation of that check, and the forces are those at the new readings. The nearest are tried first, and then the whole range, whatever `--depth` is. If there are none, the readings stay as they are without the option.
- With `--places`, undecided ranges are rounded outward again, and joined where they then meet. They still stop at the ends of the sensor's range, which are written in full.
- A drift proof's count of pieces adds up both directions, so it's at least 2. If the tolerance has either kind of percentage, even `0%`, a proof has no count, and a violation also gives the drift that's allowed at its reading.
- The degree and the depth have no cap, so a huge one can take a very long time.
