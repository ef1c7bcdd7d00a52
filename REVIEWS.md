# Reviews

## 2027-01-08, of c153069
**No bug was found.**

### What was tried
- About 310,000 made-up sensors against a separate model in exact fractions, which checked each verdict, count of pieces, printed figure and summary. They had touches and near misses, degrees up to 17, exponents near 350 and 999, 17 to 19 digits, every kind of tolerance, depths from 0 to 64, and places from 0 to 30. Their names and comments looked like numbers or keywords.
- About 48,000 more with an amount added to the tolerance. None stopped passing, and the general code chose the same readings as the short code.
- About 200,000 damaged files against a separate parser, with stray marks, line breaks, control characters, invalid UTF-8, and lines lost, moved or repeated. The two agreed on which to accept, and on the reports. In a long file with three mistakes, the first one's line was always given.
- A large file that was added to, cut, edited or copied over during the report. Each stopped it with exit code 2 and no summary, unless the change was to a part already read. One that was deleted, or replaced by a rename, got the whole report of the file that was opened.
- A link, a pipe, a folder, UTF-16, the report fed back in or appended to its own input, closed and full outputs, a slow reader, signals, one core, and wrong options.
- A file of 4.6 GB with 19 million sensors, a number with a million digits, a range of ±1e999 with `--places`, and depth 100,000. None took long.

### For the owner to decide
README.md or NOTES.md already names the first four gaps. Each could hurt a user, and the worst is first. A `/` stands for a line feed.

1. **A file that's cut between two lines can turn a failure into a pass.** `sensor a / range 0 2 / curve 0 25.4 -0.2 / previous 0 25 / tolerance 0.15 /` fails. Without its last two lines, it passes with exit code 0, and only "drift: not checked" hints at the loss. Should a first calibration have to say that it is one?
2. **Joining files can hide a cut inside a line.** `sensor a / range 0 2 / curve 0 25.4 -20 /` fails. Cut just after `25.4`, it's refused alone. But in `cat *.txt | calprove -`, which README.md suggests, it's "proved" to rise with exit code 0 if the next file starts with a blank line. Should the command take several files?
3. **`--places` can put figures in the lab's records that contradict the verdict.** With `--places 0`, the first sensor above is "violated" with "reading 1 gives 25" and "the previous curve gives 25, which is 0 away". With `--places 1`, `range 0 2 / curve 0.5 250.8 / previous 0 250 / tolerance 0.5% or 1.25` is "1.3 away" where "at most 1.3 is allowed". The ticket asks for this rounding, and it's the open question in NOTES.md.
4. **A good sensor with a signed range can't pass on a percentage alone.** `range -32768 32767 / curve 0 0.06101 / previous 0 0.061 / tolerance 0.5%` drifts by under 0.02%, but is undecided even at depth 1,000, since no halving lands on 0. Adding `or 0.001` makes it pass, and the report doesn't suggest that. Any other exact touch between halvings is undecided too, as x³ is from -1 to 2.
5. **README.md's time for `--places` is low.** It says that a million sensors that all fail take up to 3 seconds. Ten copies of `bench/archive.py 100000 0 0 1 0` took 6.4 seconds on four cores with `--places 0`, and 0.9 with `--places 3`. That's still within the ticket's "seconds".
