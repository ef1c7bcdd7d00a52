# Reviews

## 2027-01-08, of c153069
**No bug was found.**

### What was tried
- About 310,000 made-up sensors against a separate model in exact fractions, which checked each verdict, count of pieces, printed figure and summary. They had touches and near misses, degrees up to 17, exponents near 350 and 999, 17 to 19 digits, every kind of tolerance, depths from 0 to 64, and places from 0 to 30. Their names and comments looked like numbers or keywords.
- About 48,000 more with an amount added to the tolerance. None stopped passing, and the general code chose the same readings as the short code.
- About 200,000 damaged files against a separate parser, with stray marks, line breaks, control characters, invalid UTF-8, and lines lost, moved or repeated. The two agreed on which to accept, and on the reports. In a long file with three mistakes, the first one's line was always given.
- A large file that was added to, cut, edited or copied over during the report. Each stopped it with exit code 2 and no summary, unless the change was to a part already read. One that was deleted, or replaced by a rename, got the whole report of the file that was opened.
- A link, a pipe, a folder, UTF-16, the report fed back in or appended to its own input, closed and full outputs, a slow reader, signals, one core, and wrong options.
- A file of 4.6 GB with 19 million sensors, a number with a million digits, a range of ±1e999 with `--places`, and depth 100,000. None took long.

### For the owner to decide
README.md or NOTES.md already names the first four gaps. Each could hurt a user, and the worst is first. A `/` stands for a line feed.

1. **A file that's cut between two lines can turn a failure into a pass.** `sensor a / range 0 2 / curve 0 25.4 -0.2 / previous 0 25 / tolerance 0.15 /` fails. Without its last two lines, it passes with exit code 0, and only "drift: not checked" hints at the loss. Should a first calibration have to say that it is one?
2. **Joining files can hide a cut inside a line.** `sensor a / range 0 2 / curve 0 25.4 -20 /` fails. Cut just after `25.4`, it's refused alone. But in `cat *.txt | calprove -`, which README.md suggests, it's "proved" to rise with exit code 0 if the next file starts with a blank line. Should the command take several files?
3. **`--places` can put figures in the lab's records that contradict the verdict.** With `--places 0`, the first sensor above is "violated" with "reading 1 gives 25" and "the previous curve gives 25, which is 0 away". With `--places 1`, `range 0 2 / curve 0.5 250.8 / previous 0 250 / tolerance 0.5% or 1.25` is "1.3 away" where "at most 1.3 is allowed". The ticket asks for this rounding, and it's the open question in NOTES.md.
4. **A good sensor with a signed range can't pass on a percentage alone.** `range -32768 32767 / curve 0 0.06101 / previous 0 0.061 / tolerance 0.5%` drifts by under 0.02%, but is undecided even at depth 1,000, since no halving lands on 0. Adding `or 0.001` makes it pass, and the report doesn't suggest that. Any other exact touch between halvings is undecided too, as x³ is from -1 to 2.
5. **README.md's time for `--places` is low.** It says that a million sensors that all fail take up to 3 seconds. Ten copies of `bench/archive.py 100000 0 0 1 0` took 6.4 seconds on four cores with `--places 0`, and 0.9 with `--places 3`. That's still within the ticket's "seconds".

## 2027-01-08, of 383ee46
**No bug was found.** The code is the same as in the review above, so this one looked elsewhere.

### What was tried
- 276,000 made-up sensors through the ordinary build, the release build and one without AVX-512, with and without `--places`. All three gave the same reports. Every violation and its figures were checked in exact fractions, but a proof only at the range's ends and five random readings.
- The same sensors again, shuffled and respelled, with the same reports. They had up to 70 padding zeros, 2,100 blanks between words, 2,000 comments inside a sensor, and more ranges than the cache holds. Some ranges were narrow and far from zero, or had ends of 18 digits.
- A marked sensor line at each offset around the end of a batch, and 5,000 sensors under valgrind, which found no memory error.
- Standard input that was non-blocking, a socket, a reset socket, a terminal, or a file partly read already. Signals while reading, a non-blocking output, and limits on file size, stack and memory. With only six file descriptors, the runtime stops partway through the report, with a message and exit code 102.
- About 40 odd command lines, and names with Unicode line breaks and invisible characters.
- A million sensors that each have their own range (0.6 to 4 seconds), that have 19 digits as NumPy saves them (4.5 seconds), or that have `0.5%` alone and mostly fail (10 seconds, with or without `--places`). Also degrees up to 59, 30 million comments, and a 97 MB file with no line feeds.

### For the owner to decide
The five above are still open. These are new, and the worst is first. A `/` stands for a line feed.

1. **A comment can hide a stretch of zero bytes, such as a crash or a broken copy leaves.** `# bay 1 / sensor a / range 0 2 / curve 0 25.4 -20 / sensor b / range 0 2 / curve 0 25 /` fails. With its 6th to 40th bytes set to zero, sensor a is gone and the run passes, with exit code 0 and no warning. It's rare, since the damage has to start in a comment and leave whole sensors. In an archive with a comment above each sensor, 1 of 332 zeroed blocks of 4 KB was accepted, and lost 17 sensors. Should a comment with a zero byte be refused?
2. **Joining files hides an empty one.** An export of 0 bytes is refused alone, with "there are no sensors to check". Beside a passing file in `cat *.txt | calprove -`, it gives exit code 0. README.md only warns of a missing line feed there. Taking several files would settle this too.
3. **Forgetting N gives a message that doesn't name `--places`.** `calprove --places cells.txt` takes the file's name for N, and says "too few arguments for FILE: expected 1". The ticket asks that a wrong N get a message that names `--places`. It isn't listed as a bug, since FILE is then missing too, and the exit code is 2 with no report.
