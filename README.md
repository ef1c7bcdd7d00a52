# calprove
Proves that a load cell's calibration polynomial rises across its whole range, and stays within a tolerance of the curve that it replaces. It works on the decimal coefficients exactly, with no floating point, so it can't step over a narrow dip as sampling can.

    stet build -o tmp/calprove
    tmp/calprove examples/lab.txt
    tmp/calprove --depth 200 - < examples/lab.txt
    tmp/calprove --places 3 examples/lab.txt

## Input
A file has a block for each sensor. **Coefficients start with the constant,** so this curve is 25.4x - 0.2x².

    sensor point-load-50
      range 0 2
      curve 0 25.4 -0.2
      previous 0 25
      tolerance 0.15

`range` has the lowest and highest readings. `tolerance` says how far the force may drift from the previous curve's. Leave out both it and `previous` for a first calibration. Numbers can be of any length, and can have an exponent of up to three digits, as in `3.1E-02`. A line that starts with `#` is a comment. A zero byte is refused anywhere, even in a comment, since it's a sign of a damaged file.

A tolerance has one to three amounts, joined by `or`, as in `tolerance 0.02%FS or 0.5% or 0.1`. They can come in any order, each kind at most once, and none can be negative.

| Amount | The drift that it allows |
|-|-|
| `0.1` | That force |
| `0.5%` | That percentage of the **previous** curve's force at the same reading, ignoring its sign |
| `0.02%FS` | That percentage of full scale, which is the larger of the previous curve's forces at the range's two ends, ignoring their signs |

At each reading, the drift allowed is the **greatest** of the amounts, never their sum. Exactly that much is allowed, in either direction.

**`0.5%` alone allows no drift at zero force, so give it a floor,** as in `0.5% or 0.1`. Without one, any offset at a reading where the previous curve gives zero breaks the limit. And if two different curves both give zero at a reading that no halving lands on, the check can't be proved at any depth.

**The last line has to end with a line feed,** even if it's a comment or only has spaces. Otherwise the input may have been cut short, so it's refused and no sensor is reported. The format has no closing line, so **a cut that falls exactly between two lines can't be noticed,** unless it leaves a sensor without a line that it needs.

To check a folder, **check each file by itself.** This names each file in examples/ before its report, carries on past any that fail, and ends with code 1 unless all of them passed:

    (code=0; for file in examples/*.txt; do echo "$file"; tmp/calprove "$file" || code=1; done; exit $code)

Files can also be joined, and each sensor then gets the report that it would get in its own file. UTF-8 byte-order marks at the very start of a line are ignored, so that works for files from Windows too. But **joining hides an empty file,** which is refused alone, and it can hide a cut inside a line in any file except the last. So a broken export can pass that way.

## Output
    point-load-50: FAILED
      rising: proved from 0 to 2, in 1 piece
      within 0.15 of the previous curve: violated
        reading 1 gives 25.2
        the previous curve gives 25, which is 0.2 away
    1 sensor: 0 passed, 1 failed, 0 undecided

Each check is **proved**, **violated** at exact readings, or **undecided** in the ranges that it lists. Undecided means that a piece was still doubtful after `--depth` halvings, which is 64 by default. A greater depth settles a near miss. But if the slope touches zero, or the drift touches the tolerance, at a reading that no halving lands on, it stays undecided at every depth.

If the tolerance has either kind of percentage, its proof has no count of pieces, and its violation also gives the drift that's allowed at that reading:

      within 0.5% or 1.25 of the previous curve: violated
        reading 1 gives 251.3
        the previous curve gives 250, which is 1.3 away
        at most 1.25 is allowed there

| Exit code | Meaning |
|-|-|
| 0 | Every check was proved |
| 1 | At least one was violated |
| 2 | The input or the command line was wrong, the file changed during the run, or the report couldn't be written |
| 3 | None was violated, but at least one was undecided |

### Fewer decimal places
Figures are printed in full, unless `--places N` asks for N decimal places, from 0 to 30. It applies to the lines beneath a check, and changes no check's own line, status, summary or exit code. With `--places 3`:

      within 4 of the previous curve: violated
        reading 32767 gives 2000.432
        the previous curve gives 1995.162, which is 5.271 away

- **A force, a drift or a drift allowed** is rounded from its own exact value to the nearest, and a tie goes away from zero. There are no trailing zeros, no `-0` and no mark. So the drift may differ slightly from the difference of the two forces shown.
- **A drift violation never looks allowed.** The drift as printed is more than its limit as printed, which is the "at most" figure if there is one, and otherwise the tolerance in the check's own line. If N places don't show that, this violation's two forces, drift and drift allowed all get the fewest places above N that do, even past 30. So against a tolerance of 4, `--places 3` prints `4.0003 away`. A dip's two forces keep N places, even if they then look the same.
- **A violation's readings are always exact.** If they don't fit, they're replaced by ones that do and that also break the rule, and the forces are those at the new readings. If the range has none, as when a dip is too narrow, they keep all their places.
- **An undecided range** is rounded outward, so it still has every reading that wasn't cleared. It stops at the end of the sensor's range, which keeps all its places.

## How it works
Both checks ask whether a polynomial is ever negative: the curve's slope, or the tolerance minus the drift in each direction. That polynomial is rewritten in Bernstein form, and a piece of the range is cleared if none of its coefficients is negative. A doubtful piece is halved by long-integer additions and shifts, on a small stack of buffers that each core reuses for the whole run.

With a percentage of the force, several polynomials are halved together (src/bundle.stet). A piece is cleared by the floor, or else by the percentage if the previous force keeps one sign there. So different amounts can cover different parts of the range.

The file is read twice, in batches and on every core (src/passes.stet). The first pass only looks for a mistake, and the second checks and prints. Each sensor gets the first of these that can settle it, and the report is the same whichever does (src/checker.stet):

1. **The screen** clears a check that plainly needs no halving. It takes the leading 30 bits of each term, and a slack for the rest (src/screen.stet).
2. **The short code** finds the exact Bernstein coefficients in up to 512 bits, and halves their leading 128, always rounding down. It gives up if the dropped bits could change a sign (src/short_checks.stet, src/short_search.stet). A violation's forces are exact (src/evidence.stet).
3. **The general code** takes numbers of any length, and never drops a bit (src/bernstein.stet, src/search.stet, src/piece.stet). It gets every sensor that's undecided, has a percentage in its tolerance, has a degree over 15, or has a number with over 18 significant digits. It also gets any whose violation has a reading that doesn't fit `--places`, and looks for one that does by halving the list of such readings (src/grid.stet).

### Speed
    python3 bench/archive.py 1000000 > tmp/archive.txt
    time tmp/calprove tmp/archive.txt > tmp/report.txt

On four cores with AVX-512, that archive (242 MB) takes 0.1 to 0.15 seconds and about 8 MB. With only AVX2 it takes a fifth longer. Input from a pipe can't be read twice, so all of it is kept in memory. A sensor that needs the general code takes 20 or more times as long as the others. With a percentage in every tolerance, the archive takes 10 to 12 seconds and under 15 MB. A search to depth 20,000 at degree 7 takes about a second and 4 MB, and one to depth 64 at degree 1,001 takes 21 seconds and 25 MB.

With `--places`, the first archive takes under a second. A million sensors that nearly all fail (`bench/archive.py 1000000 0 0 1 0`) take about 1.3 seconds on four cores with `--places 3`, 2.7 with `--places 2`, and 6 with `--places 0` or `--places 1`, since more of their readings have to be replaced. With a percentage in every tolerance too, they take about 15 seconds with `--places 0`.

## How sure it is
A run reads the file's numbers, reaches a verdict on them, and puts it into words. **The middle step is proved. Reading is only partly proved, and the report's words and digits are only tested.** The screen, the short code and the general code are the three ways to settle a sensor, which are described above.

### Proved
**The verdicts.** These hold of the numbers that were read, in all three ways, and with or without `--places`:
- If a curve is called rising, every higher reading in the range gives a higher force.
- If it's called near its predecessor, its drift is within the tolerance at every reading in the range. Drift is checked whenever a previous curve was read.
- A violation's readings are in the range, and they break the rule. Its forces, its drift and the drift allowed are exact, until `--places` rounds them.
- If a check is undecided, its rule holds in each stretch outside the ranges that are listed.

So no verdict rests on a dropped bit, an overflow, or a piece that was skipped at the depth limit.

**The exit code.**
- Within each batch of the file, each sensor is counted once, under the status that its checks gave.
- After a whole report, the exit code is 1 if any sensor failed, or else 3 if any was undecided, or else 0. Once the command line is accepted, there's no other way to exit with 0.

**Reading the file.**
- No report is begun unless the input ends with a line feed. This assumes that the file doesn't change during the first pass.
- The batches make up the whole file, with no gap or overlap. Listing a batch's lines leaves out only blank ones.
- Ignoring the byte-order marks at the start of a line changes no other byte, so it can't hide a line or change a number.
- If the first pass's quick check accepts a batch, each line is a comment, a sensor line, or a keyword followed only by numbers.
- In a file with no mistake, the screen and the short code get the exact value of each number on the sensor's own lines, in order. They never settle a sensor whose tolerance has a `%`, so they can't take a percentage for a force.
- The general code's parser is given all of a sensor's lines and no others. It takes a word for a number only if it is one, and then gets its exact value. **Putting those numbers together into a range, curves and a tolerance is only tested.** Every sensor with a percentage is read this way.

**`--places`.** Except for the last, these are proved of the general code alone. The short code, which reports most violations, is only tested to give the same report.
- Shortening a sensor's readings and undecided ranges changes no verdict, count of pieces or status.
- Rounding a force or a drift gives the nearest number with N places, and a tie goes away from zero. A figure that fits is left alone, and so is every figure without the option.
- Once a drift violation's figures are rounded, its drift is still more than its limit.
- The count of places that's chosen for it is the fewest, from N up, that shows this. That's proved of the short code's count too.

**The work done.**
- The general code never halves past the depth that it's given to reach a verdict. Looking for readings that fit `--places` has no such limit.
- The additions and shifts of a halving never allocate memory.

The proofs are about every rational reading, and they trust the claims of Stet's own libraries, such as its big integers. src/meaning.stet defines "rises" and "stays near", src/tolerance.stet what each amount allows, and src/spelling.stet what number a word stands for. The claims about verdicts start from `findings.are_true` and `short_findings.are_true`, and their mathematics is in src/theory/.

### Checked on every call
- A violation's readings are put into the original curves, and it's proved that only a real violation gets past that check. Finding the readings isn't proved: the general code panics if 128 tries give none.
- The second pass checks that each batch has the same checksum as in the first, and that the file hasn't grown.
- The screen's table of powers of ten is checked too, but only once, by the build.

### Only tested
**Reaching a verdict:**
- A run ends without a panic, and a check is settled whenever the depth allows. A program that left every check undecided would meet the proofs.
- Each search is given the `--depth` that was asked for, the short code stops at it, and the stack stays small.
- The three ways give the same report, byte for byte.
- Adding another amount to a tolerance never stops a sensor from passing at the same depth.

**Reading the file:**
- The right bytes are read for each batch, and no sensor is split between two.
- Valid input is accepted. All other input is refused with the right mistake and line number, as when a sensor's line is missing or repeated.
- Joined files get the reports that they got alone, and byte-order marks at the starts of lines change no report or message.
- The command above for a folder names and checks each file, and only exits with 0 if all passed.
- A comment can't hide a line behind an unusual line break.
- Input with a zero byte anywhere gets no verdict.

**The report:**
- It has the right words, digits and totals, and is in the file's order on any number of cores.
- Over a whole run, `--places` changes only the lines beneath a check, and rounds each force and drift there, to N places or to the count that was chosen. It keeps readings that fit, and replaces the others whenever some that fit show a violation.

test/cross_check.py checks about 3,400 printed reports by another method, Sturm's theorem, and 900 of them have percentages. It checks 4,800 more with `--places`, and tries every short reading wherever a long one was kept.
