# calprove
Proves that a load cell's calibration polynomial rises across its whole range, and stays within a tolerance of the curve that it replaces. It works on the decimal coefficients exactly, with no floating point, so it can't step over a narrow dip as sampling can.

    stet build -o tmp/calprove
    tmp/calprove examples/lab.txt
    tmp/calprove --depth 200 - < examples/lab.txt

## Input
A file has a block for each sensor. **Coefficients start with the constant,** so this curve is 25.4x - 0.2x².

    sensor point-load-50
      range 0 2
      curve 0 25.4 -0.2
      previous 0 25
      tolerance 0.15

`range` has the lowest and highest readings. `tolerance` is the largest allowed difference in force. Leave out both it and `previous` for a first calibration. Numbers can be of any length, and can have an exponent of up to three digits, as in `3.1E-02`. A line that starts with `#` is a comment.

**The last line has to end with a line feed,** even if it's a comment or only has spaces. Otherwise the input may have been cut short, so it's refused and no sensor is reported. The format has no closing line, so **a cut that falls exactly between two lines can't be noticed,** unless it leaves a sensor without a line that it needs.

To check a folder, join its files, as in `cat *.txt | tmp/calprove -`. Each sensor gets the report that it would get in its own file. UTF-8 byte-order marks at the very start of a line are ignored, so files from Windows can be joined too. But joining can hide a missing line feed in any file except the last, so check a doubtful copy by itself.

## Output
    point-load-50: FAILED
      rising: proved from 0 to 2, in 1 piece
      within 0.15 of the previous curve: violated
        reading 1 gives 25.2
        the previous curve gives 25, which is 0.2 away
    1 sensor: 0 passed, 1 failed, 0 undecided

Each check is **proved**, **violated** at exact readings, or **undecided** in the ranges that it lists. Undecided means that a piece was still doubtful after `--depth` halvings, which is 64 by default. A greater depth settles a near miss. But if the slope touches zero, or the drift touches the tolerance, at a reading that no halving lands on, it stays undecided at every depth.

| Exit code | Meaning |
|-|-|
| 0 | Every check was proved |
| 1 | At least one was violated |
| 2 | The input or the command line was wrong, the file changed during the run, or the report couldn't be written |
| 3 | None was violated, but at least one was undecided |

## How it works
Both checks ask whether a polynomial is ever negative: the curve's slope, or the tolerance minus the drift in each direction. That polynomial is rewritten in Bernstein form, and a piece of the range is cleared if none of its coefficients is negative. A doubtful piece is halved by long-integer additions and shifts, on a small stack of buffers that each core reuses for the whole run.

The file is read twice, in batches and on every core (src/passes.stet). The first pass only looks for a mistake, and the second checks and prints. Each sensor gets the first of these that can settle it, and the report is the same whichever does (src/checker.stet):

1. **The screen** clears a check that plainly needs no halving. It takes the leading 30 bits of each term, and a slack for the rest (src/screen.stet).
2. **The short code** finds the exact Bernstein coefficients in up to 512 bits, and halves their leading 128, always rounding down. It gives up if the dropped bits could change a sign (src/short_checks.stet, src/short_search.stet). A violation's forces are exact (src/evidence.stet).
3. **The general code** takes numbers of any length, and never drops a bit (src/bernstein.stet, src/search.stet, src/piece.stet). It gets every sensor that's undecided, has a degree over 15, or has a number with over 18 significant digits.

### Speed
    python3 bench/archive.py 1000000 > tmp/archive.txt
    time tmp/calprove tmp/archive.txt > tmp/report.txt

On four cores with AVX-512, that archive (242 MB) takes 0.1 to 0.15 seconds and about 8 MB. With only AVX2 it takes a fifth longer. Input from a pipe can't be read twice, so all of it is kept in memory. A sensor that needs the general code takes 20 or more times as long as the others. A search to depth 20,000 at degree 7 takes about a second and 4 MB, and one to depth 64 at degree 1,001 takes 21 seconds and 25 MB.

## How sure it is
src/meaning.stet says what the proofs mean by "rises" and "stays near", for every rational reading, and src/spelling.stet says what number a word stands for. The mathematics in between is in src/theory/, and is all proved. The proofs trust the claims of Stet's own libraries, such as its big integers.

**Proved, whichever of the three ways settles a sensor.** No report can be written unless these are true of it (`report.are_true`, `short_findings.are_true`):
- If a curve is called rising, every higher reading in the range gives a higher force.
- If it's called near its predecessor, no reading in the range takes it beyond the tolerance. Drift is checked whenever a previous curve was read.
- A violation's readings are in the range, its forces are the curves' exact values there, and they break the rule.
- If a check is undecided, its rule holds in each stretch of the range between those that are listed.

So no verdict rests on a dropped bit, an overflow, or a piece that was skipped at the depth limit. These are about the findings and the numbers that were read. Putting the findings into words is only tested.

**Proved about reading the file:**
- No report is begun unless the input ends with a line feed. For a file, this takes it that nothing changes it during the first pass.
- The batches lie end to end and make up the whole file, and the second pass is given all of them. A batch's list of lines leaves out only blank ones.
- Blanking out a batch's byte-order marks turns all those that start a line into spaces, and changes no other byte. So it can't hide a line or change a number.
- The plain parser accepts a word just if it's a number, and gives its exact value.
- In a batch that the quick first pass confirms, each line is a comment, a sensor line, or a keyword followed only by numbers.
- The screen and the short code get the exact value of each number on the sensor's own lines, in order. That includes a range that was remembered, and its weights. This takes it that those words are numbers, and that a sensor has each line that it needs, once.
- If a sensor goes to the general code, the plain parser is given all of its lines and no others.

**Proved about the rest:**
- A batch's tally has one count for each sensor line, under the status of the findings that were reported.
- After a whole report, the exit code is 1 if any batch counted a failure, or else 3 if any counted an undecided sensor, or else 0. Once the command line is accepted, there's no other way to exit with 0.
- The general code never halves past the depth that it was given, and tries at most 128 roundings to find a violation's readings.
- The additions and shifts of a halving never allocate.

**Checked on every call.** Finding a violation's readings isn't proved. They're put into the original curves, and what's proved is that only a real violation gets past that check. The second pass checks each batch's CRC against the first's, and that the file hasn't grown. The screen's table of powers of ten is checked once, by the build.

**Only tested:**
- That a run ends without a panic, and that a check is settled whenever the depth allows. A program that left every whole range undecided would meet the proofs. test/cross_check.py checks about 2,500 printed reports against Sturm's theorem.
- That each search is given the `--depth` that was asked for, and that the short code stops at it.
- That the three ways give the same report, byte for byte, down to the count of pieces and the choice of readings.
- That a batch is only cut before a sensor line, that the quick first pass refuses all else that the plain parser does (such as a missing or repeated line), and that the plain parser gives each line's numbers to the right sensor.
- That valid input is accepted, and which mistake and line number are given for the rest.
- That joined files get the reports that they got alone, and that marks at the starts of lines change no report or message.
- That a comment can't hide a line behind an unusual line break.
- The report's words and digits, its order on several cores, and the summary's totals across batches.
- Reading the file's bytes, and that the stack stays small.
