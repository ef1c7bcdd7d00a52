# calprove
Proves that a load cell's calibration polynomial rises across its whole range, and stays within a tolerance of the curve that it replaces. It works on the decimal coefficients exactly, with no floating point, so it can't step over a narrow dip as sampling can.

    stet build -o tmp/calprove
    tmp/calprove examples/lab.txt
    tmp/calprove --depth 200 - < examples/lab.txt

## Input
A file has a block for each sensor. **Coefficients start with the constant,** so this curve is 25.4x - 0.2x².

    sensor point-load-50
      range 0 2
      curve 0 25.4 -0.2
      previous 0 25
      tolerance 0.15

`range` has the lowest and highest readings. `tolerance` is the largest allowed difference in force. Leave out both it and `previous` for a first calibration. Numbers can be of any length, and can have an exponent of up to three digits, as in `3.1E-02`. A line that starts with `#` is a comment.

## Output
    point-load-50: FAILED
      rising: proved from 0 to 2, in 1 piece
      within 0.15 of the previous curve: violated
        reading 1 gives 25.2
        the previous curve gives 25, which is 0.2 away
    1 sensor: 0 passed, 1 failed, 0 undecided

Each check is **proved**, **violated** at exact readings, or **undecided** in the ranges that it lists. Undecided means that a piece was still doubtful after `--depth` halvings, which is 64 by default. A greater depth settles a near miss. But if the slope touches zero, or the drift touches the tolerance, at a reading that no halving lands on, it stays undecided at every depth.

| Exit code | Meaning |
|-|-|
| 0 | Every check was proved |
| 1 | At least one was violated |
| 2 | The input or the command line was wrong, the file changed during the run, or the report couldn't be written |
| 3 | None was violated, but at least one was undecided |

## How it works
Both checks ask whether a polynomial is ever negative: the curve's slope, or the tolerance minus the drift in each direction. That polynomial is rewritten in Bernstein form, and a piece of the range is cleared if none of its coefficients is negative. A doubtful piece is halved by long-integer additions and shifts, on a small stack of buffers that each core reuses for the whole run.

The file is read twice, in batches and on every core (src/passes.stet). The first pass only looks for a mistake, and the second checks and prints. Each sensor gets the first of these that can settle it, and the report is the same whichever does (src/checker.stet):

1. **The screen** clears a check that plainly needs no halving. It takes the leading 30 bits of each term, and a slack for the rest (src/screen.stet).
2. **The short code** finds the exact Bernstein coefficients in up to 512 bits, and halves their leading 128, always rounding down. It gives up if the dropped bits could change a sign (src/short_checks.stet, src/short_search.stet). A violation's forces are exact (src/evidence.stet).
3. **The general code** takes numbers of any length, and never drops a bit (src/bernstein.stet, src/search.stet, src/piece.stet). It gets every sensor that's undecided, has a degree over 15, or has a number with over 18 significant digits.

### Speed
    python3 bench/archive.py 1000000 > tmp/archive.txt
    time tmp/calprove tmp/archive.txt > tmp/report.txt

On four cores with AVX-512, that archive (242 MB) takes 0.1 to 0.15 seconds and about 8 MB. With only AVX2 it takes a fifth longer. Input from a pipe can't be read twice, so all of it is kept in memory. A sensor that needs the general code takes 20 or more times as long as the others. A search to depth 20,000 at degree 7 takes about a second and 4 MB, and one to depth 64 at degree 1,001 takes 21 seconds and 25 MB.

## How sure it is
Most sensors are settled by the screen or the short code, and **nearly all that's proved is about the general code.** That the three give the same report is only tested.

**Checked on every call.** Before a violation is reported, its readings are put into the original curves, without the halving code. In the general code, it's proved that none gets past that check unless its readings are in the range, its forces are the curves' exact values there, and they break the rule. The short code's check is only tested.

**Proved about the general code:**
- A check is called proved only if its searches passed. A search passes only if it has as many clean tests of signs as the halvings made pieces, so it can't pass by giving up at the depth limit.
- A flat curve is never called rising, nor is one that ends below where it starts.
- A sensor passes exactly when each of its checks was proved, and drift is checked whenever the sensor has a previous curve.
- The additions and shifts of a halving never allocate.

**Proved about the rest:**
- When the short code's halving ends in a pass, it has counted as many cleared pieces as the halvings made. Its additions and shifts never allocate.
- Counting a sensor, or adding two tallies, changes just the right counts. The exit code chosen for a tally is 0 exactly when it has no failed or undecided sensor.

**Only tested:**
- That a curve which is called rising, or near its predecessor, really is. That rests on the slope and drift polynomials, the Bernstein form, the long-integer arithmetic, the slacks and the order of the stack. The tests compare those with plain versions and with curves whose roots are known, and test/cross_check.py checks about 2,500 printed reports against Sturm's theorem.
- That the screen and the short code give the general code's report, byte for byte, and that the quick first pass confirms only what the plain parser accepts.
- That everything outside the undecided ranges was cleared, and that the stack stays small.
- Reading the file, cutting it into batches, printing the report in order, and the code that connects them to the checks.
