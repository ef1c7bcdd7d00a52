# calprove
Proves that a load cell's calibration polynomial rises across its whole range, and stays within a tolerance of the curve that it replaces. It works on the decimal coefficients exactly, with no floating point, so it can't step over a narrow dip as sampling can.

    stet build -o tmp/calprove
    tmp/calprove examples/lab.txt
    tmp/calprove --depth 200 - < examples/lab.txt

## Input
A file has a block for each sensor. **Coefficients start with the constant,** so this curve is 25.4x - 0.2x².

    sensor point-load-50
      range 0 2
      curve 0 25.4 -0.2
      previous 0 25
      tolerance 0.15

`range` has the lowest and highest readings. `tolerance` is the largest allowed difference in force. Leave out both it and `previous` for a first calibration. Numbers can be of any length, and can have an exponent of up to three digits, as in `3.1E-02`. A line that starts with `#` is a comment.

## Output
    point-load-50: FAILED
      rising: proved from 0 to 2, in 1 piece
      within 0.15 of the previous curve: violated
        reading 1 gives 25.2
        the previous curve gives 25, which is 0.2 away
    1 sensor: 0 passed, 1 failed, 0 undecided

Each check is **proved**, **violated** at exact readings, or **undecided** in the ranges that it lists. Undecided means that a piece was still doubtful after `--depth` halvings, which is 64 by default. A greater depth settles a near miss. But if the slope touches zero, or the drift touches the tolerance, at a reading that no halving lands on, it stays undecided at every depth.

| Exit code | Meaning |
|-|-|
| 0 | Every check was proved |
| 1 | At least one was violated |
| 2 | The input or the command line was wrong, or the report couldn't be written |
| 3 | None was violated, but at least one was undecided |

## How it works
Both checks ask whether a polynomial is ever negative: the curve's slope, or the tolerance minus the drift in each direction. That polynomial is rewritten in Bernstein form (src/bernstein.stet), and a piece of the range is cleared if none of its coefficients is negative. A doubtful piece is halved in place by long-integer additions and shifts (src/piece.stet, src/limbs.stet), on one stack of buffers that serves the whole run (src/search.stet).

On one core, 200,000 sensors of degree 6 take about 2 seconds and 300 MB. A search to depth 20,000 at degree 7 takes half a second and 1 MB, and one to depth 64 at degree 1,001 takes 19 seconds and 22 MB.

## How sure it is
**Checked on every call.** Before a violation is reported, its readings are put into the original curves, without the halving code. It's proved that none gets past that check unless its readings are in the range, its forces are the curves' exact values there, and they break the rule.

**Proved about the code:**
- A check is called proved only if its searches passed. A search passes only if it has as many clean tests of signs as the halvings made pieces, so it can't pass by giving up at the depth limit.
- A flat curve is never called rising, nor is one that ends below where it starts.
- A sensor passes exactly when each of its checks was proved, and drift is checked whenever the sensor has a previous curve. The exit code chosen for a list of results is 0 exactly when they all passed.
- The additions and shifts of a halving never allocate.

**Only tested:**
- That a curve which is called rising, or near its predecessor, really is. That rests on the slope and drift polynomials, the Bernstein form, the long-integer arithmetic and the order of the stack. The tests compare those with plain versions and with curves whose roots are known, and test/cross_check.py checks 1,500 printed reports against Sturm's theorem.
- That everything outside the undecided ranges was cleared, and that the stack stays small.
- Reading the file, printing the report, and the code that connects them to the checks.
