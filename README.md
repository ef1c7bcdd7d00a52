# calprove
A testing lab turns a load cell's readings into forces with a fitted polynomial. If that curve has a dip, two different forces look alike. calprove proves that each curve rises across its whole range, and that it stays within a tolerance of the curve that it replaces. It works on the decimal coefficients exactly, so it can't step over a narrow dip as sampling can.

## A first run
Build the program:

    stet build -o tmp/calprove

Save this as tmp/cells.txt:

    sensor uniaxial-500
      range 0 2
      curve 0.021 250.13 -1.246 3.1E-02
      previous 0 250 -1.2 0.04
      tolerance 0.25

    sensor triaxial-200
      range 0 2
      curve 0 468.72 -375 100

    sensor direct-shear
      range 0 2
      curve 0.00417 25.41239
      previous 0.00152 25.10461
      tolerance 0.5% or 0.1

Check it:

    tmp/calprove tmp/cells.txt

It prints this report, and exits with code 1:

    uniaxial-500: passed
      rising: proved from 0 to 2, in 1 piece
      within 0.25 of the previous curve: proved from 0 to 2, in 2 pieces
    triaxial-200: FAILED
      rising: violated
        reading 1.24 gives 195.2752
        reading 1.26 gives 195.2748, which is no higher
      drift: not checked, since there's no previous curve
    direct-shear: FAILED
      rising: proved from 0 to 2, in 1 piece
      within 0.5% or 0.1 of the previous curve: violated
        reading 2 gives 50.82895
        the previous curve gives 50.21074, which is 0.61821 away
        at most 0.2510537 is allowed there
    3 sensors: 1 passed, 2 failed, 0 undecided

Each check is **proved**, **violated** at exact readings, or **undecided** in the ranges that it lists. A proof halves the range into pieces, until the rule is sure to hold in each.

## The input
Each sensor has a block of lines, which begins with its name.

- `range` gives the lowest and highest readings.
- `curve` gives the coefficients, **starting with the constant.** So `curve 0 25.4 -0.2` is 25.4x - 0.2x².
- `previous` gives the curve that it replaces, and `tolerance` says how far the force may drift from that one. Leave out both for a first calibration.

A line that starts with `#` is a comment. If the file has a mistake, the program names it and checks no sensor.

A tolerance has one to three amounts, joined by `or`, as in `0.02%FS or 0.5% or 0.1`. Each kind can come once, in any order, and none can be negative. At each reading, the curve may drift either way by up to the **greatest** of them.

| Amount | The drift that it allows |
|-|-|
| `0.1` | That force |
| `0.5%` | That percentage of the **previous** curve's force at the same reading, ignoring its sign |
| `0.02%FS` | That percentage of full scale, which is the larger of the previous curve's forces at the range's two ends, ignoring their signs |

**`0.5%` alone allows no drift at zero force, so give it a floor,** as in `0.5% or 0.1`. Without one, a good sensor whose force passes through zero can fail or stay undecided.

**The last line has to end with a line feed,** or the file is refused, since it may have been cut short. But **a cut that falls exactly between two lines can't be noticed,** unless it leaves a sensor without a line that it needs.

To check a folder, **check each file by itself.** This command names each file in examples/ before its report, and exits with 1 unless all of them passed:

    (code=0; for file in examples/*.txt; do echo "$file"; tmp/calprove "$file" || code=1; done; exit $code)

You can also join files, and each sensor gets the report that it would get alone. But **joining hides an empty file, and can hide a cut inside a line** in any file except the last. So a broken export can pass that way.

## Options
The command is `calprove [--depth N] [--places N] FILE`. If FILE is `-`, it reads standard input.

`--depth N` halves a range at most N times, and is 64 by default. A piece that's still doubtful then is undecided, and a greater depth settles a near miss.

`--places N` rounds the figures beneath a check to N decimal places, from 0 to 30. Without it, they're printed in full.

- Forces and drifts are rounded to the nearest, and a tie goes away from zero. A drift violation gets more places if N would make it look allowed.
- A violation's readings stay exact. They're replaced by shorter ones that also break the rule, if the range has any.
- An undecided range is rounded outward.

## Exit codes
| Code | Meaning |
|-|-|
| 0 | Every check was proved |
| 1 | At least one was violated |
| 2 | The input or the command line was wrong, the file changed during the run, or the report couldn't be written |
| 3 | None was violated, but at least one was undecided |

## Limits
If the slope touches zero, or the drift touches the tolerance, at a reading that no halving lands on, the check stays undecided at every depth.

A number can be of any length, and its exponent can have up to three digits. The degree and the depth have no cap, but huge ones are slow. Input from a pipe is kept in memory, but a large file isn't.

On four cores with AVX-512, a million typical sensors (242 MB, from `python3 bench/archive.py 1000000`) take about 0.2 seconds and 8 MB. They take 10 to 15 seconds if every tolerance has a percentage, and about 6 with `--places 0` if nearly all of them fail.

## What's proved, and what's only tested
A run reads the file's numbers, reaches verdicts on them, and puts those into words. **The middle step is proved. Reading is only partly proved, and the report's words and digits are only tested.**

The file is read twice, in batches: first to look for a mistake, and then to check it. Each sensor gets the first of three ways that can settle it. **The screen** clears a check that needs no halving, **the short code** halves in machine words, and **the general code** takes all the rest, including every tolerance with a percentage.

### Proved
The proofs are about every rational reading, and they trust the claims of Stet's own libraries. These hold of the numbers that were read, in all three ways:

- If a curve is called rising, every higher reading in the range gives a higher force.
- Drift is checked whenever a previous curve was read. If it's called proved, it's within the tolerance at every reading in the range.
- A violation's readings are in the range and break the rule. Its figures are exact, until `--places` rounds them.
- If a check is undecided, its rule holds in each stretch outside the ranges that are listed.

These are proved of the rest of a run:

- Within each batch of the file, each sensor is counted once, under its status. After a whole report, the exit code follows from the statuses, and once the command line is accepted there's no other way to exit with 0.
- The batches make up the whole file. No report is begun unless the input ends with a line feed, provided that it doesn't change during the first pass.
- In a file with no mistake, the screen and the short code get the exact numbers on a sensor's own lines. The general code gets all of those lines, and the exact value of each number.
- In the general code, `--places` changes no verdict, and rounds a figure to the nearest. A rounded drift violation is still over its limit, and the count of places that's chosen for it is the fewest, from N up, that shows this. Of the short code's rounding, only that count is proved.
- The general code never halves past the depth that it's given to reach a verdict, and a halving's additions and shifts never allocate memory.

### Checked on every call
A violation's readings are put into the original curves, and only a real violation gets past that check. Finding them isn't proved, and the general code panics if 128 tries give none. The second pass over the file also checks that each batch has the same checksum as in the first, and that the file hasn't grown.

### Only tested
- A run ends without a panic, each search gets the `--depth` that was asked for, and a check is settled whenever that depth allows. A program that left every check undecided would meet the proofs.
- The right bytes are read for each batch, and no sensor is split between two. The general code puts a sensor's numbers together into the right range, curves and tolerance.
- Valid input is accepted, and all other input is refused with the right mistake and line. That includes zero bytes and odd line breaks in comments.
- The three ways give the same report, with or without `--places`. It has the right words, digits and totals, in the file's order, on any number of cores.
- Over a whole run, `--places` changes only the lines beneath a check, and rounds and replaces their figures as described above.
- Joined files get the reports that they got alone, and adding an amount to a tolerance never stops a sensor from passing at the same depth.

test/cross_check.py also checks thousands of printed reports by another method, Sturm's theorem. Other scripts run this page's example and its command for a folder.

## A map of src/
Both checks ask whether a polynomial is ever negative: the curve's slope, or the tolerance minus the drift. It's rewritten in Bernstein form, and a piece of the range is clear if none of its coefficients is negative.

| Job | Modules |
|-|-|
| The run | `main` reads the options. `passes` goes through the file twice, first for mistakes and then to check it. `checker` picks one of the three ways, and `tally` gives the exit code |
| Reading | `sensors` is the parser that decides what's valid. `input`, `batch`, `lines`, `marks`, `syntax`, `scan`, `numbers` and `range_cache` read a large file quickly |
| The screen | `screen`, `estimates` and `weights` |
| The short code | `short_checks`, `short_search`, `short_curve` and `evidence`, on the numbers in `short` and `wide` |
| The general code | `findings` runs `rising` and `drift`, which use `search`, `bernstein`, `bundle` and `piece`, on the numbers in `exact` and `limbs` |
| `--places` | `places` rounds a figure, `printed_excess` rounds a drift violation, and `grid` finds shorter readings |
| The report | `report` words the general code's findings, and `short_report` writes the others to an `output` |
| The claims | They start from `findings.are_true` and `short_findings.are_true`. `meaning`, `tolerance` and `spelling` define their terms, and theory/ has the mathematics |
| The tests | Each module's are beside it. `main.tests` and runs/ run the whole program, and `models.tests` has slow versions to compare with |

NOTES.md has the rules that must always hold, and the rarer cases.
