"""Prints a made-up archive of a lab's calibrations, to time the program on.

    python3 bench/archive.py 1000000 > tmp/archive.txt

Most curves have a degree of 2 to 5, and a few 7 or 10. Their coefficients have 7 to 17 significant
digits, as fitting programs print them, and their ranges are in mV/V or in converter counts. Nearly
all have a previous curve, and a tolerance of about 0.2% of capacity.

Of every 1,000 sensors, about 866 pass at once, 88 come close to a limit, 45 break one, and 1 touches
one and stays undecided. Four more numbers change that mix, so `1000000 0 0 1 0` makes only sensors
that are meant to fail.
"""
import random
import sys
from decimal import Decimal
from itertools import zip_longest

RANGES = ["0 2", "-2.5 2.5", "0.04 2.0137", "0 8388607", "-32768 32767"]
DEGREES = [2] * 5 + [3] * 6 + [4] * 4 + [5] * 3 + [7, 10]


def add(p, q):
    return [a + b for a, b in zip_longest(p, q, fillvalue=0)]


def multiply(p, q):
    product = [0] * (len(p) + len(q) - 1)
    for i, a in enumerate(p):
        for j, b in enumerate(q):
            product[i + j] += a * b
    return product


def in_readings(p, low, high):
    """Rewrites a polynomial in t, which goes from 0 to 1 across the range."""
    result = [p[-1]]
    for c in reversed(p[:-1]):
        result = add(multiply(result, [-low / (high - low), 1 / (high - low)]), [c])
    return result


def wobble(rng, degree, size):
    return [rng.uniform(-size, size) / (degree + 1) for _ in range(degree + 1)]


def valley(rng, degree, floor):
    """Returns a polynomial in t whose least value is about `floor`."""
    root = rng.uniform(0.1, 0.9)
    bowl = multiply([root * root, -2 * root, 1], add([1], wobble(rng, degree - 2, 0.3)))
    return add(bowl, [floor])


def written(rng, coefficients, digits):
    style = rng.choice(["e", "E", "g", "g", "plain"])
    if style == "g":
        return " ".join(f"{c:.{digits}g}" for c in coefficients)
    words = [f"{c:.{digits - 1}{'E' if style == 'E' else 'e'}}" for c in coefficients]
    if style == "plain":
        words = [f"{Decimal(w):f}" if abs(float(w)) > 1e-12 else w for w in words]
    return " ".join(words)


def touching(rng, low, high):
    """The slope or the drift's margin is a multiple of (3x - r)², and no halving lands on r / 3."""
    unit = Decimal(1 if high < 10 else 10000)
    r, degree = rng.choice([1, 2, 4, 5]), rng.choice(DEGREES)
    of_slope = degree > 2 and rng.random() < 0.5
    reach = max(-low, high) / float(unit)
    others = wobble(rng, degree - 2 - of_slope, 0.3)
    others = [Decimal(f"{c / reach**i:.4g}") for i, c in enumerate(others)]
    margin = multiply([r * r, -6 * r, 9], add([1], others))
    if of_slope:
        curve = previous = [0] + [c * (2520 // (i + 1)) / 1000 for i, c in enumerate(margin)]
        tolerance = Decimal("0.5")
    else:
        tolerance = Decimal(2000 if high < 10 else 10**8)
        curve = [0, 1000 * tolerance]
        previous = add(curve, add([-tolerance], margin))

    def exactly(p):
        return " ".join(f"{Decimal(c / unit**i).normalize():g}" for i, c in enumerate(p))

    return [f"curve {exactly(curve)}", f"previous {exactly(previous)}", f"tolerance {tolerance}"]


def fitted(rng, low, high, kind):
    capacity = rng.choice([5, 10, 20, 50, 100, 200, 500, 1000, 2000])
    tolerance = float(f"{capacity * rng.uniform(0.0015, 0.0025):.3g}")
    degree, digits = rng.choice(DEGREES), rng.randint(7, 17)
    curve = add([low / (high - low), 1], wobble(rng, degree, 0.02))
    drift = wobble(rng, degree, 0.8)
    if kind != "passes":
        floor = 4 ** -rng.uniform(2, 25) if kind == "close" else -(10 ** -rng.uniform(1, 6))
        digits = 17 if kind == "close" else digits
        if degree > 2 and rng.random() < 0.5:
            slope = valley(rng, degree - 1, floor)
            curve = [curve[0]] + [3 * c / (i + 1) for i, c in enumerate(slope)]
        else:
            side = rng.choice([-1, 1])
            drift = [side * c for c in add([-1], valley(rng, degree, floor))]

    curve = [capacity * c for c in curve]
    lines = [f"curve {written(rng, in_readings(curve, low, high), digits)}"]
    if rng.random() < 0.97:
        previous = in_readings(add(curve, [tolerance * c for c in drift]), low, high)
        lines += [f"previous {written(rng, previous, digits)}", f"tolerance {tolerance:g}"]
    return lines


def main():
    rng = random.Random(1)
    mix = [int(share) for share in sys.argv[2:]] or [866, 88, 45, 1]
    for number in range(int(sys.argv[1])):
        readings = rng.choice(RANGES)
        [kind] = rng.choices(["passes", "close", "violated", "touches"], mix)
        low, high = map(float, readings.split())
        lines = touching(rng, low, high) if kind == "touches" else fitted(rng, low, high, kind)
        print("\n  ".join([f"sensor LC-{number:07}", f"range {readings}", *lines]), end="\n\n")


main()
