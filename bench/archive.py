"""Prints a made-up archive of calibrations, like the one that TICKET.md describes.

    python3 bench/archive.py 1000000 > tmp/archive.txt
"""
import random
import sys
from decimal import Decimal
from itertools import zip_longest

RANGES = ["0 2", "-2.5 2.5", "0.04 2.0137", "0 8388607", "-32768 32767"]
DEGREES = [2] * 5 + [3] * 6 + [4] * 4 + [5] * 3 + [7, 10]


def add(p, q):
    return [a + b for a, b in zip_longest(p, q, fillvalue=0)]


def multiply(p, q):
    product = [0] * (len(p) + len(q) - 1)
    for i, a in enumerate(p):
        for j, b in enumerate(q):
            product[i + j] += a * b
    return product


def in_readings(p, low, high):
    """Rewrites a polynomial in t, which goes from 0 to 1 across the range."""
    result = [p[-1]]
    for c in reversed(p[:-1]):
        result = add(multiply(result, [-low / (high - low), 1 / (high - low)]), [c])
    return result


def wobble(rng, degree, size):
    return [rng.uniform(-size, size) / (degree + 1) for _ in range(degree + 1)]


def valley(rng, degree, floor):
    """Returns a polynomial in t whose least value is about `floor`."""
    root = rng.uniform(0.1, 0.9)
    bowl = multiply([root * root, -2 * root, 1], add([1], wobble(rng, degree - 2, 0.3)))
    return add(bowl, [floor])


def written(rng, coefficients, digits):
    style = rng.choice(["e", "E", "g", "g", "plain"])
    if style == "g":
        return " ".join(f"{c:.{digits}g}" for c in coefficients)
    words = [f"{c:.{digits - 1}{'E' if style == 'E' else 'e'}}" for c in coefficients]
    if style == "plain":
        words = [f"{Decimal(w):f}" if abs(float(w)) > 1e-12 else w for w in words]
    return " ".join(words)


def touching(rng, readings):
    """The slope is a multiple of (3x - r)², and no halving lands on r / 3."""
    r = rng.choice([1, 2, 4, 5]) if "." in readings or readings == "0 2" else 30001
    k = Decimal(rng.randint(1, 999)).scaleb(-1 if r < 10 else -14)
    curve = " ".join(f"{c:f}" for c in [Decimal(0), k * r * r, -3 * k * r, 3 * k])
    return [f"curve {curve}", f"previous {curve}", "tolerance 0.5"]


def fitted(rng, low, high, kind):
    capacity = rng.choice([5, 10, 20, 50, 100, 200, 500, 1000, 2000])
    tolerance = float(f"{capacity * rng.uniform(0.0015, 0.0025):.3g}")
    degree, digits = rng.choice(DEGREES), rng.randint(7, 17)
    curve = add([low / (high - low), 1], wobble(rng, degree, 0.02))
    drift = wobble(rng, degree, 0.8)
    if kind != "passes":
        floor = 4 ** -rng.uniform(2, 25) if kind == "close" else -(10 ** -rng.uniform(1, 6))
        digits = 17 if kind == "close" else digits
        if degree > 2 and rng.random() < 0.5:
            slope = valley(rng, degree - 1, floor)
            curve = [curve[0]] + [3 * c / (i + 1) for i, c in enumerate(slope)]
        else:
            side = rng.choice([-1, 1])
            drift = [side * c for c in add([-1], valley(rng, degree, floor))]

    curve = [capacity * c for c in curve]
    lines = [f"curve {written(rng, in_readings(curve, low, high), digits)}"]
    if rng.random() < 0.97:
        previous = in_readings(add(curve, [tolerance * c for c in drift]), low, high)
        lines += [f"previous {written(rng, previous, digits)}", f"tolerance {tolerance:g}"]
    return lines


def main():
    rng = random.Random(1)
    for number in range(int(sys.argv[1])):
        readings = rng.choice(RANGES)
        [kind] = rng.choices(["passes", "close", "violated", "touches"], [866, 88, 45, 1])
        if kind == "touches":
            lines = touching(rng, readings)
        else:
            lines = fitted(rng, *map(float, readings.split()), kind)
        print("\n  ".join([f"sensor LC-{number:07}", f"range {readings}", *lines]), end="\n\n")


main()
