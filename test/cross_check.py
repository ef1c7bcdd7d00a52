#!/usr/bin/env python3
"""Checks the built program's printed report against Sturm's theorem, in exact fractions.

This shares no code or method with the program. The curves are made to touch a limit, or to miss or
cross it by a hair, since that's where a mistake would show.
"""
import math
import os
import random
import re
import subprocess
import sys
from collections import Counter
from fractions import Fraction
from itertools import count, zip_longest


def trim(p):
    while p and p[-1] == 0:
        p = p[:-1]
    return p


def at(p, x):
    return sum(c * x**i for i, c in enumerate(p))


def subtract(p, q):
    return trim([a - b for a, b in zip_longest(p, q, fillvalue=0)])


def derivative(p):
    return trim([i * c for i, c in enumerate(p)][1:])


def times_root(p, root):
    return subtract([0] + p, [root * c for c in p])


def multiply(p, q):
    product = [0] * (len(p) + len(q))
    for i, a in enumerate(p):
        for j, b in enumerate(q):
            product[i + j] += a * b
    return trim(product)


def divide(p, q):
    quotient = [0] * len(p)
    while len(p) >= len(q):
        shift = len(p) - len(q)
        quotient[shift] = Fraction(p[-1]) / q[-1]
        p = subtract(p, [0] * shift + [quotient[shift] * c for c in q])
    return trim(quotient), p


def sign_changes(chain, x):
    signs = [value > 0 for value in (at(p, x) for p in chain) if value != 0]
    return sum(a != b for a, b in zip(signs, signs[1:]))


def sturm_chain(p):
    chain = [p, derivative(p)]
    while remainder := divide(chain[-2], chain[-1])[1]:
        chain.append([-c for c in remainder])
    return chain


def crossings(p, low, high):
    """Counts the roots of odd multiplicity between two points that aren't roots."""
    if len(p) <= 1:
        return 0
    chain = sturm_chain(p)
    # The chain ends in a polynomial with p's roots, each repeated one time fewer.
    return sign_changes(chain, low) - sign_changes(chain, high) - crossings(chain[-1], low, high)


def never_negative(p, low, high):
    if not p or low == high:
        return True
    for end, factor in (low, [-low, 1]), (high, [high, -1]):
        while at(p, end) == 0:
            p = divide(p, factor)[0]
    return at(p, low) > 0 and crossings(p, low, high) == 0


def nearly_touching(rng, low, high):
    p = [Fraction(rng.randint(1, 999), 100)]
    for _ in range(rng.randint(0, 3)):
        root = low + (high - low) * Fraction(rng.randint(-4, 44), 40)
        for _ in range(rng.choice([1, 2, 2, 2])):
            p = times_root(p, root)
    return subtract(p, [Fraction(rng.choice([-1, 0, 1]), 10 ** rng.randint(0, 30))])


def make_sensor(rng):
    low = Fraction(rng.randint(-3000, 3000), 10 ** rng.randint(0, 4))
    high = low + Fraction(rng.randint(1, 3000), 10 ** rng.randint(0, 4))
    slope = nearly_touching(rng, low, high)
    curve = [Fraction(rng.randint(-99, 99), 10)] + [420 * c / (i + 1) for i, c in enumerate(slope)]
    margin = nearly_touching(rng, low, high)
    reach = sum(abs(c) * max(abs(low), abs(high)) ** i for i, c in enumerate(margin))
    tolerance = rng.choice([reach, reach, reach / 8])
    side = rng.choice([-1, 1])
    previous = subtract(curve, [side * c for c in subtract([tolerance], margin)]) or [0]
    return low, high, curve, previous, tolerance


def written(*numbers):
    words = []
    for number in map(Fraction, numbers):
        places = next(n for n in range(999) if 10**n % number.denominator == 0)
        words.append(f"{number * 10**places}e-{places}")
    return " ".join(words)


def read_checks(block):
    """Returns each check's verdict, and the numbers on the lines below it."""
    checks = re.findall(r"^  \S.*: (\w+).*\n((?:    .*\n)*)", block, re.M)
    return [(word, [Fraction(n) for n in re.findall(r"-?[\d.]+", rest)]) for word, rest in checks]


def assert_clear_outside(doubtful, margins, low, high):
    ends = [low] + doubtful + [high]
    assert ends == sorted(ends)
    for start, end in zip(ends[::2], ends[1::2]):
        assert all(never_negative(margin, start, end) for margin in margins)


def verify(sensor, block):
    low, high, curve, previous, tolerance = sensor
    (rising, rising_numbers), (drift, drift_numbers) = read_checks(block)

    if rising == "violated":
        x1, y1, x2, y2 = rising_numbers
        assert low <= x1 < x2 <= high and at(curve, x1) == y1 >= y2 == at(curve, x2)
    else:
        assert derivative(curve) and (rising == "proved") == (not rising_numbers)
        assert_clear_outside(rising_numbers, [derivative(curve)], low, high)

    if drift == "violated":
        x, y, previous_y, gap = drift_numbers
        assert low <= x <= high and y == at(curve, x) and previous_y == at(previous, x)
        assert gap == abs(y - previous_y) > tolerance
    else:
        assert (drift == "proved") == (not drift_numbers)
        pairs = (curve, previous), (previous, curve)
        margins = [subtract([tolerance], subtract(a, b)) for a, b in pairs]
        assert_clear_outside(drift_numbers, margins, low, high)

    status = block.split("\n")[0]
    assert (status == "passed") == (rising == drift == "proved")
    assert (status == "FAILED") == ("violated" in (rising, drift))
    return [f"rising {rising}", f"drift {drift}"]


def check_archive():
    """Most numbers above are long, and a fitted curve's short ones take another way through the code."""
    maker = os.path.join(os.path.dirname(__file__), "..", "bench", "archive.py")
    archive = subprocess.check_output([sys.executable, maker, "1000", "3", "3", "3", "1"], text=True)
    run = subprocess.run([os.environ["PROGRAM"], "-"], input=archive, capture_output=True, text=True)
    blocks = re.split(r"^LC-\d+: ", run.stdout, flags=re.M)[1:]
    assert run.returncode == 1 and len(blocks) == 1000, run.stderr

    seen = Counter()
    for text, block in zip(archive.split("\n\n"), blocks):
        lines = [line.split() for line in text.splitlines()[1:]]
        numbers = [[Fraction(word) for word in words[1:]] for words in lines]
        if len(numbers) == 4:
            (low, high), curve, previous, [tolerance] = numbers
            seen.update(verify((low, high, curve, previous, tolerance), block))

    assert len(seen) == 6 and min(seen.values()) >= 20, seen


def between_roots(p, low, high):
    """Returns readings from low to high, with one in each stretch where p has no root."""
    if low == high or len(p) <= 1:
        return [low]
    chain = sturm_chain(divide(p, sturm_chain(p)[-1])[0])
    readings, parts = [low, high], [(low, high)]
    while parts:
        start, end = parts.pop()
        middle = (start + end) / 2
        readings.append(middle)
        inside = sign_changes(chain, start) - sign_changes(chain, end) - (at(p, end) == 0)
        if inside > 1 or (inside == 1 and 0 in (at(p, start), at(p, end))):
            parts += [(start, middle), (middle, end)]
    return readings


def allowed_at(sensor, force):
    low, high, _, previous, amounts = sensor
    full_scale = max(abs(at(previous, low)), abs(at(previous, high)))
    units = {"": 1, "%": abs(force) / 100, "%FS": full_scale / 100}
    return max(number * units[kind] for kind, number in amounts.items())


def breaks_limit(sensor, start, end, factor=1):
    """Whether the drift times that factor is anywhere more than all of the amounts allow."""
    _, _, curve, previous, amounts = sensor
    drift = [factor * c for c in subtract(curve, previous)]
    share = [amounts.get("%", 0) * c / 100 for c in previous]

    # The answer can only change at a reading where the drift meets an amount.
    meetings = [1]
    for limit in [allowed_at(sensor, Fraction(0))], share:
        for side in -1, 1:
            meetings = multiply(meetings, subtract(drift, [side * c for c in limit]) or [1])
    readings = between_roots(meetings, start, end)
    return any(abs(at(drift, x)) > allowed_at(sensor, at(previous, x)) for x in readings)


def make_percentage_sensor(rng):
    """The drift nearly touches one amount, or the corner where two of them meet."""
    low = Fraction(rng.randint(-30, 10), 10)
    high = low + Fraction(rng.randint(1, 40), 10)
    previous = [Fraction(rng.choice([0, rng.randint(-99, 99)])), Fraction(rng.randint(-300, 300))]
    previous += [Fraction(rng.randint(-40, 40)) for _ in range(rng.choice([0, 0, 1, 2]))]
    kinds = rng.choice([["%"], ["%FS"], ["%", ""], ["%", ""], ["%", "%FS"], ["%FS", ""], ["%", "%FS", ""]])
    amounts = {kind: Fraction(rng.choice([0, 1, 2, 5, 10, 20, 1500]), 10) for kind in rng.sample(kinds, len(kinds))}

    x = low + (high - low) * Fraction(rng.randint(0, 40), 40)
    share = [amounts.get("%", 0) * c / 100 for c in previous]
    if "" in amounts and rng.random() < 0.5:
        amounts[""] = abs(at(share, x))
    floor = allowed_at((low, high, None, previous, amounts), Fraction(0))
    share = share if at(share, x) >= 0 else [-c for c in share]

    # Mixing the two keeps the drift within the greater.
    weight = Fraction(rng.randint(0, 4), 4) if floor == at(share, x) else int(floor < at(share, x))
    drift = subtract([weight * c for c in share], [(weight - 1) * floor])
    drift = subtract(drift, times_root(times_root([rng.choice([0, floor / 50])], x), x))
    drift = subtract(drift, [Fraction(rng.choice([-1, 0, 1]), 10 ** rng.randint(1, 12))])
    side = rng.choice([-1, 1])
    return low, high, subtract(previous, [side * c for c in drift]) or [0], previous, amounts


def verify_percentage(sensor, block, is_deep):
    low, high, curve, previous, amounts = sensor
    verdict, numbers = read_checks(block)[1]
    if verdict == "violated":
        x, y, previous_y, gap, allowed = numbers
        assert low <= x <= high and y == at(curve, x) and previous_y == at(previous, x)
        assert gap == abs(y - previous_y) > allowed == allowed_at(sensor, previous_y)
        return verdict

    ends = [low] + numbers + [high]
    assert ends == sorted(ends) and (verdict == "proved") == (not numbers)
    assert not any(a < b and breaks_limit(sensor, a, b) for a, b in zip(ends[::2], ends[1::2]))
    if verdict == "undecided" and is_deep:
        # Only an exact touch is left, which may be where no drift at all is allowed.
        assert not breaks_limit(sensor, low, high)
        for a, b in zip(numbers[::2], numbers[1::2]):
            is_at_zero = allowed_at(sensor, Fraction(0)) == 0 and at(previous, a) * at(previous, b) <= 0
            assert is_at_zero or breaks_limit(sensor, a, b, 1 + Fraction(1, 10**20))
    return verdict


def check_percentages(rng):
    seen = Counter()
    for depth in 0, 3, 150:
        sensors = [make_percentage_sensor(rng) for _ in range(300)]
        texts = [text_with_amounts(sensor) for sensor in sensors]
        for sensor, text, block in zip(sensors, texts, reports_of(texts, depth)):
            try:
                seen[verify_percentage(sensor, block, depth == 150)] += 1
            except AssertionError:
                print(f"At depth {depth}:\n{text}{block}")
                raise

    assert len(seen) == 3 and min(seen.values()) >= 100, seen
    print(dict(seen))


def rounded(number, places):
    size = Fraction(math.floor(abs(number) * 10**places + Fraction(1, 2)), 10**places)
    return size if number >= 0 else -size


def verify_places(sensor, block, full_block, places):
    """Compares a report with the one in full, and tries every reading that has that many places."""
    low, high, curve, previous, amounts = sensor
    unit = Fraction(1, 10**places)
    grid = range(math.ceil(low / unit), math.floor(high / unit) + 1)

    def gap_at(x):
        return abs(at(curve, x) - at(previous, x))

    def exceeds(x):
        return gap_at(x) > allowed_at(sensor, at(previous, x))

    def looks_violated(gap, allowed, places):
        limit = amounts[""] if list(amounts) == [""] else rounded(allowed, places)
        return rounded(gap, places) > limit

    assert re.sub(r"^    .*\n", "", block, flags=re.M) == re.sub(r"^    .*\n", "", full_block, flags=re.M)
    assert not re.search(r"\.\d*0\b|\.(?!\d)|-0(?![.\d])", "".join(re.findall(r"^    .*\n", block, re.M)))
    for check, (verdict, numbers), (_, full) in zip(["rising", "drift"], read_checks(block), read_checks(full_block)):
        if verdict == "undecided":
            ends = [low] + numbers + [high]
            assert ends == sorted(ends) and len(set(numbers)) == len(numbers)
            assert all(end % unit == 0 or end in (low, high) for end in numbers)
            assert all(any(abs(end - was) < unit for was in full) for end in numbers)
            for a, b in zip(full[::2], full[1::2]):
                assert any(start <= a and b <= end for start, end in zip(numbers[::2], numbers[1::2]))
            yield f"{check} undecided"
        if verdict != "violated":
            continue

        needed = places
        if check == "rising":
            (x1, x2), before = numbers[::2], full[::2]
            assert low <= x1 < x2 <= high and at(curve, x1) >= at(curve, x2)
            readings, figures, exact = [x1, x2], numbers[1::2], [at(curve, x1), at(curve, x2)]
            shorter = (at(curve, i * unit) >= at(curve, (i + 1) * unit) for i in grid[:-1])
        else:
            x, before = numbers[0], full[:1]
            assert low <= x <= high and exceeds(x)
            exact = [at(curve, x), at(previous, x), gap_at(x), allowed_at(sensor, at(previous, x))]
            needed = next(n for n in count(places) if looks_violated(*exact[2:], n))
            readings, figures, exact = [x], numbers[1:], exact[: len(full) - 1]
            shorter = (exceeds(i * unit) for i in grid)

        assert figures == [rounded(figure, needed) for figure in exact]
        if needed > places:
            yield "drift with more places"
        if all(x % unit == 0 for x in before):
            assert readings == before
            yield f"{check} fits"
        elif all(x % unit == 0 for x in readings):
            is_near = all(abs(x - was) < unit for x, was in zip(readings, before))
            yield f"{check} {'rounded' if is_near else 'moved'}"
        else:
            assert readings == before and not any(shorter)
            yield f"{check} too narrow"


def make_wavy_sensor(rng):
    """It has short numbers, and several violations of different widths."""
    low, high = Fraction(rng.randint(-2000, -500), 1000), Fraction(rng.randint(500, 2000), 1000)
    wave = [Fraction(rng.choice([-1, 1]))]
    for _ in range(rng.randint(1, 2)):
        root = Fraction(rng.randint(-150, 150), 100)
        wave = times_root(times_root(wave, root), root + Fraction(rng.randint(0, rng.choice([3, 20, 150])), 100))
    curve = [Fraction(rng.randint(-99, 99), 1000)] + [60 * c / (i + 1) for i, c in enumerate(wave)]
    tolerance = Fraction(rng.choice([1, 10, 100]))
    side = rng.choice([-1, 1])
    return low, high, curve, subtract(curve, [side * c for c in subtract([tolerance], wave)]), {"": tolerance}


def check_places(rng):
    seen = Counter()
    for depth in 3, 64:
        sensors = [make(rng) for make in (make_wavy_sensor, make_wavy_sensor, make_percentage_sensor) for _ in range(200)]
        texts = [text_with_amounts(sensor) for sensor in sensors]
        full_blocks = reports_of(texts, depth)
        for places in 0, 1, 2, 30:
            blocks = reports_of(texts, depth, "--places", str(places))
            for sensor, text, block, full_block in zip(sensors, texts, blocks, full_blocks):
                try:
                    seen.update(verify_places(sensor, block, full_block, places))
                except AssertionError:
                    print(f"At depth {depth}, to {places} places:\n{text}{block}")
                    raise

    assert len(seen) == 11 and min(seen.values()) >= 20, seen
    print(dict(seen))


def text_with_amounts(sensor):
    low, high, curve, previous, amounts = sensor
    return (
        f"sensor S\nrange {written(low, high)}\ncurve {written(*curve)}\nprevious {written(*previous)}\n"
        f"tolerance {' or '.join(written(number) + kind for kind, number in amounts.items())}\n"
    )


def reports_of(texts, depth, *options):
    command = [os.environ["PROGRAM"], "--depth", str(depth), *options, "-"]
    run = subprocess.run(command, input="".join(texts), capture_output=True, text=True)
    blocks = run.stdout.split("S: ")[1:]
    assert run.returncode == 1 and len(blocks) == len(texts), run.stderr
    return blocks


def main():
    rng = random.Random(int(os.environ.get("SEED", 1)))
    seen = Counter()
    for depth in 0, 3, 20, 64, 150:
        sensors = [make_sensor(rng) for _ in range(300)]
        texts = [
            f"sensor S\nrange {written(low, high)}\ncurve {written(*curve)}\n"
            f"previous {written(*previous)}\ntolerance {written(tolerance)}\n"
            for low, high, curve, previous, tolerance in sensors
        ]
        for sensor, text, block in zip(sensors, texts, reports_of(texts, depth)):
            try:
                seen.update(verify(sensor, block))
            except AssertionError:
                print(f"At depth {depth}:\n{text}{block}")
                raise

    assert len(seen) == 6 and min(seen.values()) >= 100, seen
    print(dict(seen))
    check_archive()
    check_percentages(rng)
    check_places(rng)


main()
