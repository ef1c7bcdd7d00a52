#!/usr/bin/env python3
"""Checks the built program's printed report against Sturm's theorem, in exact fractions.

This shares no code or method with the program. The curves are made to touch a limit, or to miss or
cross it by a hair, since that's where a mistake would show.
"""
import math
import os
import random
import re
import subprocess
import sys
from collections import Counter, namedtuple
from fractions import Fraction
from functools import partial
from itertools import count, zip_longest

# A curve is a list of coefficients, with the constant first. The tolerance maps each amount's suffix
# ("", "%" or "%FS") to its number.
Sensor = namedtuple("Sensor", "low high curve previous tolerance")


# Polynomials, and Sturm's theorem


def trim(p):
    while p and p[-1] == 0:
        p = p[:-1]
    return p


def at(p, x):
    return sum(c * x**i for i, c in enumerate(p))


def subtract(p, q):
    return trim([a - b for a, b in zip_longest(p, q, fillvalue=0)])


def derivative(p):
    return trim([i * c for i, c in enumerate(p)][1:])


def times_root(p, root):
    return subtract([0] + p, [root * c for c in p])


def multiply(p, q):
    product = [0] * (len(p) + len(q))
    for i, a in enumerate(p):
        for j, b in enumerate(q):
            product[i + j] += a * b
    return trim(product)


def divide(p, q):
    quotient = [0] * len(p)
    while len(p) >= len(q):
        shift = len(p) - len(q)
        quotient[shift] = Fraction(p[-1]) / q[-1]
        p = subtract(p, [0] * shift + [quotient[shift] * c for c in q])
    return trim(quotient), p


def sign_changes(chain, x):
    signs = [value > 0 for value in (at(p, x) for p in chain) if value != 0]
    return sum(a != b for a, b in zip(signs, signs[1:]))


def sturm_chain(p):
    chain = [p, derivative(p)]
    while remainder := divide(chain[-2], chain[-1])[1]:
        chain.append([-c for c in remainder])
    return chain


def crossings(p, low, high):
    """Counts the roots of odd multiplicity between two points that aren't roots."""
    if len(p) <= 1:
        return 0
    chain = sturm_chain(p)
    # The chain ends in a polynomial with p's roots, each repeated one time fewer.
    return sign_changes(chain, low) - sign_changes(chain, high) - crossings(chain[-1], low, high)


def never_negative(p, low, high):
    if not p or low == high:
        return True
    for end, factor in (low, [-low, 1]), (high, [high, -1]):
        while at(p, end) == 0:
            p = divide(p, factor)[0]
    return at(p, low) > 0 and crossings(p, low, high) == 0


def between_roots(p, low, high):
    """Returns readings from low to high, with one in each stretch where p has no root."""
    if low == high or len(p) <= 1:
        return [low]
    chain = sturm_chain(divide(p, sturm_chain(p)[-1])[0])
    readings, parts = [low, high], [(low, high)]
    while parts:
        start, end = parts.pop()
        middle = (start + end) / 2
        readings.append(middle)
        inside = sign_changes(chain, start) - sign_changes(chain, end) - (at(p, end) == 0)
        if inside > 1 or (inside == 1 and 0 in (at(p, start), at(p, end))):
            parts += [(start, middle), (middle, end)]
    return readings


# What a tolerance allows


def has_percentage(sensor):
    return list(sensor.tolerance) != [""]


def allowed_at(sensor, force):
    full_scale = max(abs(at(sensor.previous, sensor.low)), abs(at(sensor.previous, sensor.high)))
    units = {"": 1, "%": abs(force) / 100, "%FS": full_scale / 100}
    return max(number * units[kind] for kind, number in sensor.tolerance.items())


def drift_figures(sensor, x):
    """Returns the force, the previous force, the drift and the drift allowed at a reading."""
    force, previous_force = at(sensor.curve, x), at(sensor.previous, x)
    return [force, previous_force, abs(force - previous_force), allowed_at(sensor, previous_force)]


def exceeds(sensor, x):
    _, _, drift, allowed = drift_figures(sensor, x)
    return drift > allowed


def breaks_limit(sensor, start, end, factor=1):
    """Whether the drift times that factor is anywhere more than all of the amounts allow."""
    _, _, curve, previous, tolerance = sensor
    drift = [factor * c for c in subtract(curve, previous)]
    share = [tolerance.get("%", 0) * c / 100 for c in previous]

    # The answer can only change at a reading where the drift meets an amount.
    meetings = [1]
    for limit in [allowed_at(sensor, Fraction(0))], share:
        for side in -1, 1:
            meetings = multiply(meetings, subtract(drift, [side * c for c in limit]) or [1])
    readings = between_roots(meetings, start, end)
    return any(abs(at(drift, x)) > allowed_at(sensor, at(previous, x)) for x in readings)


def stays_near(sensor, start, end):
    if has_percentage(sensor):
        return start == end or not breaks_limit(sensor, start, end)

    # This is quicker, and these sensors have higher degrees and longer numbers.
    pairs = (sensor.curve, sensor.previous), (sensor.previous, sensor.curve)
    return all(never_negative(subtract([sensor.tolerance[""]], subtract(a, b)), start, end) for a, b in pairs)


# Making up sensors


def nearly_touching(rng, low, high):
    p = [Fraction(rng.randint(1, 999), 100)]
    for _ in range(rng.randint(0, 3)):
        root = low + (high - low) * Fraction(rng.randint(-4, 44), 40)
        for _ in range(rng.choice([1, 2, 2, 2])):
            p = times_root(p, root)
    return subtract(p, [Fraction(rng.choice([-1, 0, 1]), 10 ** rng.randint(0, 30))])


def make_sensor(rng):
    low = Fraction(rng.randint(-3000, 3000), 10 ** rng.randint(0, 4))
    high = low + Fraction(rng.randint(1, 3000), 10 ** rng.randint(0, 4))
    slope = nearly_touching(rng, low, high)
    curve = [Fraction(rng.randint(-99, 99), 10)] + [420 * c / (i + 1) for i, c in enumerate(slope)]
    margin = nearly_touching(rng, low, high)
    reach = sum(abs(c) * max(abs(low), abs(high)) ** i for i, c in enumerate(margin))
    tolerance = rng.choice([reach, reach, reach / 8])
    side = rng.choice([-1, 1])
    previous = subtract(curve, [side * c for c in subtract([tolerance], margin)]) or [0]
    return Sensor(low, high, curve, previous, {"": tolerance})


def make_percentage_sensor(rng):
    """The drift nearly touches one amount, or the corner where two of them meet."""
    low = Fraction(rng.randint(-30, 10), 10)
    high = low + Fraction(rng.randint(1, 40), 10)
    previous = [Fraction(rng.choice([0, rng.randint(-99, 99)])), Fraction(rng.randint(-300, 300))]
    previous += [Fraction(rng.randint(-40, 40)) for _ in range(rng.choice([0, 0, 1, 2]))]
    kinds = rng.choice([["%"], ["%FS"], ["%", ""], ["%", ""], ["%", "%FS"], ["%FS", ""], ["%", "%FS", ""]])
    amounts = {kind: Fraction(rng.choice([0, 1, 2, 5, 10, 20, 1500]), 10) for kind in rng.sample(kinds, len(kinds))}

    x = low + (high - low) * Fraction(rng.randint(0, 40), 40)
    share = [amounts.get("%", 0) * c / 100 for c in previous]
    if "" in amounts and rng.random() < 0.5:
        amounts[""] = abs(at(share, x))
    floor = allowed_at(Sensor(low, high, None, previous, amounts), Fraction(0))
    share = share if at(share, x) >= 0 else [-c for c in share]

    # Mixing the two keeps the drift within the greater.
    weight = Fraction(rng.randint(0, 4), 4) if floor == at(share, x) else int(floor < at(share, x))
    drift = subtract([weight * c for c in share], [(weight - 1) * floor])
    drift = subtract(drift, times_root(times_root([rng.choice([0, floor / 50])], x), x))
    drift = subtract(drift, [Fraction(rng.choice([-1, 0, 1]), 10 ** rng.randint(1, 12))])
    side = rng.choice([-1, 1])
    return Sensor(low, high, subtract(previous, [side * c for c in drift]) or [0], previous, amounts)


def make_wavy_sensor(rng):
    """It has short numbers, and several violations of different widths."""
    low, high = Fraction(rng.randint(-2000, -500), 1000), Fraction(rng.randint(500, 2000), 1000)
    wave = [Fraction(rng.choice([-1, 1]))]
    for _ in range(rng.randint(1, 2)):
        root = Fraction(rng.randint(-150, 150), 100)
        wave = times_root(times_root(wave, root), root + Fraction(rng.randint(0, rng.choice([3, 20, 150])), 100))
    curve = [Fraction(rng.randint(-99, 99), 1000)] + [60 * c / (i + 1) for i, c in enumerate(wave)]
    tolerance = Fraction(rng.choice([1, 10, 100]))
    side = rng.choice([-1, 1])
    previous = subtract(curve, [side * c for c in subtract([tolerance], wave)])
    return Sensor(low, high, curve, previous, {"": tolerance})


# Running the program


def written(*numbers):
    words = []
    for number in map(Fraction, numbers):
        places = next(n for n in range(999) if 10**n % number.denominator == 0)
        words.append(f"{number * 10**places}e-{places}")
    return " ".join(words)


def text_of(sensor):
    low, high, curve, previous, tolerance = sensor
    return (
        f"sensor S\nrange {written(low, high)}\ncurve {written(*curve)}\nprevious {written(*previous)}\n"
        f"tolerance {' or '.join(written(number) + kind for kind, number in tolerance.items())}\n"
    )


def reports_of(texts, *options):
    """Returns each sensor's report, from its status on."""
    command = [os.environ["PROGRAM"], *map(str, options), "-"]
    run = subprocess.run(command, input="".join(texts), capture_output=True, text=True)
    blocks = re.split(r"^\S+: ", run.stdout, flags=re.M)[1:]
    assert run.returncode == 1 and len(blocks) == len(texts), run.stderr
    return blocks


def read_checks(block):
    """Returns each check's verdict, and the numbers on the lines below it."""
    checks = re.findall(r"^  \S.*: (\w+).*\n((?:    .*\n)*)", block, re.M)
    return [(word, [Fraction(n) for n in re.findall(r"-?[\d.]+", rest)]) for word, rest in checks]


# Verifying a report. Each verify_ function yields a name for each kind of result that it saw.


def stretches_outside(sensor, doubtful):
    ends = [sensor.low] + doubtful + [sensor.high]
    assert ends == sorted(ends)
    return pairs_of(ends)


def pairs_of(ends):
    return list(zip(ends[::2], ends[1::2]))


def assert_dip(sensor, x1, x2):
    """Returns the forces at those readings."""
    forces = [at(sensor.curve, x1), at(sensor.curve, x2)]
    assert sensor.low <= x1 < x2 <= sensor.high and forces[0] >= forces[1]
    return forces


def assert_excess(sensor, x):
    """Returns the figures that a report gives for that reading."""
    assert sensor.low <= x <= sensor.high and exceeds(sensor, x)
    return drift_figures(sensor, x)[: 4 if has_percentage(sensor) else 3]


def verify_report(sensor, block):
    (rising, rising_numbers), (drift, drift_numbers) = read_checks(block)

    if rising == "violated":
        x1, y1, x2, y2 = rising_numbers
        assert [y1, y2] == assert_dip(sensor, x1, x2)
    else:
        slope = derivative(sensor.curve)
        assert slope and (rising == "proved") == (not rising_numbers)
        assert all(never_negative(slope, a, b) for a, b in stretches_outside(sensor, rising_numbers))

    if drift == "violated":
        x, *figures = drift_numbers
        assert figures == assert_excess(sensor, x)
    else:
        assert (drift == "proved") == (not drift_numbers)
        assert all(stays_near(sensor, a, b) for a, b in stretches_outside(sensor, drift_numbers))

    status = block.split("\n")[0]
    assert (status == "passed") == (rising == drift == "proved")
    assert (status == "FAILED") == ("violated" in (rising, drift))
    yield f"rising {rising}"
    yield f"drift {drift}"


def verify_deep_report(sensor, block):
    """A deep search only leaves an exact touch undecided, which may be where no drift is allowed."""
    yield from verify_report(sensor, block)
    verdict, numbers = read_checks(block)[1]
    if verdict == "undecided":
        assert not breaks_limit(sensor, sensor.low, sensor.high)
        has_no_floor = allowed_at(sensor, Fraction(0)) == 0
        for a, b in pairs_of(numbers):
            is_at_zero = has_no_floor and at(sensor.previous, a) * at(sensor.previous, b) <= 0
            assert is_at_zero or breaks_limit(sensor, a, b, 1 + Fraction(1, 10**20))


def rounded(number, places):
    size = Fraction(math.floor(abs(number) * 10**places + Fraction(1, 2)), 10**places)
    return size if number >= 0 else -size


def verify_places(places, sensor, block, full_block):
    """Compares a report with the one in full, and tries every reading that has that many places."""
    low, high, curve, _, _ = sensor
    unit = Fraction(1, 10**places)
    grid = range(math.ceil(low / unit), math.floor(high / unit) + 1)

    def looks_violated(x, places):
        _, _, drift, allowed = drift_figures(sensor, x)
        limit = rounded(allowed, places) if has_percentage(sensor) else sensor.tolerance[""]
        return rounded(drift, places) > limit

    assert re.sub(r"^    .*\n", "", block, flags=re.M) == re.sub(r"^    .*\n", "", full_block, flags=re.M)
    assert not re.search(r"\.\d*0\b|\.(?!\d)|-0(?![.\d])", "".join(re.findall(r"^    .*\n", block, re.M)))
    for check, (verdict, numbers), (_, full) in zip(["rising", "drift"], read_checks(block), read_checks(full_block)):
        if verdict == "undecided":
            ends = [low] + numbers + [high]
            assert ends == sorted(ends) and len(set(numbers)) == len(numbers)
            assert all(end % unit == 0 or end in (low, high) for end in numbers)
            assert all(any(abs(end - was) < unit for was in full) for end in numbers)
            for a, b in pairs_of(full):
                assert any(start <= a and b <= end for start, end in pairs_of(numbers))
            yield f"{check} undecided"
        if verdict != "violated":
            continue

        needed = places
        if check == "rising":
            readings, figures, before = numbers[::2], numbers[1::2], full[::2]
            exact = assert_dip(sensor, *readings)
            shorter = (at(curve, i * unit) >= at(curve, (i + 1) * unit) for i in grid[:-1])
        else:
            readings, figures, before = numbers[:1], numbers[1:], full[:1]
            exact = assert_excess(sensor, *readings)
            needed = next(n for n in count(places) if looks_violated(*readings, n))
            shorter = (exceeds(sensor, i * unit) for i in grid)

        assert len(numbers) == len(full) and figures == [rounded(figure, needed) for figure in exact]
        if needed > places:
            yield "drift with more places"
        if all(x % unit == 0 for x in before):
            assert readings == before
            yield f"{check} fits"
        elif all(x % unit == 0 for x in readings):
            is_near = all(abs(x - was) < unit for x, was in zip(readings, before))
            yield f"{check} {'rounded' if is_near else 'moved'}"
        else:
            assert readings == before and not any(shorter)
            yield f"{check} too narrow"


def verify_each(verify, how, sensors, *reports):
    """Calls verify with each sensor and its block from each report, and counts what it yields."""
    seen = Counter()
    for sensor, *blocks in zip(sensors, *reports):
        try:
            seen.update(verify(sensor, *blocks))
        except AssertionError:
            print(f"{how}:\n{text_of(sensor)}{blocks[0]}")
            raise
    return seen


# The checks


def assert_varied(seen, kinds, least):
    """A check shows little unless it has seen every kind of result many times."""
    assert len(seen) == kinds and min(seen.values()) >= least, seen
    print(dict(seen))


def check_forces(rng):
    seen = Counter()
    for depth in 0, 3, 20, 64, 150:
        sensors = [make_sensor(rng) for _ in range(300)]
        blocks = reports_of([text_of(sensor) for sensor in sensors], "--depth", depth)
        seen += verify_each(verify_report, f"At depth {depth}", sensors, blocks)

    assert_varied(seen, kinds=6, least=100)


def check_archive():
    """Most numbers above are long, and a fitted curve's short ones take another way through the code."""
    maker = os.path.join(os.path.dirname(__file__), "..", "bench", "archive.py")
    archive = subprocess.check_output([sys.executable, maker, "1000", "3", "3", "3", "1"], text=True)
    texts = re.findall(r".+?\n\n", archive, re.S)
    assert len(texts) == 1000

    sensors, blocks = [], []
    for text, block in zip(texts, reports_of(texts)):
        numbers = [[Fraction(word) for word in line.split()[1:]] for line in text.strip().splitlines()[1:]]
        if len(numbers) == 4:
            (low, high), curve, previous, [force] = numbers
            sensors.append(Sensor(low, high, curve, previous, {"": force}))
            blocks.append(block)

    assert_varied(verify_each(verify_report, "In the archive", sensors, blocks), kinds=6, least=20)


def check_percentages(rng):
    seen = Counter()
    for depth, verify in (0, verify_report), (3, verify_report), (150, verify_deep_report):
        sensors = [make_percentage_sensor(rng) for _ in range(300)]
        blocks = reports_of([text_of(sensor) for sensor in sensors], "--depth", depth)
        seen += verify_each(verify, f"At depth {depth}", sensors, blocks)

    assert_varied({kind: times for kind, times in seen.items() if kind.startswith("drift")}, kinds=3, least=100)


def check_places(rng):
    seen = Counter()
    for depth in 3, 64:
        sensors = [make(rng) for make in (make_wavy_sensor, make_wavy_sensor, make_percentage_sensor) for _ in range(200)]
        texts = [text_of(sensor) for sensor in sensors]
        full_blocks = reports_of(texts, "--depth", depth)
        for places in 0, 1, 2, 30:
            blocks = reports_of(texts, "--depth", depth, "--places", places)
            how = f"At depth {depth}, to {places} places"
            seen += verify_each(partial(verify_places, places), how, sensors, blocks, full_blocks)

    assert_varied(seen, kinds=11, least=20)


def main():
    rng = random.Random(int(os.environ.get("SEED", 1)))
    check_forces(rng)
    check_archive()
    check_percentages(rng)
    check_places(rng)


main()
