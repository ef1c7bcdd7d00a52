// Whole runs with --places.
import server/scenarios
import ../main { expect_run, reported }

// Forces and drifts

test "figures are only rounded if --places asks for it" with scenarios {
  input = """
    sensor uniaxial-2000
      range 0 32767
      curve 0.0412 6.1037E-02 1.31E-11 -2.4E-17
      previous -0.0135 6.0881E-02 1.27E-11 1.9E-17
      tolerance 4

    """
  rounded = """
    uniaxial-2000: FAILED
      rising: proved from 0 to 32767, in 1 piece
      within 4 of the previous curve: violated
        reading 30000 gives 1831.162
        the previous curve gives 1826.428, which is 4.734 away
    1 sensor: 0 passed, 1 failed, 0 undecided

    """
  in_full = """
    uniaxial-2000: FAILED
      rising: proved from 0 to 32767, in 1 piece
      within 4 of the previous curve: violated
        reading 30000 gives 1831.162342
        the previous curve gives 1826.428443, which is 4.733899 away
    1 sensor: 0 passed, 1 failed, 0 undecided

    """
  expect_run("--places 3", input, reported(1, rounded))
  expect_run("", input, reported(1, in_full))
}

test "--places rounds a dip's forces, and the drift that's allowed" with scenarios {
  input = """
    sensor triaxial-200
      range 0 2
      curve 0.01234 10.56789 -12.34567
    sensor direct-shear
      range 0 2
      curve 0.00417 25.41239
      previous 0.00152 25.10461
      tolerance 0.5% or 0.1

    """
  stdout = """
    triaxial-200: FAILED
      rising: violated
        reading 0 gives 0.01
        reading 2 gives -28.23, which is no higher
      drift: not checked, since there's no previous curve
    direct-shear: FAILED
      rising: proved from 0 to 2, in 1 piece
      within 0.5% or 0.1 of the previous curve: violated
        reading 2 gives 50.83
        the previous curve gives 50.21, which is 0.62 away
        at most 0.25 is allowed there
    2 sensors: 0 passed, 2 failed, 0 undecided

    """
  expect_run("--places 2", input, reported(1, stdout))
}

test "a tie is rounded away from zero" with scenarios {
  input = """
    sensor tension
      range -1 0
      curve 0 25.625
      previous 0 25
      tolerance 0.5% or 0.1
    sensor compression
      range 0 1
      curve 0 25.625
      previous 0 25
      tolerance 0.5% or 0.1

    """
  stdout = """
    tension: FAILED
      rising: proved from -1 to 0, in 1 piece
      within 0.5% or 0.1 of the previous curve: violated
        reading -1 gives -25.63
        the previous curve gives -25, which is 0.63 away
        at most 0.13 is allowed there
    compression: FAILED
      rising: proved from 0 to 1, in 1 piece
      within 0.5% or 0.1 of the previous curve: violated
        reading 1 gives 25.63
        the previous curve gives 25, which is 0.63 away
        at most 0.13 is allowed there
    2 sensors: 0 passed, 2 failed, 0 undecided

    """
  expect_run("--places 2", input, reported(1, stdout))
}

test "a rounded figure has no trailing zeros, and is never -0" with scenarios {
  input = """
    sensor carry
      range 0 1
      curve 0 9.9996
      previous 0 8.5004
      tolerance 1
    sensor near-zero
      range 0 1
      curve -0.0004 20
      previous 0.7512 19.2488
      tolerance 0.5

    """
  stdout = """
    carry: FAILED
      rising: proved from 0 to 1, in 1 piece
      within 1 of the previous curve: violated
        reading 1 gives 10
        the previous curve gives 8.5, which is 1.499 away
    near-zero: FAILED
      rising: proved from 0 to 1, in 1 piece
      within 0.5 of the previous curve: violated
        reading 0 gives 0
        the previous curve gives 0.751, which is 0.752 away
    2 sensors: 0 passed, 2 failed, 0 undecided

    """
  expect_run("--places 3", input, reported(1, stdout))
}

test "--places 0 gives whole numbers" with scenarios {
  input = """
    sensor point-load-500
      range 0 2
      curve 0.3 254.6
      previous 0 250.2
      tolerance 2.5

    """
  stdout = """
    point-load-500: FAILED
      rising: proved from 0 to 2, in 1 piece
      within 2.5 of the previous curve: violated
        reading 2 gives 510
        the previous curve gives 500, which is 9 away
    1 sensor: 0 passed, 1 failed, 0 undecided

    """
  expect_run("--places 0", input, reported(1, stdout))
}

test "--places leaves a check's own line alone, and works with --depth" with scenarios {
  input = """
    sensor passes
      range 0.04 2.0137
      curve 0.0012 25.013
      previous 0 25
      tolerance 0.125
    sensor flat-spot
      range 0 2
      curve 0 16 -12 3
    sensor drifted
      range 0 2
      curve 0 25.6371
      previous 0 25.0113
      tolerance 0.8%FS or 0.125

    """
  stdout = """
    passes: passed
      rising: proved from 0.04 to 2.0137, in 1 piece
      within 0.125 of the previous curve: proved from 0.04 to 2.0137, in 2 pieces
    flat-spot: UNDECIDED
      rising: undecided at depth 2
        readings from 1 to 1.5
      drift: not checked, since there's no previous curve
    drifted: FAILED
      rising: proved from 0 to 2, in 1 piece
      within 0.8%FS or 0.125 of the previous curve: violated
        reading 2 gives 51.3
        the previous curve gives 50, which is 1.3 away
        at most 0.4 is allowed there
    3 sensors: 1 passed, 1 failed, 1 undecided

    """
  expect_run("--depth 2 --places 1", input, reported(1, stdout))
}

// Readings and undecided ranges

test "a reading only has more places if no shorter one shows the violation" with scenarios {
  input = "sensor narrow\nrange 0 2\ncurve 0 468.72 -375 100\n"
    + "sensor at-the-end\nrange 0.04 2.0137\ncurve 0 25.4321\nprevious 0 25\ntolerance 0.5\n"
  stdout = """
    narrow: FAILED
      rising: violated
        reading 1.24 gives 195.3
        reading 1.26 gives 195.3, which is no higher
      drift: not checked, since there's no previous curve
    at-the-end: FAILED
      rising: proved from 0.04 to 2.0137, in 1 piece
      within 0.5 of the previous curve: violated
        reading 2 gives 50.9
        the previous curve gives 50, which is 0.9 away
    2 sensors: 0 passed, 2 failed, 0 undecided

    """
  expect_run("--places 1", input, reported(1, stdout))
}

test "--places keeps a narrow dip's readings, and moves a wide one's into the range"
    with scenarios {
  input = """
    sensor narrow
      range 0 2
      curve 0 468.72 -375 100
    sensor reversed
      range 0.04 2.0137
      curve 0 -25.43
    sensor touch
      range 0.04 0.35
      curve -1 9 -27 27

    """
  stdout = """
    narrow: FAILED
      rising: violated
        reading 1.24 gives 195.3
        reading 1.26 gives 195.3, which is no higher
      drift: not checked, since there's no previous curve
    reversed: FAILED
      rising: violated
        reading 0.1 gives -2.5
        reading 2 gives -50.9, which is no higher
      drift: not checked, since there's no previous curve
    touch: UNDECIDED
      rising: undecided at depth 64
        readings from 0.3 to 0.35
      drift: not checked, since there's no previous curve
    3 sensors: 0 passed, 2 failed, 1 undecided

    """
  expect_run("--places 1", input, reported(1, stdout))
}

test "--places rounds undecided ranges outward, as far as the sensor's range" with scenarios {
  input = "sensor a\nrange 0.04 0.35\ncurve -1 9 -27 27\nprevious -1 9 -26.1 27\ntolerance 1\n"
    + "sensor b\nrange -1.5 1.5\ncurve 0 253 0 -1\nprevious 0 250\ntolerance 2\n"
  stdout = """
    a: UNDECIDED
      rising: undecided at depth 64
        readings from 0.3 to 0.35
      within 1 of the previous curve: proved from 0.04 to 0.35, in 2 pieces
    b: UNDECIDED
      rising: proved from -1.5 to 1.5, in 1 piece
      within 2 of the previous curve: undecided at depth 64
        readings from -1.1 to -0.9
        readings from 0.9 to 1.1
    2 sensors: 0 passed, 0 failed, 2 undecided

    """
  expect_run("--places 1", input, reported(3, stdout))
}

// A drift violation never looks allowed

test "a drift violation gets more places if N would make it look allowed" with scenarios {
  input = """
    sensor offset
      range 0 2
      curve 4.0003 250
      previous 0 250
      tolerance 4
    sensor small
      range 0 2
      curve 0.00045 25
      previous 0 25
      tolerance 0.0004
    sensor floor
      range 0 2
      curve 1.2504 125
      previous 0 125
      tolerance 0.5% or 1.25
    sensor plain
      range 0 2
      curve 4.01234 250
      previous 0 250
      tolerance 4

    """
  stdout = """
    offset: FAILED
      rising: proved from 0 to 2, in 1 piece
      within 4 of the previous curve: violated
        reading 0 gives 4.0003
        the previous curve gives 0, which is 4.0003 away
    small: FAILED
      rising: proved from 0 to 2, in 1 piece
      within 0.0004 of the previous curve: violated
        reading 0 gives 0.0005
        the previous curve gives 0, which is 0.0005 away
    floor: FAILED
      rising: proved from 0 to 2, in 1 piece
      within 0.5% or 1.25 of the previous curve: violated
        reading 0 gives 1.2504
        the previous curve gives 0, which is 1.2504 away
        at most 1.25 is allowed there
    plain: FAILED
      rising: proved from 0 to 2, in 1 piece
      within 4 of the previous curve: violated
        reading 0 gives 4.012
        the previous curve gives 0, which is 4.012 away
    4 sensors: 0 passed, 4 failed, 0 undecided

    """
  expect_run("--places 3", input, reported(1, stdout))
}

test "only that violation gets more places, and all of its figures do" with scenarios {
  input = """
    sensor point-load-50
      range 0 2
      curve 0 25.4 -0.2
      previous 0 25
      tolerance 0.15
    sensor both
      range 0 2
      curve 0.3412 10.5 -12.25
      previous 0.1234 10.5 -12.25
      tolerance 0.2
    sensor tension
      range -1 0
      curve 0 25.4376
      previous 0 25.3107
      tolerance 0.5% or 0.1

    """
  stdout = """
    point-load-50: FAILED
      rising: proved from 0 to 2, in 1 piece
      within 0.15 of the previous curve: violated
        reading 1 gives 25.2
        the previous curve gives 25, which is 0.2 away
    both: FAILED
      rising: violated
        reading 0 gives 0
        reading 2 gives -28, which is no higher
      within 0.2 of the previous curve: violated
        reading 0 gives 0.34
        the previous curve gives 0.12, which is 0.22 away
    tension: FAILED
      rising: proved from -1 to 0, in 1 piece
      within 0.5% or 0.1 of the previous curve: violated
        reading -1 gives -25.4376
        the previous curve gives -25.3107, which is 0.1269 away
        at most 0.1266 is allowed there
    3 sensors: 0 passed, 3 failed, 0 undecided

    """
  expect_run("--places 0", input, reported(1, stdout))
}

test "a drift violation can get more than 30 places" with scenarios {
  input = """
    sensor hair
      range 0 2
      curve 4.00000000000000000000000000000000271 250
      previous 0 250
      tolerance 4

    """
  stdout = """
    hair: FAILED
      rising: proved from 0 to 2, in 1 piece
      within 4 of the previous curve: violated
        reading 0 gives 4.000000000000000000000000000000003
        the previous curve gives 0, which is 4.000000000000000000000000000000003 away
    1 sensor: 0 passed, 1 failed, 0 undecided

    """
  expect_run("--places 30", input, reported(1, stdout))
}
