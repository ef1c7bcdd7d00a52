// Whole runs that prove, violate or leave undecided a rise, or a drift within a force.
import server/scenarios
import ../helpers { lab }
import ../main { expect_run, reported }

test "the example has each kind of result" with scenarios {
  stdout = """
    uniaxial-500: passed
      rising: proved from 0 to 2, in 1 piece
      within 0.25 of the previous curve: proved from 0 to 2, in 2 pieces
    triaxial-200: FAILED
      rising: violated
        reading 1.24 gives 195.2752
        reading 1.26 gives 195.2748, which is no higher
      drift: not checked, since there's no previous curve
    point-load-50: FAILED
      rising: proved from 0 to 2, in 1 piece
      within 0.15 of the previous curve: violated
        reading 1 gives 25.2
        the previous curve gives 25, which is 0.2 away
    shear-box-100: UNDECIDED
      rising: undecided at depth 64
        readings from 0.66666666666666666663 to 0.66666666666666666674
      drift: not checked, since there's no previous curve
    4 sensors: 1 passed, 2 failed, 1 undecided

    """
  expect_run("", lab, reported(1, stdout))
}

test "a level curve fails, a slope of zero at one reading doesn't, and names can repeat"
    with scenarios {
  input = """
    sensor cell
      curve 5 0 0
      range 0 2
    sensor cell
      tolerance 0
      previous 0 0 0 1
      curve 0 0 0 1
      range -1 1

    """
  stdout = """
    cell: FAILED
      rising: violated
        reading 0 gives 5
        reading 2 gives 5, which is no higher
      drift: not checked, since there's no previous curve
    cell: passed
      rising: proved from -1 to 1, in 2 pieces
      within 0 of the previous curve: proved from -1 to 1, in 2 pieces
    2 sensors: 1 passed, 1 failed, 0 undecided

    """
  expect_run("", input, reported(1, stdout))
}

test "a drift is compared to its last digit, however the numbers are spelled" with scenarios {
  input = """
    sensor at-the-limit
      range 0 2
      curve 0.1000000000000000000000001 25
      previous 0 25
      tolerance 0.1000000000000000000000001
    sensor over
      range 0 2
      curve 0.1000000000000000000000001 25
      previous 0 25
      tolerance +.10
    sensor respelled
      range 0.0 2E0
      curve 0.1 25
      previous 0 25
      tolerance +.10

    """
  stdout = """
    at-the-limit: passed
      rising: proved from 0 to 2, in 1 piece
      within 0.1000000000000000000000001 of the previous curve: proved from 0 to 2, in 2 pieces
    over: FAILED
      rising: proved from 0 to 2, in 1 piece
      within 0.1 of the previous curve: violated
        reading 0 gives 0.1000000000000000000000001
        the previous curve gives 0, which is 0.1000000000000000000000001 away
    respelled: passed
      rising: proved from 0 to 2, in 1 piece
      within 0.1 of the previous curve: proved from 0 to 2, in 2 pieces
    3 sensors: 2 passed, 1 failed, 0 undecided

    """
  expect_run("", input, reported(1, stdout))
}

// The depth limit

test "a curve that needs one halving is undecided without it" with scenarios {
  cube = "sensor A\nrange -1 1\ncurve 0 0 0 1\n"
  proved = """
    A: passed
      rising: proved from -1 to 1, in 2 pieces
      drift: not checked, since there's no previous curve
    1 sensor: 1 passed, 0 failed, 0 undecided

    """
  undecided = """
    A: UNDECIDED
      rising: undecided at depth 0
        readings from -1 to 1
      drift: not checked, since there's no previous curve
    1 sensor: 0 passed, 0 failed, 1 undecided

    """
  expect_run("--depth 1", cube, reported(0, proved))
  expect_run("--depth 0", cube, reported(3, undecided))
}

test "a touch that no halving lands on is undecided around that reading" with scenarios {
  input = """
    sensor touch
      range -1 2
      curve 0 0 0 1

    """
  stdout = """
    touch: UNDECIDED
      rising: undecided at depth 10
        readings from -0.001 to 0.002
      drift: not checked, since there's no previous curve
    1 sensor: 0 passed, 0 failed, 1 undecided

    """
  expect_run("--depth 10", input, reported(3, stdout))
}

test "undecided drift isn't a pass, even for a curve that rises" with scenarios {
  input = "sensor A\nrange -1 2\ncurve 2 251 -1\nprevious 0 250\ntolerance 2.25\n"
  stdout = """
    A: UNDECIDED
      rising: proved from -1 to 2, in 1 piece
      within 2.25 of the previous curve: undecided at depth 0
        readings from -1 to 2
    1 sensor: 0 passed, 0 failed, 1 undecided

    """
  expect_run("-d 0", input, reported(3, stdout))
}
