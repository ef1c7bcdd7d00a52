// Whole runs whose tolerances have a percentage.
import server/scenarios
import ../main { expect_run, reported }

test "a drift of exactly the percentage is allowed, and a file can mix tolerances" with scenarios {
  input = "sensor at-the-limit\nrange 0 2\ncurve 0 251.25\nprevious 0 250\ntolerance 5.0E-1%\n"
    + "sensor fixed\nrange 0 2\ncurve 0 250.1\nprevious 0 250\ntolerance 0.25\n"
    + "sensor both-ways\nrange -1 2\ncurve 0 99.5\nprevious 0 100\ntolerance 0.05 or 0.5%\n"
  stdout = """
    at-the-limit: passed
      rising: proved from 0 to 2, in 1 piece
      within 0.5% of the previous curve: proved from 0 to 2
    fixed: passed
      rising: proved from 0 to 2, in 1 piece
      within 0.25 of the previous curve: proved from 0 to 2, in 2 pieces
    both-ways: passed
      rising: proved from -1 to 2, in 1 piece
      within 0.05 or 0.5% of the previous curve: proved from -1 to 2
    3 sensors: 3 passed, 0 failed, 0 undecided

    """
  expect_run("", input, reported(0, stdout))
}

test "a percentage is of the previous force, so it allows no drift at zero without a floor"
    with scenarios {
  input = "sensor no-floor\nrange 0 2\ncurve 0.05 250\nprevious 0 250\ntolerance 0.5%\n"
    + "sensor floor\nrange 0 2\ncurve 0.05 250\nprevious 0 250\ntolerance 0.5% or 0.05\n"
    + "sensor of-the-previous\nrange 1 1.5\ncurve 0 101.005\nprevious 0 100\ntolerance 1%\n"
  stdout = """
    no-floor: FAILED
      rising: proved from 0 to 2, in 1 piece
      within 0.5% of the previous curve: violated
        reading 0 gives 0.05
        the previous curve gives 0, which is 0.05 away
        at most 0 is allowed there
    floor: passed
      rising: proved from 0 to 2, in 1 piece
      within 0.5% or 0.05 of the previous curve: proved from 0 to 2
    of-the-previous: FAILED
      rising: proved from 1 to 1.5, in 1 piece
      within 1% of the previous curve: violated
        reading 1 gives 101.005
        the previous curve gives 100, which is 1.005 away
        at most 1 is allowed there
    3 sensors: 1 passed, 2 failed, 0 undecided

    """
  expect_run("", input, reported(1, stdout))
}

test "a violation is found between the parts that two amounts cover" with scenarios {
  input = "sensor gap\nrange 0 2\ncurve 0.5 250.8\nprevious 0 250\ntolerance 0.5% or 1.25\n"
    + "sensor no-gap\nrange 0 2\ncurve 0.5 250.8\nprevious 0 250\ntolerance 0.5% or 1.4\n"
    + "sensor negative-gap\nrange -2 0\ncurve -0.5 250.8\nprevious 0 250\ntolerance 0.5% or 1.25\n"
  stdout = """
    gap: FAILED
      rising: proved from 0 to 2, in 1 piece
      within 0.5% or 1.25 of the previous curve: violated
        reading 1 gives 251.3
        the previous curve gives 250, which is 1.3 away
        at most 1.25 is allowed there
    no-gap: passed
      rising: proved from 0 to 2, in 1 piece
      within 0.5% or 1.4 of the previous curve: proved from 0 to 2
    negative-gap: FAILED
      rising: proved from -2 to 0, in 1 piece
      within 0.5% or 1.25 of the previous curve: violated
        reading -1 gives -251.3
        the previous curve gives -250, which is 1.3 away
        at most 1.25 is allowed there
    3 sensors: 1 passed, 2 failed, 0 undecided

    """
  expect_run("", input, reported(1, stdout))
}

test "full scale ignores the force's sign" with scenarios {
  input = "sensor offset\nrange -3 2\ncurve 0.3 100\nprevious 0 100\ntolerance 0.1%FS\n"
    + "sensor span\nrange -3 2\ncurve 0 100.11\nprevious 0 100\ntolerance 0.1%FS or 0.05% or 0.2\n"
  stdout = """
    offset: passed
      rising: proved from -3 to 2, in 1 piece
      within 0.1%FS of the previous curve: proved from -3 to 2
    span: FAILED
      rising: proved from -3 to 2, in 1 piece
      within 0.1%FS or 0.05% or 0.2 of the previous curve: violated
        reading -3 gives -300.33
        the previous curve gives -300, which is 0.33 away
        at most 0.3 is allowed there
    2 sensors: 1 passed, 1 failed, 0 undecided

    """
  expect_run("", input, reported(1, stdout))
}

test "a tolerance with a percentage is undecided at the depth limit" with scenarios {
  input = "sensor bowed\nrange 0 2\ncurve 0 25.4 -0.2\nprevious 0 25\ntolerance 0.1% or 0.25\n"
  stdout = """
    bowed: UNDECIDED
      rising: proved from 0 to 2, in 1 piece
      within 0.1% or 0.25 of the previous curve: undecided at depth 0
        readings from 0 to 2
    1 sensor: 0 passed, 0 failed, 1 undecided

    """
  expect_run("--depth 0", input, reported(3, stdout))
}
