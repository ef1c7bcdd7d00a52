// Counts the sensors by their status, which decides the exit code.

pub table Status | exit_code: u8 {
  passed         | 0
  failed         | 1
  undecided      | 3
}

// How many sensors have had each status.
pub data Tally { passed: Size = 0, failed: Size = 0, undecided: Size = 0 }

pub spec fn Tally.total(self) -> Int { @passed + @failed + @undecided }

pub fn Tally.count(edit self, status: Status) {
  claim @passed == old @passed + Int(status == :passed)
  claim @failed == old @failed + Int(status == :failed)
  claim @undecided == old @undecided + Int(status == :undecided)

  match status {
    :passed => @passed += 1
    :failed => @failed += 1
    :undecided => @undecided += 1
  }
}

pub fn Tally.add(edit self, other: Tally) {
  claim @passed == old @passed + other.passed
  claim @failed == old @failed + other.failed
  claim @undecided == old @undecided + other.undecided

  @passed += other.passed
  @failed += other.failed
  @undecided += other.undecided
}

pub fn Tally.exit_code(self) -> u8 {
  claim (result == 0) == (@failed == 0 and @undecided == 0)
  claim (result == 1) == (@failed > 0)
  claim (result == 3) == (@failed == 0 and @undecided > 0)

  if @failed > 0 { return Status.failed.exit_code }
  if @undecided > 0 { return Status.undecided.exit_code }
  Status.passed.exit_code
}
