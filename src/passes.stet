// Goes through the file twice, a batch at a time and on every core. The first pass only looks for a
// mistake, so the second can print each report as it's ready, and neither has to keep the file.
import cores
import io
import ./batch { Batch }
import ./checker { Checker }
import ./input { Input, Span }
import ./output { Output }
import ./places { Places }
import ./report
import ./sensors { Invalid }
import ./syntax { Validator }
import ./tally { Tally }

// The buffers that a core needs while it works on a batch.
pub type Worker { batch: Batch, validator: Validator, checker: Checker }

// What isn't in use. There's at most a worker for each core, and an output for each batch that's
// waiting its turn to be printed.
pub type Pool {
  pub depth_limit: Size,
  pub places: Places? = none,
  pub workers: List<Box<Worker>> = [],
  pub outputs: List<Output> = [],
}

pub fn Pool.hire(edit self) -> Box<Worker> {
  @workers.pop() else Box.of(Worker {
    batch: Batch(),
    validator: Validator(),
    checker: Checker(@depth_limit, @places),
  })
}

pub fn Pool.release(edit self, take worker: Box<Worker>) { @workers.push(worker) }

pub fn Pool.empty_output(edit self) -> Output { @outputs.pop() else Output() }

pub fn Pool.recycle(edit self, take output: Output) {
  output.clear()
  @outputs.push(output)
}

pub locked port Workers = Pool { hire, release, empty_output, recycle }

// A batch that had no mistake when it had this checksum.
pub type Validated { span: Span, checksum: u32 }

spec fn lie_end_to_end(batches: [Validated]) -> Bool {
  every i in 0..batches.size {
    batches[i].span.start == if i == 0 { 0 } else { batches[i - 1].span.end }
  }
}

spec fn end_of(batches: [Validated]) -> Int {
  if batches.last() is some(last) { last.span.end } else { 0 }
}

fn hire_for(input: Input, span: Span) -> Box<Worker> {
  var worker = Workers.hire()
  worker.batch.load(span.size(), (edit text) => input.read(span.start, edit text))
  worker
}

// Returns batches that make up the whole file, or fails with its first mistake.
pub fn validate(input: Input, batch_size: Size) -> List<Validated> {
  claim if succeeds { lie_end_to_end(result) and end_of(result) == input.size() }

  // Input that stops partway through a line is never accepted.
  claim never uses files except [files.read]
  claim every contents: List<u8> {
    if succeeds and input.holds(contents) { contents.last() == '\n' }
  }

  if input.size() == 0 { _ = sensors.parse([]) }

  (batches, _) = cores.fold_stream(
    Size(0),
    (edit start) => {
      if start == input.size() { return none }
      span = input.batch_at(start, batch_size)
      start = span.end
      span
    },
    :in_order,
    List<Validated>(),
    span => validate_batch(input, span),
    (edit batches, take batch) => batches.push(batch),
  )

  // This comes last, since any other mistake outranks it.
  if input.last_byte() != '\n' {
    fail Invalid {
      line: input.lines_before(input.size()) + 1,
      problem: "this line has no line feed, so the file may be incomplete. "
        + "If it's whole, end the line.",
    }
  }

  batches
}

fn validate_batch(input: Input, span: Span) -> Validated {
  claim if succeeds { result.span == span }

  var worker = hire_for(input, span)
  if not worker.validator.is_surely_valid(worker.batch) {
    _ = sensors.parse(worker.batch.text()) catch invalid {
      earlier = input.lines_before(span.start)
      fail Invalid { ..invalid, line: invalid.line.map(line => earlier + line) }
    }
  }

  validated = Validated { span, checksum: worker.batch.checksum }
  Workers.release(worker)
  validated
}

// Prints every sensor's report in order, and then the summary.
pub fn print_report(input: Input, batches: [Validated]) -> Tally {
  proved require lie_end_to_end(batches) and end_of(batches) == input.size()
  claim if succeeds { Checker.check.calls.size == batches.size }
  claim if succeeds {
    (result.failed == 0) == every Checker.check returned counted { counted.failed == 0 }
  }

  claim if succeeds {
    (result.undecided == 0) == every Checker.check returned counted { counted.undecided == 0 }
  }

  tally = cores.fold(
    batches,
    :in_order,
    Tally {},
    validated => {
      var worker = hire_for(input, validated.span)
      if worker.batch.checksum != validated.checksum { fail input.changed() }

      var output = Workers.empty_output()
      output.reserve(validated.span.size())
      counted = worker.checker.check(worker.batch, edit output)
      Workers.release(worker)
      (output, counted)
    },
    (edit tally, take checked) => {
      (output, counted) = take checked
      io.write_stdout(output.written())
      tally.add(counted)
      Workers.recycle(output)
    },
  )

  io.write_stdout(report.summary(tally))
  tally
}
