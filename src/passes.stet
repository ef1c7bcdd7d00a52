// Goes through the file twice, a batch at a time and on every core. The first pass only looks for a
// mistake, so the second can print each report as it's ready, and neither has to keep the file.
import cores
import io
import ./batch { Batch }
import ./checker { Checker }
import ./input { Input, Span }
import ./report { Tally }
import ./sensors { Invalid }
import ./syntax { Validator }

// All the buffers that one batch needs.
pub type Worker { batch: Batch, validator: Validator, checker: Checker }

// The workers that aren't in use. There are only ever as many as the batches under way at once.
pub type Pool { pub depth_limit: Size, pub idle: List<Worker> = [] }

pub fn Pool.hire(edit self) -> Worker {
  @idle.pop() else Worker { batch: Batch(), validator: Validator(), checker: Checker(@depth_limit) }
}

pub fn Pool.release(edit self, take worker: Worker) { @idle.push(worker) }

pub locked port Workers = Pool { hire, release }

// A batch that had no mistake when it had this checksum.
pub type Validated { span: Span, checksum: u32 }

fn hire_for(input: Input, span: Span) -> Worker {
  var worker = Workers.hire()
  worker.batch.load(span.size(), (edit text) => input.read(span.start, edit text))
  worker
}

// Returns batches that make up the whole file, or fails with its first mistake.
pub fn validate(input: Input, batch_size: Size) -> List<Validated> {
  if input.size() == 0 { _ = sensors.parse([]) }

  (batches, _) = cores.fold_stream(
    Size(0),
    (edit start) => {
      if start == input.size() { return none }
      span = input.batch_at(start, batch_size)
      start = span.end
      span
    },
    :in_order,
    List<Validated>(),
    span => validate_batch(input, span),
    (edit batches, take batch) => batches.push(batch),
  )

  batches
}

fn validate_batch(input: Input, span: Span) -> Validated {
  var worker = hire_for(input, span)
  if not worker.validator.is_surely_valid(worker.batch) {
    _ = sensors.parse(worker.batch.text()) catch invalid {
      earlier = input.lines_before(span.start)
      fail Invalid { ..invalid, line: invalid.line.map(line => earlier + line) }
    }
  }

  validated = Validated { span, checksum: worker.batch.checksum() }
  Workers.release(worker)
  validated
}

// Prints every sensor's report in order, and then the summary.
pub fn print_report(input: Input, batches: [Validated]) -> Tally {
  tally = cores.fold(
    batches,
    :in_order,
    Tally {},
    validated => {
      var worker = hire_for(input, validated.span)
      if worker.batch.checksum() != validated.checksum { fail input.changed() }
      worker.checker.check(worker.batch)
      worker
    },
    (edit tally, take worker) => {
      io.write_stdout(worker.checker.output.written())
      tally.add(worker.checker.tally)
      Workers.release(worker)
    },
  )

  io.write_stdout(tally.summary())
  tally
}
