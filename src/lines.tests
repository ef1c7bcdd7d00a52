import sim
import ./batch { Batch }
import ./helpers { batch_of }

fn plain_bounds(batch: Batch) -> List<Size> {
  var bounds = List<Size>(), at = batch.first_line()
  for line in batch.bytes[at..batch.end()].split('\n') {
    if not line.trim().is_empty() { bounds.push(at + line.size - line.trim_start().size) }
    at += line.size + 1
  }

  bounds + [batch.end()]
}

test "lines start where the plain parser would find their first words" (size: u8) {
  var batch = Batch()
  for count in [size, 2] {
    parts = List.filled_by(count, _ => {
      sim.one_of(["\n", "a\n", " ", "\t\r\u{c}", "\u{b}", "\u{feff}"])
        .repeat(sim.one_of([1, 1, 2, 70]))
    })

    text = parts.join("")
    batch.load(text.size, (edit room) => room.copy_from(text))
    expect batch.lines.bounds() == plain_bounds(batch)
  }
}

test "a run can be full of lines" {
  batch = batch_of("a\n".repeat(each(1023, 1024, 3000)))
  expect batch.lines.bounds() == plain_bounds(batch)
}
