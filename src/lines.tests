import sim
import ./batch { Batch, margin }
import ./helpers { batch_of }
import ./marks

fn model_bounds(text: [u8]) -> List<Size> {
  var bounds = List<Size>(), at = margin
  for line in text.split('\n') {
    words = marks.strip(line).trim_start()
    if not words.is_empty() { bounds.push(at + line.size - words.size) }
    at += line.size + 1
  }

  bounds + [margin + text.size]
}

test "lines start where the general code's parser would find their first words" (size: u8) {
  var batch = Batch()
  for count in [size, 2] {
    parts = List.filled_by(count, _ => {
      sim.one_of(["\n", "a\n", " ", "\t\r\u{c}", "\u{b}", "\u{feff}"])
        .repeat(sim.one_of([1, 1, 2, 70]))
    })

    text = parts.join("")
    batch.load(text.size, (edit room) => room.copy_from(text))
    expect batch.lines.bounds() == model_bounds(text)
  }
}

test "a run can be full of lines" {
  text = "a\n".repeat(each(1023, 1024, 3000))
  expect batch_of(text).lines.bounds() == model_bounds(text)
}
