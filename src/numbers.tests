import big { Integer }
import sim
import ./batch { margin }
import ./helpers { any_number, batch_of, exact_number }

// Whether the estimate is within 2 of the number, in a mantissa of under 2^30.
fn is_close(number: Short, mantissa: Int, scale: Int) -> Bool {
  if number.digits == 0 { return mantissa == 0 }

  value = exact_number(number)
  top = value.digits.shl(max(-scale, 0))
  bottom = Integer.from_int(10).pow(value.places).shl(max(scale, 0))
  error = top.sub(bottom.mul_int(mantissa)).abs()
  1 << 28 <= mantissa.abs() + 1 <= 1 << 30 and error.compare(bottom.shl(1)) < 0
}

fn expect_each_is_read(edit numbers: Numbers, words: [Text]) {
  var text = "", positions = List<Int>()
  for word in words {
    text.add(sim.one_of([
      " ",
      " ",
      "\t",
      "\r\n",
      " e9 ",
      " 1-2/3,4.5.6eee\n",
      " 1e99999999999999999999 ",
    ]))
    positions.push(margin + text.size)
    text.add(word)
  }

  batch = batch_of(text)
  numbers.read(batch, margin, batch.end())
  for at in positions {
    index = numbers.count_before(at)
    (alone, _) = short.read(batch.bytes, at)
    if numbers.short(index) is some(number) {
      expect exact_number(number)
          .compare(helpers.number(text[at - margin..].words().first() else ""))
        == 0
      expect is_close(number, numbers.mantissas[index], numbers.scales[index])
    } else {
      expect alone is none
    }
  }
}

test "each number is read exactly and estimated well, unless it isn't short" (count: u8) {
  var numbers = Numbers()
  for size in [Int(count), 3] {
    expect_each_is_read(edit numbers, List.filled_by(size, _ => any_number()))
  }
}

test "numbers at the limits of being short" {
  var numbers = Numbers()
  words = [
    "999999999999999999",
    "1000000000000000001",
    "-0.{"0".repeat(10)}999999999999999999",
    "1{"0".repeat(29)}1",
    "1e350",
    "1e351",
    "1e-350",
    "0.1e-350",
  ]

  expect_each_is_read(
    edit numbers,
    words + List.filled_by(40, zeros => "0.{"0".repeat(zeros)}7e+1"),
  )
}

test "a run can be full of one-digit numbers" {
  var numbers = Numbers()
  batch = batch_of("1 2 3 ".repeat(1500))
  numbers.read(batch, margin, batch.end())
  expect numbers.count_before(batch.end()) == 4500
  for i in 0..4500 {
    expect numbers.short(i) == Short { digits: 1 + i % 3, exponent: 0 }
  }
}
