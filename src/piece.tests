import ./helpers { Long, signed_value }
import ./models

fn Piece.values(self) -> List<Integer> {
  List.filled_by(@degree + 1, i => signed_value(@words[i * @width()..(i + 1) * @width()]))
}

fn loaded(coefficients: [Integer]) -> Piece {
  var piece = Piece()
  piece.load(coefficients)
  piece
}

// Halves again and again, keeping the lower half for each `true`, and checks both halves each time.
fn expect_model_halves(coefficients: [Integer], turns: [Bool]) {
  var piece = loaded(coefficients), expected = copy coefficients
  var spare = loaded(List.filled(9, Integer.from_int(-1).shl(300)))  // Leftovers mustn't matter.
  for keeps_lower in turns {
    piece.halve(edit spare)
    expect spare.values() == models.lower_half(expected)
    expect piece.values() == models.upper_half(expected)

    if keeps_lower { swap(edit piece, edit spare) }
    expected = piece.values()
    expect piece.is_doubtful() == expected.any(value => value.negative)
    expect piece.starts_negative() == expected[0].negative
    expect piece.ends_negative() == expected[expected.size - 1].negative
  }
}

test "halving, worked by hand" {
  // x² from -1 to 1 has the coefficients 1, -1, 1.
  var piece = loaded([1, -1, 1].map(n => Integer.from_int(n))), lower = Piece()
  expect piece.is_doubtful()

  piece.halve(edit lower)
  expect lower.values().map(value => "{value}") == ["4", "0", "0"]
  expect piece.values().map(value => "{value}") == ["0", "0", "4"]
  expect not lower.is_doubtful() and not piece.is_doubtful()
}

type Coefficients = List<Long> where 1 <= it.size <= 8
type Turns = List<Bool> where 1 <= it.size <= 24

test "halving agrees with the slow model" (coefficients: Coefficients, turns: Turns) {
  expect_model_halves(coefficients.map(long => long.integer()), turns)
}

// Equal coefficients grow by the full `degree` bits each time.
test "the largest coefficients never overflow into the sign" {
  largest = Integer.from_int(1).shl(each(56..66)).sub_int(1).mul_int(each(1, -1))
  expect_model_halves(List.filled(each(2, 4), largest), List.filled(70, true))
}

test "a high degree shifts by whole limbs" {
  count = each(64, 65, 66, 130)
  coefficients = List.filled_by(count, i => Integer.from_int(i % 7 - 3).pow(41))
  expect_model_halves(coefficients, [true, false])
}
