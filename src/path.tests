import ./helpers { between }

test "a piece's position is exact however long its path is" (path: List<Half>) {
  long = path.repeat(1 + 70 / (path.size + 1))
  var index = Integer.from_int(0)
  for half in long { index = index.shl(1).add_int(Int(half)) }
  expected = Number { digits: index.mul(Integer.from_int(5).pow(long.size)), places: long.size }
  expect part_of(between("0", "1"), long).low.compare(expected) == 0
}
