import sim
import ./batch { margin }
import ./helpers { batch_of }

fn described(edit cache: RangeCache, line: Str) -> Text? {
  slot = cache.find(batch_of("{line}\n{Sim.below(100)}").bytes, margin)
  range = try cache.at(slot).range
  words = cache.at(slot).words()
  "{words[..words.size - stride].utf8_lossy()}: {range.low} {range.high} {range.exponent}"
}

fn alone(line: Str) -> Text? {
  var cache = RangeCache()
  described(edit cache, line)
}

test "a range is read and written" (_round: u8) {
  expect alone(" 0.040\t+2.0137 \r") == "0.04 to 2.0137: 400 20137 -4"
  expect alone(" -1e3 2e4") == "-1000 to 20000: -1 20 3"
  expect ["", " 1", " 1 1.0", " 2 1", " 0 1 2", " 1e-20 1"].all(line => alone(line) is none)
}

test "a range is never taken for another that starts the same way" (_round: u8) {
  var cache = RangeCache()
  for _ in 0..150 {
    line = " -{"0".repeat(sim.one_of([0, 10, 25, 26, 27, 28, 29, 40]))}1 {Sim.below(20)}"
    expect described(edit cache, line) == alone(line)
  }
}

test "a slot that's used again has no old weights" {
  var cache = RangeCache()
  for high in 1..=100 {
    slot = cache.find(batch_of(" 0 {high}").bytes, margin)
    for degree in [2, 1, 2] {
      cache.at(slot).prepare(degree)
      expect cache.at(slot).weights(degree)
        == Weights(ShortRange { low: 0, high, exponent: 0 }, degree)
    }
  }
}
