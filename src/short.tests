import sim
import ./helpers { any_number, batch_of, number }
import ./batch { margin }

fn read_word(word: Str, after: Str) -> Short? {
  (short, end) = read(batch_of("9.9e9 {word}{after}").bytes, margin + 6)
  expect end == margin + 6 + word.size
  short
}

fn exactly(word: Str) -> Text? {
  read_word(word, "").map(short => "{short.digits}e{short.exponent}")
}

test exactly {
  "0"                                        => "0e0"
  "-12.50"                                   => "-125e-1"
  "+.5E+3"                                   => "5e2"
  "5.e-321"                                  => "5e-321"
  "999999999999999999"                       => "999999999999999999e0"
  "1000000000000000000"                      => "1e18"
  "1000000000000000001"                      => none
  "1000000000000000000000000001"             => none
  "-0.0000000000000000000000000000000012300" => "-123e-35"
  "1e351"                                    => none
  "0.1e-350"                                 => none
}

test "a short number is the one that the general code's parser reads" (_round: u8) {
  for _ in 0..50 {
    word = any_number()
    trace(word)
    general = number(word)
    if read_word(word, sim.one_of(["", " -1.5e3", "\t.5", "\r\n", "\n\ne"])) is some(short) {
      expect number("{short.digits}e{short.exponent}").compare(general) == 0
    } else {
      significant = general.digits.magnitude.decimal().trim_end_chars("0").size
      expect significant > 18
        or general.leading_exponent().abs() > 300
        or general.places > 300
        or general.digits.is_zero()
    }
  }
}

test "digits at a lower exponent" {
  expect Short { digits: -25, exponent: 1 }.digits_at(-2) == -25_000
  expect Short { digits: 99, exponent: 16 }.digits_at(0) == 990_000_000_000_000_000
  expect Short { digits: 100, exponent: 16 }.digits_at(0) is none
  expect Short { digits: 0, exponent: 0 }.digits_at(-300) == 0
}

test "a number fits if it's written with no more places" (places: u8, exponent: i8) {
  short = Short { digits: helpers.any_int(9) * tens[Sim.below(10)], exponent: exponent / 4 }
  (_, fraction) = "{helpers.exact_number(short)}".cut('.')
  expect short.fits(places % 31) == ((fraction?.size else 0) <= places % 31)
}
