import ./helpers { amounts, between, curve, number }

fn shown(written: Str) -> Text { "{amounts(written)}" }

test shown {
  "5.0E-1%"                  => "0.5%"
  "+.10 or\t2e2%FS  or -0.%" => "0.1 or 200%FS or 0%"
}

// The previous curve is 100x - 50x², from -1 to 1.5. Its ends give -150 and 37.5.
fn allowed(written: Str, force: Str) -> Text {
  "{amounts(written).allowed(curve("0 100 -50"), between("-1", "1.5"), number(force))}"
}

test allowed {
  "0.1", "50"                    => "0.1"
  "0.5%", "50"                   => "0.25"
  "0.5%", "-50"                  => "0.25"
  "0.5%", "0"                    => "0"
  "300%", "0.01"                 => "0.03"
  "0.1%FS", "50"                 => "0.15"
  "0.1%FS or 0.5% or 0.1", "20"  => "0.15"
  "0.1%FS or 0.5% or 0.1", "-40" => "0.2"
  "0.1%FS or 0.5% or 0.3", "-40" => "0.3"
}

test "full scale is from the range's ends, even if the force is larger between them" {
  expect "{full_scale(curve("0 100 -50"), between("0", "1.5"))}" == "37.5"
}
