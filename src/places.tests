import ./helpers { number }

fn printed(figure: Str, places: Places?) -> Text { "{shown(number(figure), places)}" }

test printed {
  "1831.162342", none => "1831.162342"
  "1831.162342", 3    => "1831.162"
  "9.9996", 3         => "10"
  "-0.0004", 3        => "0"
  "-0.0005", 3        => "-0.001"
  "0.125", 2          => "0.13"
  "0.12499999999", 2  => "0.12"
  "-2.5", 0           => "-3"
  "1.50", 30          => "1.5"
  "1e3", 0            => "1000"
  "5e-31", 30         => "0.000000000000000000000000000001"
  "9e-999", 30        => "0"
}

fn needed(drift: Str, limit: Str, rounds_limit: Bool, least: Places) -> Size {
  enough_for(number(drift), number(limit), rounds_limit, least)
}

test needed {
  "4.0003", "4", false, 3   => 4
  "4.0003", "4", false, 30  => 30
  "4.00030", "4", false, 0  => 4
  "0.151", "0.15", false, 1 => 1
  "0.151", "0.15", false, 2 => 3
  "0.151", "0.149", true, 1 => 1
  "0.151", "0.149", true, 2 => 3
  "10", "9.9996", false, 0  => 0
  "10", "9.9996", true, 0   => 4
  "9.96", "9.95", false, 0  => 0
  "1e-999", "0", false, 30  => 999
  "5e-999", "0", true, 30   => 998
  "1e3", "999", true, 2     => 2
}
