import ./helpers { number }

fn needed(drift: Str, limit: Str, rounds_limit: Bool, least: Places) -> Size {
  places_for(number(drift), number(limit), rounds_limit, least)
}

test needed {
  "4.0003", "4", false, 3   => 4
  "4.0003", "4", false, 30  => 30
  "4.00030", "4", false, 0  => 4
  "0.151", "0.15", false, 1 => 1
  "0.151", "0.15", false, 2 => 3
  "0.151", "0.149", true, 1 => 1
  "0.151", "0.149", true, 2 => 3
  "10", "9.9996", false, 0  => 0
  "10", "9.9996", true, 0   => 4
  "9.96", "9.95", false, 0  => 0
  "1e-999", "0", false, 30  => 999
  "5e-999", "0", true, 30   => 998
  "1e3", "999", true, 2     => 2
}
