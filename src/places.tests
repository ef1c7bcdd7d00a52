import ./helpers { number }

fn printed(figure: Str, places: Places?) -> Text { "{shown(number(figure), places)}" }

test printed {
  "1831.162342", none => "1831.162342"
  "1831.162342", 3    => "1831.162"
  "9.9996", 3         => "10"
  "-0.0004", 3        => "0"
  "-0.0005", 3        => "-0.001"
  "0.125", 2          => "0.13"
  "0.12499999999", 2  => "0.12"
  "-2.5", 0           => "-3"
  "1.50", 30          => "1.5"
  "1e3", 0            => "1000"
  "5e-31", 30         => "0.000000000000000000000000000001"
  "9e-999", 30        => "0"
}
