test parse_time {
  "250us"                    => 250
  "2.5ms"                    => 2500
  "0.000001s"                => 1
  "1.0us"                    => 1
  "0ms"                      => 0
  "1000000s"                 => 1_000_000_000_000
  "1000000.000001s"          => none
  "99999999999999999999999s" => none
  "0.5us"                    => none
  "5"                        => none
  "ms"                       => none
  ".5ms"                     => none
  "5.ms"                     => none
  "1.2.3s"                   => none
  "-5ms"                     => none
  "1.ées"                    => none
}

test time_text {
  0          => "0ms"
  1          => "0.001ms"
  92_500     => "92.5ms"
  100_000    => "100ms"
  1_000_000  => "1s"
  60_000_010 => "60.00001s"
}

test "a time that's written reads back the same" (time: Micros) {
  expect parse_time(time_text(time)) == time
}
