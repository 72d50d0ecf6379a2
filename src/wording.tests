test percent {
  0, 5      => "0%"
  1, 1000   => "<1%"
  1, 8      => "13%"
  999, 1000 => ">99%"
  5, 5      => "100%"
}
