test with_margin {
  100, 0  => 100
  100, 1  => 104
  100, 20 => 120
  0, 1000 => 0
}
