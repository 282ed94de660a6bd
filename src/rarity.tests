test is_rare {
  1, 20, 5   => true
  1, 19, 5   => false
  0, 20, 5   => false
  1, 1000, 0 => false
}
