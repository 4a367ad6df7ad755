test "errors in counting partly cancel, and errors in timing don't" {
  counting = Estimate { pairs: 100, own_variance: 100.0 }
  timing = Estimate { pairs: 100, shared_error: 10.0 }
  expect sum(List.filled(4, counting)).variance().sqrt() == 20.0
  expect sum(List.filled(4, timing)).variance().sqrt() == 40.0
}

expect Estimate { pairs: 1000, shared_error: 50.0 }.range() == (906, 1103)
expect Estimate { pairs: 1000 }.range() == (1000, 1000)
expect Estimate {}.range() == (0, 0)

test "a range holds its estimate, and never calls occupied ground empty" (pairs: u32, error: u32) {
  (low, high) = Estimate { pairs, shared_error: F64(error) }.range()
  expect low <= pairs <= high
  expect (low == 0) == (pairs == 0)
}
