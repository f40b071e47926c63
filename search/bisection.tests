test "the first whole number that passes is found" {
  threshold = each(1..=40)
  expect first_int(0, 40, n => n >= threshold) == threshold
}

test "the first float that passes is found at any scale" {
  threshold = each(5e-324, 1e-200, 0.1, 1.0, 7e250)
  expect first_float(1.0, F64.max_value(), x => x >= threshold) == threshold
}

test "the limit is tried, and nothing above it" {
  guess = each(0.01, 5.0, F64.infinity())
  expect first_float(guess, 0.7, x => x >= 0.7) == 0.7
  expect first_float(guess, 0.7, x => x > 0.7) is none
}
