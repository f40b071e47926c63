test "the first size is found, unless it's past the last" {
  threshold = each(1..=20)
  last = each(1, 2, 13, 16)
  expect smallest(last, size => size >= threshold)
    == if threshold <= last { threshold } else { none }
}
