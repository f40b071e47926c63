test "the first size is found, unless it's past the last" {
  threshold = each(1..=20)
  last = each(1, 2, 13, 16)
  expect smallest(last, size => size >= threshold, size => size < threshold)
    == if threshold <= last { threshold } else { none }
}

test "the first size is found in any zigzag" (reached: List<Bool>, slack: u8) {
  if reached.is_empty() { return }

  first = reached.find(true).map(index => index + 1)
  hopeful = (first else reached.size + 1) - slack
  expect smallest(reached.size, size => reached[size - 1], size => size < hopeful) == first
}
