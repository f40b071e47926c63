test "the first size is found, unless it's past the last" {
  threshold = each(1..=20)
  last = each(1, 2, 13, 16)
  expect smallest(last, size => size >= threshold, size => size < threshold, (_, _) => false)
    == if threshold <= last { threshold } else { none }
}

test "the first size is found in any zigzag" (reached: List<Bool>, slack: u8) {
  if reached.is_empty() { return }

  first = reached.find(true).map(index => index + 1)
  hopeful = (first else reached.size + 1) - slack
  can_skip = each(false, true)
  found = smallest(
    reached.size,
    size => reached[size - 1],
    size => size < hopeful,
    (from, through) => can_skip and not reached[from - 1..through].has(true),
  )
  expect found == first
}

test "a lone size that reaches the target is found, however far off it is" {
  lone = each(1, 16, 17, 48, 49, 1_000_000_007)
  found = smallest(
    1 << 40,
    size => size == lone,
    _ => false,
    (from, through) => not from <= lone <= through,
  )
  expect found == lone
}
