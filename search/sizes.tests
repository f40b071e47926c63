test "the first size is found, unless it's past the last" {
  threshold = each(1..=20)
  last = each(1, 2, 13, 16)
  expect smallest(last, 0, size => size >= threshold, size => size < threshold, (_, _) => false)
    == if threshold <= last { threshold } else { none }
}

test "the first size is found in any zigzag" (reached: List<Bool>, slack: u8, skip_runs_after: u8) {
  if reached.is_empty() { return }

  first = reached.find(true).map(index => index + 1)
  hopeful = (first else reached.size + 1) - slack
  can_skip = each(false, true)
  found = smallest(
    reached.size,
    skip_runs_after,
    size => reached[size - 1],
    size => size < hopeful,
    (from, through) => can_skip and not reached[from - 1..through].has(true),
  )
  expect found == first
}

test "a lone size that reaches the target is found, however far off it is" {
  lone = each(1, 16, 17, 48, 49, 1_000_000_007)
  found = smallest(
    1 << 40,
    each(0, 40),
    size => size == lone,
    _ => false,
    (from, through) => not from <= lone <= through,
  )
  expect found == lone
}

test "a wrong bound hides no size up to the one after which runs are skipped" {
  lone = each(1..=40)
  expect smallest(100, skip_runs_after: 40, size => size == lone, _ => false, (_, _) => true)
    == lone
}

test "a crossing is found in any zigzag that ends above the target" (before: List<Bool>) {
  reached = before + [true]
  size = crossing(reached.size, tried => reached[tried - 1]) else panic("the last size reaches it")
  expect reached[size - 1] and (size == 1 or not reached[size - 2])
}
