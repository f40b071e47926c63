// Searches over study sizes, which are numbered from 1. A larger size can have less power than a
// smaller one, so bisection alone could miss the answer.

import ./bisection

// Returns the first size up to `last` that reaches the target. `is_hopeless` is a shortcut that
// may only be true of a size if neither it nor any smaller one reaches the target.
pub fn smallest(
  last: Int,
  reaches: pure fn(Int) -> Bool uses nothing,
  is_hopeless: pure fn(Int) -> Bool uses nothing,
) -> Int? {
  require last >= 1

  spec is_shortcut_sound = every size in 1..=last {
    if is_hopeless(size) {
      every smaller in 1..=size { not reaches(smaller) }
    }
  }

  claim if result is some(size) { 1 <= size <= last and reaches(size) }
  claim if is_shortcut_sound {
    every size in 1..(result else last + 1) { not reaches(size) }
  }

  start = try first_hopeful(last, is_hopeless)
  for skipped in start - 1..last {
    // The shortcut vouches for the sizes before `start`, and this loop for the rest.
    invariant every size in start..=skipped { not reaches(size) }

    if reaches(skipped + 1) { return skipped + 1 }
  }

  none
}

fn first_hopeful(last: Int, is_hopeless: pure fn(Int) -> Bool uses nothing) -> Int? {
  require last >= 1

  claim match result {
    some(size) => 1 <= size <= last and (size == 1 or is_hopeless(size - 1))
    none => is_hopeless(last)
  }

  // Doubling keeps the search away from large sizes, which cost more to try, unless it needs them.
  var low = 0, high = 1
  while is_hopeless(high) {
    invariant 0 <= low < high <= last
    decreases last - high

    if high == last { return none }
    low = high
    high += min(high, last - high)
  }

  bisection.first_int(low, high, size => not is_hopeless(size))
}
