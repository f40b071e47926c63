// Searches over study sizes, which are numbered from 1.

import ./bisection

// Returns the first size up to `last` that reaches the target, if every larger size does too.
pub fn smallest(last: Int, reaches: pure fn(Int) -> Bool uses nothing) -> Int? {
  require last >= 1

  claim if result is some(size) { 1 <= size <= last and reaches(size) }

  // Doubling keeps the search away from large sizes, which cost more to try, unless it needs them.
  var low = 0, high = 1
  while not reaches(high) {
    invariant 0 <= low < high <= last
    decreases last - high

    if high == last { return none }
    low = high
    high += min(high, last - high)
  }

  bisection.first_int(low, high, reaches)
}
