// Searches over study sizes, which are numbered from 1. A larger size can have less power than a
// smaller one, so bisection alone could miss the answer.

import ./bisection

// Ruling out a run costs as much as trying a size or two, so shorter ones are just tried.
const shortest_run = 8

// Returns the first size up to `last` that reaches the target. It has two shortcuts. `is_hopeless`
// may only be true of a size if neither it nor any smaller one reaches the target, and
// `is_ruled_out` of a run of sizes if none does from its first through its last. The second is only
// used for sizes above `skip_runs_after`.
pub fn smallest(
  last: Int,
  skip_runs_after: Int,
  reaches: pure fn(Int) -> Bool uses nothing,
  is_hopeless: pure fn(Int) -> Bool uses nothing,
  is_ruled_out: pure fn(Int, Int) -> Bool uses nothing,
) -> Int? {
  require last >= 1

  spec is_hopeless_sound = every size in 1..=last {
    if is_hopeless(size) {
      every smaller in 1..=size { not reaches(smaller) }
    }
  }

  spec are_runs_sound = every from in 1..=last {
    every through in from..=last {
      if is_ruled_out(from, through) {
        every size in from..=through { not reaches(size) }
      }
    }
  }

  claim if result is some(size) { 1 <= size <= last and reaches(size) }
  claim if is_hopeless_sound and are_runs_sound {
    every size in 1..(result else last + 1) { not reaches(size) }
  }

  claim if is_hopeless_sound {
    every size in 1..(result else last + 1) { size > skip_runs_after or not reaches(size) }
  }

  start = try crossing(last, size => not is_hopeless(size))
  var done = start - 1, run = shortest_run
  while done < last {
    // The first shortcut vouches for the sizes before `start`, and this loop for the rest.
    invariant start - 1 <= done <= last and run >= 1

    // A run that was skipped needs the second shortcut, and one that was tried doesn't.
    invariant if are_runs_sound {
      every size in start..=done { not reaches(size) }
    }

    invariant every size in start..=done { size > skip_runs_after or not reaches(size) }
    decreases (last - done, run)

    through = done + min(run, last - done)
    if done >= skip_runs_after and is_ruled_out(done + 1, through) {
      run *= 2
    } else if run > shortest_run {
      run /= 2
      continue
    } else {
      for skipped in done..through {
        invariant every size in done + 1..=skipped { not reaches(size) }

        if reaches(skipped + 1) { return skipped + 1 }
      }
    }

    done = through
  }

  none
}

// Returns a size that passes where the one before it doesn't, which needn't be the first. It tries
// only a few dozen, so it may find none though there is one, if `last` doesn't pass.
pub fn crossing(last: Int, passes: pure fn(Int) -> Bool uses nothing) -> Int? {
  require last >= 1

  claim match result {
    some(size) => 1 <= size <= last and passes(size) and (size == 1 or not passes(size - 1))
    none => not passes(last)
  }

  // Doubling keeps the search away from large sizes, which cost more to try, unless it needs them.
  var low = 0, high = 1
  while not passes(high) {
    invariant 0 <= low < high <= last
    decreases last - high

    if high == last { return none }
    low = high
    high += min(high, last - high)
  }

  bisection.first_int(low, high, passes)
}
