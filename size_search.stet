// Finds the size of a plan, as a number of the design's steps.

part of samplesize

// Up to this many observations, `plan` tries every size that its ceiling leaves, so that the answer
// doesn't rest on `chance_bound`. For rare events, trying more would take too long. So would trying
// this many with a margin, whose tests may have no ceiling.
const max_total_tried_in_turn = 1_000_000

// A score test that needs more observations than this may not get the very smallest size. Near its
// answer, there are too many sizes that no bound rules out.
const max_smallest_score_total = 10_000

// That plan is at most this far above the smallest size that reaches the target.
const max_excess_percent = 2

// Returns steps that reach the target, up to `last`. They're the fewest, or nearly so for a large
// score test.
fn Study.enough_steps(self, difference: F64, last: Int) -> Int? {
  require last >= 1
  proved require has_design(self)

  claim if result is some(steps) {
    1 <= steps <= last and @chance(difference, @groups_at(steps)).actual >= @target_power
  }

  claim if last * stride(self) <= max_count
      and are_shortcuts_sound(self, difference, last * stride(self)) {
    match result {
      some(steps) => is_small_enough(self, difference, @groups_at(steps))
      none => none_reaches(self, difference, (last + 1) * stride(self) - 1)
    }
  }

  claim if last * stride(self) <= max_count
      and @aim is :difference
      and is_ceiling_sound(self, difference, last * stride(self)) {
    none_reaches(self, difference, min((result else last + 1) * stride(self) - 1, 1_000_000))
  }

  // Up to this many steps, the answer has to be the very fewest.
  small = if @has_score_test() {
    min(last, max_smallest_score_total / @step().total())
  } else {
    last
  }

  if small >= 1 and @fewest_steps(difference, small) is some(steps) { return steps }
  if small < last { @nearly_fewest_steps(difference, small, last) } else { none }
}

// Returns steps that reach the target, up to `last`, and are at most 2% above the fewest. It's for
// a large score test, whose first `small` steps were already found to fall short.
fn Study.nearly_fewest_steps(self, difference: F64, small: Int, last: Int) -> Int? {
  require 0 <= small < last
  proved require has_design(self)

  claim if result is some(steps) {
    1 <= steps <= last and @chance(difference, @groups_at(steps)).actual >= @target_power
  }

  claim if last * stride(self) <= max_count
      and are_shortcuts_sound(self, difference, last * stride(self))
      and none_reaches(self, difference, (small + 1) * stride(self) - 1) {
    match result {
      some(steps) => none_reaches(self, difference, (steps * stride(self) * 100 - 1) / 102)
        and (steps == 1 or not (@chance(difference, @groups_at(steps - 1)).actual >= @target_power))
      none => none_reaches(self, difference, (last + 1) * stride(self) - 1)
    }
  }

  steps = sizes.crossing(last, tried => @reaches(difference, tried)) else {
    // The limit may be in a dip, so only the full search can say that no size will do.
    return @fewest_steps(difference, last)
  }

  // With rare events, the dip before that size can be a third of it.
  much_smaller = (steps * 100 - 1) / (100 + max_excess_percent)

  // The claim counts that in observations.
  prove steps * 100 <= (much_smaller + 1) * 102
  prove steps * stride(self) * 100 <= (much_smaller + 1) * stride(self) * 102
  prove (steps * stride(self) * 100 - 1) / 102 < (max(much_smaller, small) + 1) * stride(self)

  if much_smaller > small { @fewest_steps(difference, much_smaller) else steps } else { steps }
}

// Returns the fewest steps, up to `last`, that reach the target and meet any minimum.
fn Study.fewest_steps(self, difference: F64, last: Int, minimum: Int? = none) -> Int? {
  require last >= 1
  proved require has_design(self)
  proved require if minimum is some(fewest) {
    is_size(fewest) and 0.0 <= @dropout < 1.0 and last * stride(self) <= max_count
  }

  spec searched = last * stride(self)
  spec has_ceiling = searched <= max_count and is_ceiling_sound(self, difference, searched)
  spec has_bounds = searched <= max_count and are_bounds_sound(self, difference, searched)

  claim if result is some(steps) {
    1 <= steps <= last and @chance(difference, @groups_at(steps)).actual >= @target_power
  }

  claim if result is some(steps) and minimum is some(fewest) {
    leaves_enough(self, @groups_at(steps), fewest)
  }

  claim if minimum is none and has_ceiling and has_bounds {
    none_reaches(self, difference, (result else last + 1) * stride(self) - 1)
  }

  claim if minimum is none and has_ceiling and @aim is :difference {
    none_reaches(self, difference, min((result else last + 1) * stride(self) - 1, 1_000_000))
  }

  claim if minimum is some(fewest) and @dropout <= max_steady_dropout and has_bounds {
    none_suits(self, difference, fewest, (result else last + 1) * stride(self) - 1)
  }

  found = sizes.smallest(
    last,
    skip_runs_after: @steps_tried_in_turn(),
    reaches: steps => not @is_short(steps, minimum) and @reaches(difference, steps),
    is_hopeless: steps => match minimum {
      none => @chance(difference, @groups_at(steps)).ceiling < @target_power
      // A plan is only raised from a size that reaches the target, so the ceiling would rule
      // nothing out.
      some(_) => @is_short(steps, minimum)
    },
    is_ruled_out: (from, through) => @chance_bound(
      difference,
      @groups_at(from),
      @groups_at(through),
    ) < @target_power,
  )

  // What's assumed of each shortcut is about groups, so these steps restate it for the search.
  // First, a ceiling that's under the target covers each smaller size.
  prove if has_ceiling {
    every size in 1..=last {
      if @chance(difference, @groups_at(size)).ceiling < @target_power {
        none_reaches(self, difference, size * stride(self))
      }
    }
  }

  // A size that's short of the minimum does too.
  prove every size in 1..=last {
    every smaller in 1..=size {
      if @dropout <= max_steady_dropout and @is_short(size, minimum) { @is_short(smaller, minimum) }
    }
  } by {
    (fewer, more) = (@groups_at(smaller), @groups_at(size))
    if minimum is some(fewest)
        and @dropout <= max_steady_dropout
        and leaves_enough(self, fewer, fewest) {
      more_can_spare(fewer.control, more.control, @dropout, fewest)
      more_can_spare(fewer.treatment, more.treatment, @dropout, fewest)
    }
  }

  // A bound that's under the target covers its run of sizes.
  prove every from in 1..=last {
    every through in from..=last {
      if has_bounds
          and @chance_bound(difference, @groups_at(from), @groups_at(through)) < @target_power {
        every size in from..=through { not @reaches(difference, size) }
      }
    }
  }

  // Any smaller groups are a number of steps that the search has ruled out.
  spec passed_over = (found else last + 1) * stride(self) - 1
  prove every groups: Groups {
    if fits_design(self, groups, passed_over) {
      match minimum {
        none => if has_ceiling
            and (has_bounds or (@aim is :difference and groups.total() <= 1_000_000)) {
          not (@chance(difference, groups).actual >= @target_power)
        }
        some(fewest) => if @dropout <= max_steady_dropout and has_bounds {
          not suits(self, difference, fewest, groups)
        }
      }
    }
  } by {
    spec size = groups.control / @step().control
    prove groups == @groups_at(size)
    prove groups.total() > 1_000_000 or size <= 1_000_000 / stride(self)
  }

  found
}

fn Study.reaches(self, difference: F64, steps: Int) -> Bool {
  @chance(difference, @groups_at(steps)).actual >= @target_power
}

fn Study.is_short(self, steps: Int, minimum: Int?) -> Bool {
  minimum is some(fewest) and not @meets_minimum(@groups_at(steps), fewest)
}

fn Study.steps_tried_in_turn(self) -> Int {
  total = if @aim == :difference { max_total_tried_in_turn } else { 0 }
  total / @step().total()
}
