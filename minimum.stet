// Raises a study that would leave a group too few observations to analyze.

part of samplesize

// Returns the steps to raise a study to. `allowed` steps fit in `max_total`, and the first `last`
// of those have few enough events to count.
fn Study.raised_steps(
  self,
  difference: F64,
  minimum: Int,
  max_total: Int,
  allowed: Int,
  last: Int,
) -> Int fails Problem {
  proved require has_design(self), 0.0 <= @dropout < 1.0, is_size(minimum)
  proved require 1 <= last <= allowed, allowed * stride(self) <= max_count

  claim if succeeds {
    1 <= result <= last
      and leaves_enough(self, @groups_at(result), minimum)
      and @chance(difference, @groups_at(result)).actual >= @target_power
  }

  claim if fails :too_many_events { last < allowed }
  claim if fails {
    fails :too_many_events or fails Problem.unreachable(:minimum_limit(minimum, max_total))
  }

  claim if @dropout <= max_steady_dropout
      and are_bounds_sound(self, difference, last * stride(self)) {
    if succeeds {
      none_suits(self, difference, minimum, result * stride(self) - 1)
    } else if fails :too_many_events {
      none_suits(self, difference, minimum, (last + 1) * stride(self) - 1)
    } else {
      none_suits(self, difference, minimum, (allowed + 1) * stride(self) - 1)
    }
  }

  if @fewest_steps_with_minimum(difference, minimum, last) is some(steps) { return steps }
  if last < allowed and @meets_minimum(@groups_at(allowed), minimum) { fail :too_many_events }

  // If the largest groups that fit are short of the minimum, so are all the others.
  prove every groups: Groups {
    if @dropout <= max_steady_dropout
        and fits_design(self, groups, (allowed + 1) * stride(self) - 1)
        and leaves_enough(self, groups, minimum) {
      leaves_enough(self, @groups_at(allowed), minimum)
    }
  } by {
    spec size = groups.control / @step().control
    prove groups == @groups_at(size)
    prove size <= allowed
    more_can_spare(groups.control, @groups_at(allowed).control, @dropout, minimum)
    more_can_spare(groups.treatment, @groups_at(allowed).treatment, @dropout, minimum)
  }

  fail :unreachable(:minimum_limit(minimum, max_total))
}

// Returns the fewest steps, up to `last`, that meet the minimum and reach the target. The first
// that meet it can be in a dip. A smaller size is known to reach the target, so the ceiling would
// rule nothing out.
fn Study.fewest_steps_with_minimum(self, difference: F64, minimum: Int, last: Int) -> Int? {
  require last >= 1
  proved require has_design(self), 0.0 <= @dropout < 1.0
  proved require is_size(minimum), last * stride(self) <= max_count

  claim if result is some(steps) {
    1 <= steps <= last
      and leaves_enough(self, @groups_at(steps), minimum)
      and @chance(difference, @groups_at(steps)).actual >= @target_power
  }

  claim if @dropout <= max_steady_dropout
      and are_bounds_sound(self, difference, last * stride(self)) {
    none_suits(self, difference, minimum, (result else last + 1) * stride(self) - 1)
  }

  found = sizes.smallest(
    last,
    skip_runs_after: @steps_tried_in_turn(),
    reaches: steps => @meets_minimum(@groups_at(steps), minimum)
      and @chance(difference, @groups_at(steps)).actual >= @target_power,
    is_hopeless: steps => not @meets_minimum(@groups_at(steps), minimum),
    is_ruled_out: (from, through) => @chance_bound(
      difference,
      @groups_at(from),
      @groups_at(through),
    ) < @target_power,
  )
  spec is_sound =
    @dropout <= max_steady_dropout and are_bounds_sound(self, difference, last * stride(self))

  // A size that's short of the minimum covers each smaller one.
  prove every size in 1..=last {
    every smaller in 1..=size {
      if is_sound and leaves_enough(self, @groups_at(smaller), minimum) {
        leaves_enough(self, @groups_at(size), minimum)
      }
    }
  } by {
    if is_sound and leaves_enough(self, @groups_at(smaller), minimum) {
      more_can_spare(@groups_at(smaller).control, @groups_at(size).control, @dropout, minimum)
      more_can_spare(@groups_at(smaller).treatment, @groups_at(size).treatment, @dropout, minimum)
    }
  }

  // The search asks `meets_minimum`, which agrees with that at every size that it can try.
  prove every size in 1..=last { size * stride(self) <= max_count }
  prove every size in 1..=last { fits_design(self, @groups_at(size), max_count) }
  prove every size in 1..=last {
    @meets_minimum(@groups_at(size), minimum) == leaves_enough(self, @groups_at(size), minimum)
  }

  prove if is_sound {
    every size in 1..=last {
      if not @meets_minimum(@groups_at(size), minimum) {
        every smaller in 1..=size { not @meets_minimum(@groups_at(smaller), minimum) }
      }
    }
  }

  // This is the bounds' condition as the search states it, in steps.
  prove every from in 1..=last {
    every through in from..=last {
      if is_sound
          and @chance_bound(difference, @groups_at(from), @groups_at(through)) < @target_power {
        every size in from..=through {
          not (@chance(difference, @groups_at(size)).actual >= @target_power)
        }
      }
    }
  }

  // Any smaller groups are a number of steps that the search has ruled out.
  prove every groups: Groups {
    if is_sound and fits_design(self, groups, (found else last + 1) * stride(self) - 1) {
      not suits(self, difference, minimum, groups)
    }
  } by {
    spec size = groups.control / @step().control
    prove groups == @groups_at(size)
  }

  found
}

// A plan that already meets a minimum is the same with it, in every field.
pub proof fn met_minimum_changes_nothing(
  study: Study,
  difference: F64,
  max_total: Int,
  minimum: Int,
) {
  require is_size(minimum)

  claim if plan(study, difference, max_total) returns usual {
    if usual.analyzed.control >= minimum and usual.analyzed.treatment >= minimum {
      identical(plan(study, difference, max_total, minimum), usual)
    }
  }
}

// A question that has no plan fails in the same way with any valid minimum.
pub proof fn minimum_changes_no_failure(
  study: Study,
  difference: F64,
  max_total: Int,
  minimum: Int,
) {
  require is_size(minimum)

  claim if plan(study, difference, max_total) fails problem {
    plan(study, difference, max_total, minimum) fails other and identical(other, problem)
  }
}
