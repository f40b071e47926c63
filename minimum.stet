// Raises a study that would leave a group too few observations to analyze.

part of samplesize

// Returns the steps to raise a study to. `allowed` steps fit in `max_total`, and the first `last`
// of those have few enough events to count.
fn Study.raised_steps(
  self,
  difference: F64,
  minimum: Int,
  max_total: Int,
  allowed: Int,
  last: Int,
) -> Int fails Problem {
  proved require has_design(self), 0.0 <= @dropout < 1.0, is_size(minimum)
  proved require 1 <= last <= allowed, allowed * stride(self) <= max_count

  claim if succeeds {
    1 <= result <= last
      and leaves_enough(self, @groups_at(result), minimum)
      and @chance(difference, @groups_at(result)).actual >= @target_power
  }

  claim if fails :too_many_events { last < allowed }
  claim if fails {
    fails :too_many_events or fails Problem.unreachable(:minimum_limit(minimum, max_total))
  }

  claim if @dropout <= max_steady_dropout
      and are_bounds_sound(self, difference, last * stride(self)) {
    if succeeds {
      none_suits(self, difference, minimum, result * stride(self) - 1)
    } else if fails :too_many_events {
      none_suits(self, difference, minimum, (last + 1) * stride(self) - 1)
    } else {
      none_suits(self, difference, minimum, (allowed + 1) * stride(self) - 1)
    }
  }

  // The first size that meets the minimum can be in a dip.
  if @fewest_steps(difference, last, minimum) is some(steps) { return steps }
  if last < allowed and @meets_minimum(@groups_at(allowed), minimum) { fail :too_many_events }

  // If the largest groups that fit are short of the minimum, so are all the others.
  prove every groups: Groups {
    if @dropout <= max_steady_dropout
        and fits_design(self, groups, (allowed + 1) * stride(self) - 1)
        and leaves_enough(self, groups, minimum) {
      leaves_enough(self, @groups_at(allowed), minimum)
    }
  } by {
    spec size = groups.control / @step().control
    prove groups == @groups_at(size)
    prove size <= allowed
    more_can_spare(groups.control, @groups_at(allowed).control, @dropout, minimum)
    more_can_spare(groups.treatment, @groups_at(allowed).treatment, @dropout, minimum)
  }

  fail :unreachable(:minimum_limit(minimum, max_total))
}

// A plan that already meets a minimum is the same with it, in every field.
pub proof fn met_minimum_changes_nothing(
  study: Study,
  difference: F64,
  max_total: Int,
  minimum: Int,
) {
  require is_size(minimum)

  claim if plan(study, difference, max_total) returns usual {
    if usual.analyzed.control >= minimum and usual.analyzed.treatment >= minimum {
      identical(plan(study, difference, max_total, minimum), usual)
    }
  }
}

// A question that has no plan fails in the same way with any valid minimum.
pub proof fn minimum_changes_no_failure(
  study: Study,
  difference: F64,
  max_total: Int,
  minimum: Int,
) {
  require is_size(minimum)

  claim if plan(study, difference, max_total) fails problem {
    plan(study, difference, max_total, minimum) fails other and identical(other, problem)
  }
}
