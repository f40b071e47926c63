// When each reason for an unreachable target is true. Only claims use these.

part of samplesize

spec fn blocks_plan(obstacle: Obstacle, study: Study, difference: F64, total: Int) -> Bool {
  match obstacle {
    :no_difference => difference == 0.0
    :no_room(smallest) => is_no_room(study, total) and is_smallest(study, smallest)
    :size_limit(largest) =>
      is_largest(study, largest.groups, total) and is_true_point(study, difference, largest)
    :too_few(_) | :effect_limit(_, _) => false
  }
}

spec fn blocks_effect(obstacle: Obstacle, study: Study, total: Int, direction: Direction) -> Bool {
  extreme = extreme_difference(study.outcome, direction)
  match obstacle {
    :no_difference => extreme == 0.0
    :no_room(smallest) => is_no_room(study, total) and is_smallest(study, smallest)
    :too_few(groups) => is_largest(study, groups, total) and not study.can_test(groups)
    :effect_limit(difference, power) => identical(difference, extreme)
      and not (power >= study.target_power)
      and any groups: Groups {
        is_largest(study, groups, total)
          and identical(power, study.chance(difference, groups).actual)
      }
    :size_limit(_) => false
  }
}

spec fn is_no_room(study: Study, total: Int) -> Bool {
  every groups: Groups { not fits_design(study, groups, total) }
}

spec fn is_smallest(study: Study, groups: Groups) -> Bool {
  follows_design(study, groups) and is_no_room(study, groups.control + groups.treatment - 1)
}

// The difference that takes the treatment's value to the end of its range.
spec fn extreme_difference(outcome: Outcome, direction: Direction) -> F64 {
  is_up = direction is :increase
  match outcome {
    :means(_) => if is_up { F64.max_value() } else { -F64.max_value() }
    :proportions(control) => if is_up { 1.0 - control } else { -control }
    :rates(control, _) => if is_up { F64.max_value() - control } else { -control }
  }
}
