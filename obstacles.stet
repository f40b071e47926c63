// When each reason that a valid question has no answer is true. Only claims use these.

part of samplesize

spec fn blocks_plan(obstacle: Obstacle, study: Study, difference: F64, total: Int) -> Bool {
  match obstacle {
    :no_difference => study.aim is :difference and difference == 0.0
    :beyond_boundary(boundary) => study.aim is not :difference
      and not is_showable(study, difference)
      and study.margin == boundary.abs()
      and not if boundary < 0.0 { difference > boundary } else { difference < boundary }
    :no_room(smallest) => is_no_room(study, total) and is_smallest(study, smallest)
    :size_limit(largest) =>
      is_largest(study, largest.groups, total) and is_true_point(study, difference, largest)
    :minimum_limit(minimum, limit) => limit == total
      and any groups: Groups { is_short_plan(study, difference, minimum, groups, total) }
    :too_few(_) | :effect_limit(_, _) | :no_margin => false
  }
}

spec fn blocks_effect(obstacle: Obstacle, study: Study, total: Int, direction: Direction) -> Bool {
  extreme = extreme_difference(study.outcome, direction)
  match obstacle {
    :no_difference => extreme == 0.0
    :no_room(smallest) => is_no_room(study, total) and is_smallest(study, smallest)
    :too_few(groups) => is_largest(study, groups, total) and not study.can_test(groups)
    :effect_limit(difference, power) => identical(difference, extreme)
      and not (power >= study.target_power)
      and any groups: Groups {
        is_largest(study, groups, total)
          and identical(power, study.chance(difference, groups).actual)
      }
    :size_limit(_) | :beyond_boundary(_) | :no_margin | :minimum_limit(_, _) => false
  }
}

spec fn blocks_margin(obstacle: Obstacle, study: Study, total: Int, difference: F64) -> Bool {
  match obstacle {
    :no_room(smallest) => is_no_room(study, total) and is_smallest(study, smallest)
    :too_few(groups) => is_largest(study, groups, total) and not study.can_test(groups)
    :no_margin => any groups: Groups {
      is_largest(study, groups, total) and misses_largest_margin(study, difference, groups)
    }
    :no_difference | :size_limit(_) | :effect_limit(_, _) | :beyond_boundary(_) => false
    :minimum_limit(_, _) => false
  }
}

// The margin just below one that isn't allowed is 0, or is allowed and isn't enough. Where there's
// no limit, that's so of the largest float.
spec fn misses_largest_margin(study: Study, difference: F64, groups: Groups) -> Bool {
  is_missed(study, difference, groups, F64.max_value()) or any refused: F64 {
    largest = bisection.just_below(refused)
    refused > 0.0
      and not is_allowed_margin(study, refused)
      and (largest == 0.0 or is_missed(study, difference, groups, largest))
  }
}

spec fn is_missed(study: Study, difference: F64, groups: Groups, margin: F64) -> Bool {
  is_allowed_margin(study, margin) and not is_enough_margin(study, difference, groups, margin)
}

spec fn is_no_room(study: Study, total: Int) -> Bool {
  every groups: Groups { not fits_design(study, groups, total) }
}

spec fn is_smallest(study: Study, groups: Groups) -> Bool {
  follows_design(study, groups) and is_no_room(study, groups.control + groups.treatment - 1)
}

// The difference that takes the treatment's value to the end of its range.
spec fn extreme_difference(outcome: Outcome, direction: Direction) -> F64 {
  is_up = direction is :increase
  match outcome {
    :means(_) => if is_up { F64.max_value() } else { -F64.max_value() }
    :proportions(control) => if is_up { 1.0 - control } else { -control }
    :rates(control, _) => if is_up { F64.max_value() - control } else { -control }
  }
}

// Whether `total` observations at the higher rate expect over 10^12 events, or are within a float's
// rounding of that. It shares no helper or limit with the code.
spec fn has_too_many_events(study: Study, difference: F64, total: Int) -> Bool {
  :rates(control, exposure) = study.outcome else return false
  events_each = max(control, control + difference) * exposure
  not (events_each <= 1e12) or F64(total) * events_each > 1e12 - 0.01
}

// The largest groups in the total have too many events at some difference, and miss the next
// smaller one.
spec fn is_effect_uncountable(study: Study, total: Int, direction: Direction) -> Bool {
  any groups: Groups {
    is_largest(study, groups, total) and any difference: F64 {
      points_toward(direction, difference)
        and has_too_many_events(study, difference, groups.control + groups.treatment)
        and misses_next_smaller(study, difference, groups)
    }
  }
}
