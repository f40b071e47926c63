// Works out how many observations a study of two groups needs, or the smallest effect or margin
// that it can show.

pub module

part study, answers, notes, problems, allocation, model, t_test, margins, size_search, minimum
part curve, average, promises, refusals, obstacles, proofs/ratios, proofs/dropouts

import ./chance/arms { Arm, Arms }
import ./chance/counts
import ./chance/exact { Power }
import ./chance/score { Hypothesis }
import ./chance/student
import ./search/bisection
import ./search/sizes

// How far `plan` searches unless it's told otherwise.
pub const default_max_total = 100_000_000

// Returns the smallest study that detects the difference with the target power. The difference is
// the treatment's value minus the control's. With a margin it's the one that's expected, and the
// power is the chance of showing the study's aim. It fails as `:unreachable` if no study of at most
// `max_total` observations will do. A score test of over 10,000 may be up to 2% above the smallest,
// and has a note that says so. If the study would leave a group fewer than `minimum` observations
// to analyze, it's raised to the first size that leaves enough and reaches the target, with a note.
pub fn plan(
  study: Study,
  difference: F64,
  max_total: Int = default_max_total,
  minimum: Int? = none,
) -> Plan fails Problem {
  spec given = Given { study, difference, total: max_total, minimum, is_planning: true }
  spec searched = min(max_total, study.countable_total(difference))

  claim terminates
  claim (fails :invalid(_)) == not given.makes_sense()
  claim if fails :invalid(input) { given.breaks(input) }
  claim if succeeds {
    identical(result.difference, difference) and reaches_target(study, result)
  }

  claim if succeeds { fits_design(study, result.groups, max_total) }
  claim if succeeds { allows_for_dropouts(study, result) }
  claim if succeeds { reports_average(study, result) }
  claim if succeeds {
    has_true_curve(study, result) and names_test(study, result.test)
  }

  claim if succeeds {
    reports_shortfalls(study, result) and notes_adjustments(study, result.notes)
  }

  claim if succeeds { has_true_notes(study, result, result.groups.total()) }

  // A plan never rests on a false pass, and that's the reason given when it would have to.
  claim if succeeds { is_showable(study, difference) and states_aim(study, result) }
  claim if given.makes_sense() and study.aim is not :difference {
    (fails :unreachable(:beyond_boundary(_))) == not is_showable(study, difference)
  }

  claim if succeeds {
    result.notes.any(note => note is :maybe_not_smallest)
      == (is_large_score(study, result.groups) and not is_raised(result))
  }

  // No group is left short of the minimum, and only a plan that would have been is raised.
  claim if succeeds and minimum is some(fewest) {
    result.analyzed.control >= fewest and result.analyzed.treatment >= fewest
  }

  claim if succeeds {
    every note in result.notes {
      if note is :raised(noted, without) {
        minimum == noted and is_short_plan(study, difference, noted, without, max_total)
      }
    }
  }

  claim if fails :unreachable(:minimum_limit(noted, _)) { minimum == noted }

  // The plan is the smallest, and there's one whenever a size that can be counted would do.
  claim if given.makes_sense() and are_shortcuts_sound(study, difference, searched) {
    if succeeds {
      is_small_enough(study, difference, unraised(result))
    } else if fails :too_many_events {
      minimum is not none or none_reaches(study, difference, searched)
    } else if fails :unreachable(obstacle) and is_showable(study, difference) {
      obstacle is :minimum_limit(_, _) or none_reaches(study, difference, max_total)
    }
  }

  // The same goes for raising it, among the sizes that meet the minimum.
  claim if given.makes_sense()
      and minimum is some(fewest)
      and study.dropout <= max_steady_dropout
      and are_shortcuts_sound(study, difference, searched) {
    if succeeds {
      not is_raised(result) or none_suits(study, difference, fewest, result.groups.total() - 1)
    } else if fails :too_many_events {
      none_suits(study, difference, fewest, searched)
    } else if fails :unreachable(:minimum_limit(_, _)) {
      none_suits(study, difference, fewest, max_total)
    }
  }

  // Up to a million observations, that needs only the ceiling if the aim is a difference.
  claim if given.makes_sense()
      and study.aim is :difference
      and is_ceiling_sound(study, difference, searched) {
    if succeeds {
      usual = unraised(result)
      none_reaches(study, difference, min(usual.control + usual.treatment - 1, 1_000_000))
    } else if fails :too_many_events {
      minimum is not none or none_reaches(study, difference, min(searched, 1_000_000))
    } else if fails :unreachable(obstacle) and is_showable(study, difference) {
      obstacle is :minimum_limit(_, _) or none_reaches(study, difference, min(max_total, 1_000_000))
    }
  }

  claim never fails :every_margin
  claim if fails :unreachable(obstacle) { blocks_plan(obstacle, study, difference, max_total) }
  claim if fails :too_many_events { study.outcome is :rates(_, _) and searched < max_total }
  claim if fails :too_many_events {
    any groups: Groups {
      fits_design(study, groups, max_total)
        and has_too_many_events(study, difference, groups.control + groups.treatment)
    }
  }

  if minimum is some(fewest) { demand(1 <= fewest <= max_count, :minimum) }
  study.check()
  study.check_has_margin()
  study.check_difference(difference)
  study.check_plannable(max_total)
  if study.aim == :difference and difference == 0.0 { fail :unreachable(:no_difference) }
  if study.crossed_boundary(difference) is some(boundary) {
    fail :unreachable(:beyond_boundary(boundary))
  }

  allowed = study.steps_within(max_total)
  last = min(allowed, study.countable_steps(difference))
  if last == 0 { fail :too_many_events }

  steps = study.enough_steps(difference, last) else {
    if last < allowed { fail :too_many_events }
    fail :unreachable(:size_limit(study.point_at(difference, last)))
  }

  groups = study.groups_at(steps)

  // The search claims its answer in steps, and the plan in observations.
  prove groups.total() == steps * stride(study)
  prove if are_shortcuts_sound(study, difference, searched) {
    is_small_enough(study, difference, groups)
  }

  prove if study.aim is :difference and is_ceiling_sound(study, difference, searched) {
    none_reaches(study, difference, min(steps * stride(study) - 1, 1_000_000))
  }

  if minimum is some(fewest) and not study.meets_minimum(groups, fewest) {
    raised = study.raised_steps(difference, fewest, max_total, allowed, last)

    prove study.groups_at(raised).total() == raised * stride(study)
    prove if study.dropout <= max_steady_dropout
        and are_shortcuts_sound(study, difference, searched) {
      none_suits(study, difference, fewest, raised * stride(study) - 1)
    }

    return study.plan_at(difference, raised, :raised(fewest, without: groups))
  }

  is_large = study.has_score_test() and groups.total() > max_smallest_score_total
  study.plan_at(difference, steps, if is_large { :nearly_smallest } else { :smallest })
}

// Returns the smallest difference that a study of `total` observations detects with the target
// power. The plan's groups are the largest that the design allows within that total. It fails as
// `:unreachable` if no possible difference will do.
pub fn smallest_effect(study: Study, total: Int, direction: Direction = :increase) -> Plan
    fails Problem {
  spec given = Given { study, total, is_planning: true, seeks_effect: true }

  claim terminates
  claim (fails :invalid(_)) == not given.makes_sense()
  claim if fails :invalid(input) { given.breaks(input) }
  claim if succeeds { reaches_target(study, result) and states_aim(study, result) }
  claim if succeeds { fits_design(study, result.groups, total) }
  claim if succeeds { allows_for_dropouts(study, result) }
  claim if succeeds { reports_average(study, result) }
  claim if succeeds {
    has_true_curve(study, result) and names_test(study, result.test)
  }

  claim if succeeds {
    reports_shortfalls(study, result) and notes_adjustments(study, result.notes)
  }

  claim if succeeds {
    result.notes.any(note => note is :rounded_down(_)) == (result.groups.total() < total)
  }

  claim if succeeds { has_true_notes(study, result, total) }

  claim if succeeds { not result.notes.any(note => note is :maybe_not_smallest) }
  claim if succeeds { not is_raised(result) }
  claim if succeeds { is_largest(study, result.groups, total) }
  claim if succeeds { points_toward(direction, result.difference) }
  claim if succeeds { misses_next_smaller(study, result.difference, result.groups) }
  claim if fails :unreachable(obstacle) { blocks_effect(obstacle, study, total, direction) }
  claim if fails :too_many_events { is_effect_uncountable(study, total, direction) }

  demand(study.aim == :difference, :aim)
  study.check()
  study.check_plannable(total)
  steps = study.testable_steps(total)
  groups = study.groups_at(steps)
  limit = study.largest_effect(direction)
  if limit == 0.0 { fail :unreachable(:no_difference) }

  // The search also stops where there would be too many events to count.
  found = bisection.first_float(study.first_guess(groups), limit, effect => {
    tried = direction.sign * effect
    study.is_uncountable(tried, groups) or study.chance(tried, groups).actual >= study.target_power
  })

  // Multiplying by the sign is exact.
  prove every size: F64 {
    if size > 0.0 {
      identical(1.0 * size, size) and identical(-1.0 * size, -size)
    }
  }

  effect = found else {
    largest = direction.sign * limit
    fail :unreachable(:effect_limit(largest, study.chance(largest, groups).actual))
  }

  difference = direction.sign * effect
  if study.is_uncountable(difference, groups) { fail :too_many_events }
  study.plan_at(difference, steps, :within_total(unused: total - groups.total()))
}

// Returns the smallest margin with which `total` observations reach the target power, for the
// study's aim and the difference that's expected. The study needs no margin of its own. The plan's
// groups are the largest that the design allows within that total. It fails as `:unreachable` if no
// allowed margin will do, and as `:every_margin` if there's no smallest because they all will.
pub fn smallest_margin(study: Study, total: Int, difference: F64 = 0.0) -> Plan fails Problem {
  spec given = Given { study, difference, total, is_planning: true, seeks_margin: true }

  claim terminates
  claim (fails :invalid(_)) == not given.makes_sense()
  claim if fails :invalid(input) { given.breaks(input) }
  claim if succeeds { identical(result.difference, difference) }
  claim if succeeds { is_largest(study, result.groups, total) }
  claim if succeeds {
    result.margin is some(margin) and is_smallest_margin(study, difference, result.groups, margin)
  }

  // The rest of the plan is that of the study with this margin.
  claim if succeeds {
    planned = Study { ..study, margin: result.margin }
    is_showable(planned, difference)
      and reaches_target(planned, result)
      and states_aim(planned, result)
  }

  claim if succeeds {
    planned = Study { ..study, margin: result.margin }
    allows_for_dropouts(planned, result)
      and reports_average(planned, result)
      and has_true_curve(planned, result)
      and names_test(planned, result.test)
  }

  claim if succeeds {
    planned = Study { ..study, margin: result.margin }
    reports_shortfalls(planned, result)
      and notes_adjustments(planned, result.notes)
      and has_true_notes(planned, result, total)
  }

  claim if succeeds {
    result.notes.any(note => note is :rounded_down(_)) == (result.groups.total() < total)
      and not result.notes.any(note => note is :maybe_not_smallest)
      and not is_raised(result)
  }

  claim if fails :unreachable(obstacle) { blocks_margin(obstacle, study, total, difference) }
  claim if fails :every_margin {
    any groups: Groups {
      is_largest(study, groups, total) and is_enough_margin(study, difference, groups, 5e-324)
    }
  }

  claim if fails :too_many_events {
    any groups: Groups {
      is_largest(study, groups, total)
        and has_too_many_events(study, difference, groups.control + groups.treatment)
    }
  }

  demand(study.aim != :difference, :aim)
  study.check()
  study.check_difference(difference)
  study.check_plannable(total)
  steps = study.testable_steps(total)
  groups = study.groups_at(steps)
  if study.is_uncountable(difference, groups) { fail :too_many_events }

  // The search also stops where margins are too large to be allowed.
  found = bisection.first_float(study.first_guess(groups), F64.max_value(), margin => {
    not study.allows_margin(margin) or study.with_margin(margin).is_shown(difference, groups)
  })

  margin = found else fail :unreachable(:no_margin)
  if not study.allows_margin(margin) { fail :unreachable(:no_margin) }
  if margin == least_margin { fail :every_margin }

  study.with_margin(margin)
    .plan_at(difference, steps, :within_total(unused: total - groups.total()))
}

// Returns the chance that a study which enrolls these groups detects the difference. The groups
// needn't be in the study's ratio, but they have to be whole clusters. With a margin it's the
// chance of showing the aim, which is a false pass if the difference is on or beyond a boundary.
pub fn power(study: Study, difference: F64, groups: Groups) -> F64 fails Problem {
  spec given = Given { study, difference, groups }

  claim terminates
  claim (fails :invalid(_)) == not given.makes_sense()
  claim if fails :invalid(input) { given.breaks(input) }
  claim if given.makes_sense() {
    if is_countable(study, difference, groups) {
      succeeds and identical(result, study.chance(difference, groups).actual)
    } else {
      fails :too_many_events
    }
  }

  claim if fails :too_many_events {
    has_too_many_events(study, difference, groups.control + groups.treatment)
  }

  study.check()
  study.check_has_margin()
  study.check_difference(difference)
  study.check_groups(groups)
  if study.is_uncountable(difference, groups) { fail :too_many_events }
  study.chance(difference, groups).actual
}
