// What every plan promises, in terms of what the caller gave. Only claims use these.

part of samplesize

// The plan's power is the power of its own groups, and it meets the target.
spec fn reaches_target(study: Study, found: Plan) -> Bool {
  found.power >= study.target_power
    and identical(found.power, study.chance(found.difference, found.groups).actual)
}

// What the study aims to show is true at this difference.
spec fn is_showable(study: Study, difference: F64) -> Bool {
  match study.aim {
    :difference => difference != 0.0
    :non_inferiority(:higher) => study.margin is some(margin) and difference > -margin
    :non_inferiority(:lower) => study.margin is some(margin) and difference < margin
    :equivalence => study.margin is some(margin) and -margin < difference < margin
  }
}

spec fn states_aim(study: Study, found: Plan) -> Bool {
  found.aim == study.aim
    and identical(found.margin, study.margin)
    and identical(found.one_sided_level, one_sided_level(study))
}

spec fn fits_design(study: Study, groups: Groups, total: Int) -> Bool {
  follows_design(study, groups) and groups.control + groups.treatment <= total
}

spec fn has_design(study: Study) -> Bool {
  study.ratio.control >= 1 and study.ratio.treatment >= 1 and (study.clusters?.size else 1) >= 1
}

spec fn follows_design(study: Study, groups: Groups) -> Bool {
  groups.control >= 1
    and groups.treatment >= 1
    and groups.control * study.ratio.treatment == groups.treatment * study.ratio.control
    and are_whole_clusters(study, groups)
}

// The shortfalls are just the larger points of the curve that miss the target, and they're noted.
spec fn reports_shortfalls(study: Study, found: Plan) -> Bool {
  identical(
    found.shortfalls,
    found.curve.filter(
      point => point.groups.control > found.groups.control and point.power < study.target_power
    ),
  ) and found.notes.any(note => note is :zigzag(_, _, _)) == (found.shortfalls.size > 0)
}

// Clusters matter if they hold observations together, or if they add to the variance of a single
// one. That's only so for a count, since a mean's variance is given and a proportion's is fixed.
spec fn do_clusters_matter(study: Study) -> Bool {
  clusters = study.clusters else return false
  clusters.size > 1 or (study.outcome is :rates(_, _) and clusters.correlation > 0.0)
}

spec fn notes_adjustments(study: Study, notes: [Note]) -> Bool {
  opaque

  notes.any(note => note is :unequal_groups(_)) == (study.ratio.control != study.ratio.treatment)
    and notes.any(note => note is :clustered(_, _, _)) == do_clusters_matter(study)
    and notes.any(note => note is :approximated(_)) == is_approximate(study)
    and notes.any(note => note is :dropouts(_, _)) == (study.dropout > 0.0)
}

// Only a study of rates can have too many events to count.
spec fn is_countable(study: Study, difference: F64, groups: Groups) -> Bool {
  study.outcome is not :rates(_, _)
    or groups.control + groups.treatment <= study.countable_total(difference)
}

// The analyzed groups are those that the power is for, and each has lost its expected dropouts.
spec fn allows_for_dropouts(study: Study, found: Plan) -> Bool {
  opaque

  found.analyzed == study.analyzed(found.groups)
    and is_left_of(found.analyzed.control, found.groups.control, study.dropout)
    and is_left_of(found.analyzed.treatment, found.groups.treatment, study.dropout)
}

// What's left is never more than expected, and at most one fewer, apart from a float's rounding.
spec fn is_left_of(left: Int, enrolled: Int, dropout: F64) -> Bool {
  expected = F64(enrolled) * (1.0 - dropout)
  rounding = F64(enrolled) * 2e-14
  0 <= left <= enrolled and expected - 1.0 - rounding <= F64(left) <= expected + rounding
}

// The plan has the average of its own groups just when one is due, and the notes that go with it.
spec fn reports_average(study: Study, found: Plan) -> Bool {
  opaque

  identical(found.average_power, study.average_power(found.difference, found.groups))
    and (found.average_power is not none) == is_average_due(study, found.difference, found.groups)
    and notes_average(study, found.average_power, found.notes)
}

spec fn is_average_due(study: Study, difference: F64, groups: Groups) -> Bool {
  total = groups.control + groups.treatment
  if not (study.dropout > 0.0) or do_clusters_matter(study) or total > 1000 { return false }

  :rates(control, exposure) = study.outcome else return true
  events = F64(total) * max((control + 0.0) * exposure, (control + difference) * exposure)
  events <= 10_000.0 * (1.0 + 1e-14)
}

// With dropouts, a plan has a warning unless its average is known to reach the target.
spec fn notes_average(study: Study, average: F64?, notes: [Note]) -> Bool {
  opaque

  is_low = average is some(power) and not (power >= study.target_power)
  notes.any(note => note is :low_average) == (study.dropout > 0.0 and is_low)
    and notes.any(note => note is :unchecked_average) == (study.dropout > 0.0 and average is none)
}

// A point is a study of this design, with the power of its own groups.
spec fn is_true_point(study: Study, difference: F64, point: Point) -> Bool {
  follows_design(study, point.groups)
    and identical(point.power, study.chance(difference, point.groups).actual)
}

spec fn is_in_order(points: [Point]) -> Bool {
  every i in 0..points.size {
    every j in 0..i { points[j].groups.control < points[i].groups.control }
  }
}

spec fn has_true_curve(study: Study, found: Plan) -> Bool {
  opaque

  is_in_order(found.curve)
    and (every point in found.curve { is_true_point(study, found.difference, point) })
    and (any point in found.curve { point.groups == found.groups })
}

// The numbers in the notes are the plan's own. `total` is what it had to share out.
spec fn has_true_notes(study: Study, found: Plan, total: Int) -> Bool {
  unused = total - found.groups.control - found.groups.treatment
  every note in found.notes {
    is_true_note(note, study, found.groups, unused, found.shortfalls)
  }
}

spec fn is_true_note(
  note: Note,
  study: Study,
  groups: Groups,
  unused: Int,
  shortfalls: [Point],
) -> Bool {
  opaque

  match note {
    :rounded_down(count) => count == unused
    :unequal_groups(ratio) => ratio.control >= 1
      and ratio.control * study.ratio.treatment == ratio.treatment * study.ratio.control
    :clustered(size, counts, design_effect) => study.clusters?.size == size
      and counts.control * size == groups.control
      and counts.treatment * size == groups.treatment
      and identical(design_effect, study.design_effect())
    :approximated(warnings) => warnings.may_pass_falsely == (study.aim is not :difference)
      and warnings.may_overstate == (study.aim is not :difference)
      and warnings.may_be_too_large == (study.ratio.control != study.ratio.treatment)
    :low_average | :unchecked_average | :maybe_not_smallest | :raised(_, _) => true
    :dropouts(lost, analyzed) => analyzed == study.analyzed(groups)
      and lost.control + analyzed.control == groups.control
      and lost.treatment + analyzed.treatment == groups.treatment
    :zigzag(count, largest, lowest_power) => count == shortfalls.size
      and (any point in shortfalls { point.groups == largest })
      and (every point in shortfalls { point.groups.control <= largest.control })
      and (any point in shortfalls { identical(point.power, lowest_power) })
      and (every point in shortfalls { lowest_power <= point.power })
  }
}

spec fn is_multiple(groups: Groups, step: Groups) -> Bool {
  if step.control < 1 { return false }

  steps = groups.control / step.control
  steps >= 1
    and groups.control == step.control * steps
    and groups.treatment == step.treatment * steps
}

// No study of this design reaches the target with at most `total` observations.
spec fn none_reaches(study: Study, difference: F64, total: Int) -> Bool {
  every groups: Groups {
    if fits_design(study, groups, total) {
      not (study.chance(difference, groups).actual >= study.target_power)
    }
  }
}

// No smaller groups reach the target. For a large score test, that's only promised of the next
// smaller ones, of those up to 10,000 in all, and of those that these groups are over 2% above.
spec fn is_small_enough(study: Study, difference: F64, groups: Groups) -> Bool {
  if not is_large_score(study, groups) {
    return none_reaches(study, difference, groups.control + groups.treatment - 1)
  }

  step = study.step()
  smaller = Groups {
    control: groups.control - step.control,
    treatment: groups.treatment - step.treatment,
  }

  none_reaches(study, difference, 10_000)
    and none_reaches(study, difference, ((groups.control + groups.treatment) * 100 - 1) / 102)
    and (smaller.control == 0
      or not (study.chance(difference, smaller).actual >= study.target_power))
}

spec fn leaves_enough(study: Study, groups: Groups, minimum: Int) -> Bool {
  can_spare_dropouts(groups.control, study.dropout, minimum)
    and can_spare_dropouts(groups.treatment, study.dropout, minimum)
}

// What's enrolled above the minimum covers the expected dropouts, apart from a float's rounding.
spec fn can_spare_dropouts(enrolled: Int, dropout: F64, minimum: Int) -> Bool {
  opaque

  is_size(enrolled)
    and 1 <= minimum <= enrolled
    and (F64(enrolled) * dropout * (1.0 - 1e-14)).ceil() <= F64(enrolled - minimum)
}

// These groups would have been a plan, but for the minimum.
spec fn is_short_plan(
  study: Study,
  difference: F64,
  minimum: Int,
  groups: Groups,
  total: Int,
) -> Bool {
  fits_design(study, groups, total)
    and study.chance(difference, groups).actual >= study.target_power
    and not leaves_enough(study, groups, minimum)
}

// Above this, a float's rounding in a group of 10^12 could outweigh one more observation. So more
// enrolled isn't known to leave as many.
const max_steady_dropout = 0.999

spec fn suits(study: Study, difference: F64, minimum: Int, groups: Groups) -> Bool {
  leaves_enough(study, groups, minimum)
    and study.chance(difference, groups).actual >= study.target_power
}

// No study of this design both meets the minimum and reaches the target within `total`.
spec fn none_suits(study: Study, difference: F64, minimum: Int, total: Int) -> Bool {
  every groups: Groups {
    if fits_design(study, groups, total) { not suits(study, difference, minimum, groups) }
  }
}

spec fn is_raised(found: Plan) -> Bool { found.notes.any(note => note is :raised(_, _)) }

// The groups that the plan says it would have had without a minimum.
spec fn unraised(found: Plan) -> Groups {
  if found.notes.first() is some(:raised(_, without)) { without } else { found.groups }
}

// The notes say how the plan got its size, and don't say that it got it in any other way. A raise
// is the first note.
spec fn notes_sizing(sizing: Sizing, notes: [Note]) -> Bool {
  notes.any(note => note is :rounded_down(_)) == (left_over(sizing) > 0)
    and notes.any(note => note is :maybe_not_smallest) == (sizing is :nearly_smallest)
    and match sizing {
      :raised(minimum, without) => notes.first() is some(:raised(_, _)) and every note in notes {
        if note is :raised(noted, usual) { noted == minimum and usual == without }
      }
      else => not notes.any(note => note is :raised(_, _))
    }
}

spec fn left_over(sizing: Sizing) -> Int {
  if sizing is :within_total(unused) { unused } else { 0 }
}

spec fn is_large_score(study: Study, groups: Groups) -> Bool {
  study.aim is not :difference
    and study.outcome is not :means(_)
    and not do_clusters_matter(study)
    and groups.control + groups.treatment > 10_000
}

spec fn are_shortcuts_sound(study: Study, difference: F64, total: Int) -> Bool {
  is_ceiling_sound(study, difference, total) and are_bounds_sound(study, difference, total)
}

// The search skips the sizes up to one whose ceiling is under the target. That none of those
// reaches it is a fact of statistics, which is tested and not proved.
spec fn is_ceiling_sound(study: Study, difference: F64, total: Int) -> Bool {
  every groups: Groups {
    if fits_design(study, groups, total)
        and study.chance(difference, groups).ceiling < study.target_power {
      none_reaches(study, difference, groups.control + groups.treatment)
    }
  }
}

// It also skips each run of sizes whose bound is under the target, which is likewise only tested.
spec fn are_bounds_sound(study: Study, difference: F64, total: Int) -> Bool {
  every fewest: Groups {
    every most: Groups {
      if fits_design(study, most, total)
          and follows_design(study, fewest)
          and fewest.control <= most.control
          and study.chance_bound(difference, fewest, most) < study.target_power {
        none_between_reaches(study, difference, fewest, most)
      }
    }
  }
}

spec fn none_between_reaches(study: Study, difference: F64, fewest: Groups, most: Groups) -> Bool {
  every groups: Groups {
    if follows_design(study, groups) and fewest.control <= groups.control <= most.control {
      not (study.chance(difference, groups).actual >= study.target_power)
    }
  }
}

// How many observations each step adds.
spec fn stride(study: Study) -> Int { study.step().control + study.step().treatment }

// The design allows no larger groups within the total.
spec fn is_largest(study: Study, groups: Groups, total: Int) -> Bool {
  fits_design(study, groups, total) and every other: Groups {
    if fits_design(study, other, total) { other.control <= groups.control }
  }
}

spec fn points_toward(direction: Direction, difference: F64) -> Bool {
  match direction {
    :increase => difference > 0.0
    :decrease => difference < 0.0
  }
}

// The next float toward 0 is no difference at all, or falls short.
spec fn misses_next_smaller(study: Study, difference: F64, groups: Groups) -> Bool {
  smaller = bisection.just_below(difference.abs())
  tried = if difference > 0.0 { smaller } else { -smaller }
  smaller == 0.0 or not (study.chance(tried, groups).actual >= study.target_power)
}

// The margin is allowed, clears the difference, and gives these groups the target power.
spec fn is_enough_margin(study: Study, difference: F64, groups: Groups, margin: F64) -> Bool {
  tried = Study { ..study, margin }
  is_allowed_margin(study, margin)
    and is_showable(tried, difference)
    and tried.chance(difference, groups).actual >= study.target_power
}

spec fn is_smallest_margin(study: Study, difference: F64, groups: Groups, margin: F64) -> Bool {
  is_enough_margin(study, difference, groups, margin)
    and not is_enough_margin(study, difference, groups, bisection.just_below(margin))
}

spec fn names_test(study: Study, named: Test) -> Bool {
  has_clusters = do_clusters_matter(study)
  has_margin = study.aim is not :difference
  match named {
    :student_t => not has_clusters and study.outcome is :means(_)
    :fisher_exact => not has_clusters and not has_margin and study.outcome is :proportions(_)
    :conditional_poisson => not has_clusters and not has_margin and study.outcome is :rates(_, _)
    :proportion_score => not has_clusters and has_margin and study.outcome is :proportions(_)
    :rate_score => not has_clusters and has_margin and study.outcome is :rates(_, _)
    :cluster_t => has_clusters
  }
}
