// Plans with a minimum for each group. The sizes and powers in the first tests were checked
// against a separate model of the rules.

import samplesize { Groups, Note, Plan, Problem, Study, max_count, plan, power, smallest_effect }
import ./helpers { aimed, clustered, groups, higher, proportions, rates, ratio, scores }

fn expect_raised(found: Plan, sizes: Groups, expected: F64, note: Note) {
  expect found.groups == sizes and found.power.is_near(expected, 5e-6) and found.notes.has(note)
}

test "a plan that's under the minimum is raised to it" {
  (minimum, expected) = each((12, 0.93939), (10, 0.88697))
  found = plan(scores, 15.0, minimum: minimum)
  expect_raised(found, groups(minimum, minimum), expected, :raised(minimum, groups(9, 9)))
}

test "a raised plan says so" {
  expect "{plan(scores, 15.0, minimum: 12)}" == """
    Enroll 12 control and 12 treatment, 24 in all.
    That detects a difference of 15 with 93.93% power, by Student's t test.
    - The groups were raised to leave the minimum of 12 to analyze in each. Without it, you'd enroll 9 control and 9 treatment.
    """
}

test "a plan that meets the minimum is unchanged" {
  found = plan(scores, 15.0, minimum: each(9, 1))
  expect found == plan(scores, 15.0) and found.notes.is_empty()
  expect found.groups == groups(9, 9) and found.power.is_near(0.84761, 5e-6)
}

test "the smaller group decides, and the rest of the plan is for the raised groups" {
  found = plan(Study { ..scores, ratio: ratio(3, 2), dropout: 0.1 }, 15.0, minimum: 12)
  expect_raised(found, groups(21, 14), 0.97279, :raised(12, groups(12, 8)))
  expect found.analyzed == groups(18, 12)
  expect found.notes.has(:dropouts(groups(3, 2), groups(18, 12)))
  expect found.average_power is some(average) and average.is_near(0.977, 5e-4)
  expect found.curve.last()?.groups == groups(42, 28)
}

test "raised groups are whole clusters" {
  (minimum, size, expected) = each((100, 100, 0.94198), (101, 120, 0.97839))
  found = plan(clustered(scores, 20, 0.05), 8.0, minimum: minimum)
  expect_raised(found, groups(size, size), expected, :raised(minimum, groups(80, 80)))
}

test "the minimum is for what's left after dropouts" {
  study = Study { ..aimed(scores, :equivalence, 15.0), sides: :one, dropout: 0.2 }
  found = plan(study, 0.0, minimum: 12)
  expect_raised(found, groups(15, 15), 0.94426, :raised(12, groups(12, 12)))
  expect found.analyzed == groups(12, 12) and plan(study, 0.0).analyzed == groups(9, 9)
}

test "plans for proportions and rates are raised to the minimum" {
  (study, difference, minimum, expected, was) = each(
    (proportions(0.2), 0.4, 50, 0.98197, 27),
    (rates(1.0), 1.0, 60, 0.99383, 25),
    (aimed(proportions(0.85), higher, 0.1), 0.0, 300, 0.9257, 205),
  )
  found = plan(study, difference, minimum: minimum)
  expect_raised(found, groups(minimum, minimum), expected, :raised(minimum, groups(was, was)))
}

test "raised groups may meet the limit exactly, and one less is unreachable" {
  expect plan(scores, 15.0, max_total: 24, minimum: 12) == plan(scores, 15.0, minimum: 12)
  expect plan(scores, 15.0, max_total: 23, minimum: 12) fails :unreachable(:minimum_limit(12, 23))
  expect "{Problem.unreachable(:minimum_limit(12, 23))}"
    == "the target power can't be reached: "
      + "groups that reach it and leave the minimum of 12 to analyze in each don't fit within max_total, 23"
}

test "a question that has no plan fails as it does without the minimum" {
  message = "{plan(scores, 15.0, max_total: 17, minimum: 12)}" catch problem { "{problem}" }
  expect message.ends_with("within max_total, 8 control and 8 treatment, give 79.65%")
  expect plan(scores, 0.0, minimum: 12) fails :unreachable(:no_difference)
  expect plan(scores, 15.0, max_total: 1, minimum: 12) fails :unreachable(:no_room(_))
  expect plan(aimed(scores, higher, 5.0), -5.0, minimum: 12) fails :unreachable(:beyond_boundary(_))
  expect plan(rates(1e11), 1.0, minimum: max_count) fails :too_many_events
}

test "a bad minimum is refused, whatever else is wrong" {
  minimum = each(0, -1, max_count + 1, Int.min_value(), Int.max_value())
  expect plan(scores, each(15.0, 0.0, F64.nan()), minimum: minimum) fails :invalid(:minimum)
}

test "a minimum in a dip of the zigzag is passed, until the target is reached again" {
  // Groups of 102 reach the target, and groups of 103 to 107 don't.
  minimum = each(103..=108)
  found = plan(proportions(0.4), 0.2, minimum: minimum)
  expect found.groups == groups(108, 108) and found.power >= 0.8 and found.shortfalls.is_empty()
  expect found.notes == [:raised(minimum, groups(102, 102))]
}

test "a limit in the minimum's dip is unreachable, though groups that meet the minimum fit" {
  expect plan(proportions(0.4), 0.2, max_total: 215, minimum: 103) fails :unreachable(
    :minimum_limit(103, 215)
  )
}

test "a dip that's half a billion sizes wide is passed without trying them all" {
  study = Study { ..rates(4e-11), ratio: ratio(1, 100) }
  usual = smallest_effect(study, max_count / 2)
  minimum = usual.shortfalls[0].groups.control
  size = plan(study, usual.difference, max_total: max_count, minimum).groups.control
  expect usual.shortfalls.all(point => point.groups.control < size)
  expect power(study, usual.difference, groups(size - 1, 100 * (size - 1))) < 0.8
}

test "a tiny score test's luck is lost when it's raised" {
  study = Study { ..aimed(proportions(0.5), higher, 0.1), sides: :one, target_power: 0.06 }
  expect plan(study, -0.099).groups == groups(3, 3)

  var first = 300
  while power(study, -0.099, groups(first, first)) < 0.06 { first += 1 }

  expect first > 3000 and plan(study, -0.099, minimum: 300).groups == groups(first, first)
}

test "a raised plan notes the larger sizes that fall short" {
  // Groups of 184 to 190 reach the target.
  study = Study { ..aimed(proportions(0.5), :equivalence, 0.15), sides: :one }
  found = plan(study, 0.0, minimum: 186)
  expect found.groups == groups(186, 186) and found.notes is [:raised(186, _), :zigzag(2, _, _)]
}

test "a large score test is raised to the first size, and doesn't say that a smaller may exist" {
  study = aimed(proportions(0.5), higher, 0.015)
  usual = plan(study, 0.0)
  expect usual.notes.has(:maybe_not_smallest)
  expect plan(study, 0.0, minimum: usual.groups.control) == usual

  minimum = usual.groups.control + each(1, 10, 25, 50, 1000)
  var first = minimum
  while power(study, 0.0, groups(first, first)) < 0.8 { first += 1 }

  found = plan(study, 0.0, minimum: minimum)
  expect found.groups == groups(first, first) and not found.notes.has(:maybe_not_smallest)
  expect found.notes.has(:raised(minimum, usual.groups))
}

test "raised groups have too many events only if they could fit the limit" {
  // Each observation expects a million events, so a million in all can be counted.
  study = clustered(rates(1e6), 2, 0.1)
  expect plan(study, -1e5, minimum: 500_000).groups == groups(500_000, 500_000)
  expect plan(study, -1e5, max_total: 1_000_004, minimum: 500_001) fails :too_many_events
  expect plan(study, -1e5, max_total: 1_000_003, minimum: 500_001) fails :unreachable(
    :minimum_limit(500_001, 1_000_003)
  )
}

test "the first size is found even if nearly everyone drops out" {
  study = Study { ..scores, dropout: 0.999999 }
  minimum = each(10, 512, 513, 400_000)
  found = plan(study, 15.0, max_total: max_count, minimum)
  expect found.analyzed == groups(minimum, minimum)
  expect F64(found.groups.control).is_near(F64(minimum) * 1e6, F64(minimum) * 0.02)

  // This is what the next smaller size leaves.
  smaller = smallest_effect(study, found.groups.total() - 2)
  expect smaller.analyzed == groups(minimum - 1, minimum - 1)
}

test "the largest minimums are met, or are unreachable" {
  half = max_count / 2
  expect plan(scores, 15.0, max_total: max_count, minimum: half).groups == groups(half, half)
  expect plan(
    scores,
    15.0,
    max_total: max_count,
    minimum: each(half + 1, max_count),
  ) fails :unreachable(:minimum_limit(_, _))
}

test "unclustered rates that can't be raised have too many events only if the minimum fits" {
  (study, minimum) = (rates(1e6), 1_000_000_000)
  expect plan(study, 1e5, minimum: minimum) fails Problem.unreachable(
    :minimum_limit(minimum, 100_000_000)
  )
  expect plan(study, 1e5, 1_999_999_999, minimum) fails Problem.unreachable(
    :minimum_limit(minimum, 1_999_999_999)
  )
  expect plan(study, 1e5, 2_000_000_000, minimum) fails :too_many_events
}
