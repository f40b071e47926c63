// Plans for non-inferiority and equivalence. The sizes and powers were checked against a separate
// model of the rules.

import samplesize { Aim, Groups, Plan, Problem, Study, Test, Warnings, max_count, plan, power }
import ./helpers { aimed, clustered, groups, higher, lower, proportions, rates, ratio, scores }

fn expect_plan(study: Study, difference: F64, sizes: Groups, expected: F64, named: Test) -> Plan {
  found = plan(study, difference)
  expect found.groups == sizes and found.power.is_near(expected, 5e-6) and found.test == named
  expect found.aim == study.aim and found.margin == study.margin
  found
}

test "non-inferiority of means is planned from the boundary on the bad side" {
  (aim, difference, size, expected) =
    each((higher, 0.0, 64, 0.80146), (higher, -1.0, 100, 0.80365), (lower, -1.0, 45, 0.8037))
  _ = expect_plan(aimed(scores, aim, 5.0), difference, groups(size, size), expected, :student_t)
}

test "a difference on or beyond a boundary is unreachable" {
  (aim, side) = each((higher, -1.0), (lower, 1.0), (Aim.equivalence, -1.0), (Aim.equivalence, 1.0))
  study = aimed(each(scores, proportions(0.5), rates(0.5), clustered(scores, 4, 0.1)), aim, 0.25)
  expect plan(study, side * each(0.25, 0.3)) fails Problem.unreachable(
    :beyond_boundary(side * 0.25)
  )
}

test "the power at a boundary is the chance of a false pass, which can be over the level" {
  study = aimed(scores, higher, 5.0)
  expect plan(study, each(-5.0, -6.0)) fails :unreachable(:beyond_boundary(_))
  expect power(study, -5.0, groups(64, 64)).is_near(0.025, 5e-6)
  expect power(study, -6.0, groups(64, 64)).is_near(0.00585, 5e-6)
  expect power(aimed(proportions(0.85), higher, 0.1), -0.1, groups(205, 205)).is_near(0.02523, 5e-6)
}

test "equivalence of means has to reject both boundaries with one standard deviation" {
  study = aimed(scores, :equivalence, 5.0)
  one_sided = Study { ..study, sides: :one }
  _ = expect_plan(study, 0.0, groups(86, 86), 0.80646, :student_t)
  _ = expect_plan(one_sided, 0.0, groups(70, 70), 0.80593, :student_t)
  _ = expect_plan(one_sided, 1.0, groups(82, 82), 0.80285, :student_t)
  expect power(Study { ..one_sided, margin: 20.0 }, 0.0, groups(3, 3)).is_near(0.3815, 5e-6)
}

test "proportions are planned for the score test" {
  (study, difference, sizes, expected) = each(
    (aimed(proportions(0.85), higher, 0.1), 0.0, groups(205, 205), 0.80236),
    (
      Study { ..aimed(proportions(0.2), lower, 0.1), ratio: ratio(1, 2) },
      -0.02,
      groups(114, 228),
      0.80155,
    ),
    (aimed(proportions(1.0), higher, 0.05), 0.0, groups(73, 73), 1.0),
  )
  _ = expect_plan(study, difference, sizes, expected, :proportion_score)
}

test "the score test's zigzag is noted" {
  study = Study { ..aimed(proportions(0.5), :equivalence, 0.15), sides: :one }
  found = expect_plan(study, 0.0, groups(184, 184), 0.80757, :proportion_score)
  expect found.shortfalls.map(point => point.groups.control) == [191, 192]
  expect found.notes is [:zigzag(2, _, _)]
}

test "random dropouts are averaged for a plan with a margin" {
  study = Study { ..aimed(proportions(1.0), higher, 0.05), dropout: 0.1 }
  found = expect_plan(study, 0.0, groups(82, 82), 1.0, :proportion_score)
  expect found.average_power is some(average) and average.is_near(0.69713, 5e-6)
  expect found.notes.has(:low_average)
}

test "rates are planned for the score test" {
  brief = Study { ..rates(2.0, exposure: 0.5), ratio: ratio(1, 2) }
  (study, sizes, expected) = each(
    (aimed(brief, lower, 0.5), groups(179, 358), 0.80024),
    (aimed(brief, :equivalence, 0.5), groups(254, 508), 0.80027),
    (aimed(rates(0.0), lower, 0.05), groups(77, 77), 1.0),
  )
  _ = expect_plan(study, 0.0, sizes, expected, :rate_score)
}

test "clustered counts are planned with the largest standard error" {
  (study, difference, size, expected) = each(
    (aimed(clustered(proportions(0.85), 10, 0.05), higher, 0.1), 0.0, 320, 0.80741),
    (aimed(clustered(proportions(1.0), 10, 0.05), higher, 0.05), 0.0, 230, 0.80671),
    (
      Study { ..aimed(clustered(rates(2.0), 5, 0.1), :equivalence, 0.5), dropout: 0.1 },
      0.1,
      360,
      0.80239,
    ),
  )
  found = expect_plan(study, difference, groups(size, size), expected, :cluster_t)
  expect found.notes.has(:approximated(Warnings { may_pass_falsely: true, may_overstate: true }))
  expect plan(Study { ..study, target_power: 0.6 }, difference) fails :invalid(:target_power)
}

test "a plan says what the study would show, and at which level" {
  expect "{plan(aimed(scores, higher, 5.0), -1.0)}" == """
    Enroll 100 control and 100 treatment, 200 in all.
    With a margin of 5, that would show non-inferiority (the treatment is above the control, or less than 5 below it).
    If the true difference is -1, it does so with 80.36% power, by Student's t test at the boundary, with a one-sided level of 0.025.
    """
  expect "{plan(Study { ..aimed(proportions(0.5), :equivalence, 0.15), sides: :one }, 0.0)}".starts_with(
    """
      Enroll 184 control and 184 treatment, 368 in all.
      With a margin of 0.15, that would show equivalence (the treatment is less than 0.15 from the control, either way).
      If the true difference is 0, it does so with 80.75% power, by Farrington and Manning's score test at each boundary, with a one-sided level of 0.05.
      """
  )

  text = "{plan(aimed(rates(2.0), lower, 0.50000001), 0.0)}"
  expect text.contains("is below the control, or less than 0.500001 above it")
  expect text.contains("by the score test for Poisson rates") and not text.contains("detect")
}

test "equivalence of means is planned at any size" {
  // Two z tests need 8,405,938,449.2 in each group, and t tests about one more.
  found = plan(aimed(scores, :equivalence, 5e-4), 0.0, max_total: max_count)
  expect 8_405_938_450 <= found.groups.control <= 8_405_938_452
}

test "a tiny study can show equivalence by luck, where the next sizes don't" {
  // The control keeps two observations through the first sizes, while the treatment grows.
  study = Study {
    ..aimed(scores, :equivalence, 16.0),
    ratio: ratio(1, 4),
    dropout: 0.8,
    alpha: 0.01,
  }

  lucky = power(study, 0.0, groups(10, 40))
  expect study.alpha < power(study, 0.0, groups(14, 56)) < lucky
  expect plan(Study { ..study, target_power: lucky }, 0.0, max_total: 70).groups == groups(10, 40)
}

test "a hopeless margin is reported without trying every size" {
  base = each(
    scores,
    proportions(0.5),
    proportions(1e-8),
    proportions(1.0 - 1e-8),
    rates(2.0),
    rates(1e-8),
  )
  study = aimed(base, each(higher, lower, Aim.equivalence), 5e-9)
  expect plan(study, 0.0) fails :unreachable(:size_limit(_))
}

fn each_of(study: Study, size: Int) -> F64 { power(study, 0.0, groups(size, size)) }

test "a score test of up to 10,000 is the smallest, and only a larger one says that it may not be" {
  // These are the two sizes on either side of the limit, and the power is smooth for rates.
  (size, is_noted) = each((5000, false), (5001, true))
  base = aimed(rates(2.0), lower, 0.08)
  found = plan(Study { ..base, target_power: each_of(base, size) }, 0.0)
  expect found.groups == groups(size, size) and found.notes.has(:maybe_not_smallest) == is_noted
  expect "{found}".contains("a slightly smaller study may exist") == is_noted
}

test "a large t test never says that a smaller study may exist" {
  study = each(scores, clustered(proportions(0.5), 2, 0.1))
  found = plan(aimed(study, :equivalence, 0.01), 0.0)
  expect found.groups.total() > 10_000 and not found.notes.has(:maybe_not_smallest)
}

test "a score test of over 10,000 reaches the target where the next smaller size doesn't" {
  study = aimed(
    each(proportions(0.5), proportions(0.99), rates(0.03)),
    each(higher, Aim.equivalence),
    0.004,
  )
  found = plan(study, 0.0)
  expect found.power >= 0.8 > each_of(study, found.groups.control - 1)
  expect found.notes.has(:maybe_not_smallest)
}

test "a limit inside a large score test's dip doesn't hide the sizes before it" {
  study = aimed(proportions(0.5), higher, 0.015)
  var first = 17_000
  while each_of(study, first) < 0.8 { first += 1 }

  var dip = first
  while each_of(study, dip) >= 0.8 { dip += 1 }

  expect 17_000 < first and dip < first + 100
  expect plan(study, 0.0, max_total: 2 * dip).groups == groups(first, first)
  expect plan(study, 0.0, max_total: 2 * first - 1) fails :unreachable(:size_limit(_))
}
