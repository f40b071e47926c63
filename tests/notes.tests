// The order of a plan's notes, in plans that have several.

import samplesize { Study, Warnings, plan, smallest_margin }
import ./helpers { aimed, clustered, groups, lower, proportions, ratio }

const rare_events = Study {
  ..aimed(proportions(0.0002), lower, 0.0006),
  ratio: ratio(1, 2),
  sides: :one,
  target_power: 0.9,
}

test "that a smaller study may exist is noted after the design, and before the zigzag" {
  found = plan(rare_events, -0.0001)
  expect found.groups == groups(3734, 7468)
  expect found.notes is [:unequal_groups(_), :maybe_not_smallest, :zigzag(_, _, _)]
  expect found.shortfalls.first()?.groups.control == 3847
  expect found.shortfalls.last()?.groups.control == 5034
}

test "a large score test that's raised past its dip notes only the raise and its design" {
  found = plan(rare_events, -0.0001, minimum: 4000)
  expect found.groups == groups(5035, 10_070) and found.power.is_near(0.96232, 5e-6)
  expect found.notes == [:raised(4000, groups(3734, 7468)), :unequal_groups(ratio(1, 2))]
}

test "a raise is noted first, then the dropouts and their average, and the zigzag last" {
  study = Study { ..aimed(proportions(0.5), :equivalence, 0.15), sides: :one, dropout: 0.1 }
  found = plan(study, 0.0, minimum: 186)
  expect found.groups == groups(207, 207) and found.power.is_near(0.80516, 5e-6)
  expect found.average_power is some(average) and average.is_near(0.79586, 5e-6)
  expect found.shortfalls.map(point => point.groups.control) == [213, 214]
  expect found.notes is [:raised(_, _), :dropouts(_, _), :low_average, :zigzag(_, _, _)]
  expect found.notes[0] == :raised(186, groups(205, 205))
}

test "a total that's rounded down is noted first, then the design, and then the dropouts" {
  study = Study {
    ..clustered(proportions(0.2), 10, 0.05),
    aim: lower,
    ratio: ratio(2, 1),
    dropout: 0.1,
  }

  found = smallest_margin(study, 1000)
  expect found.groups == groups(660, 330) and "{found}".contains("With a margin of 0.101272,")
  expect found.notes is [
    :rounded_down(10),
    :unequal_groups(_),
    :clustered(_, _, _),
    :approximated(Warnings { may_pass_falsely: true, may_overstate: true, may_be_too_large: true }),
    :dropouts(_, _),
    :unchecked_average,
  ]
}
