// Plans to detect a difference in proportions or rates that have only a few clusters.

import samplesize { Study, Warnings, plan, power, smallest_effect }
import ./helpers { clustered, groups, proportions, rates, ratio }

const no_events = Study { ..clustered(rates(0.0), 10, 0.0), target_power: 0.95 }

test "groups that really fall short aren't planned, and their power is under the target" {
  (study, difference, short, enough) = each(
    (no_events, 3.1, groups(20, 20), groups(30, 30)),
    (
      Study { ..clustered(rates(5.0), 10, 0.0), target_power: 0.99 },
      -4.9,
      groups(20, 20),
      groups(30, 30),
    ),
    (
      Study {
        ..clustered(rates(3.0), 50, 0.05),
        ratio: ratio(3, 2),
        alpha: 0.01,
        target_power: 0.9,
      },
      -2.9,
      groups(150, 100),
      groups(300, 200),
    ),
    (
      Study { ..clustered(rates(0.1), 10, 0.0), ratio: ratio(1, 2), alpha: 0.001 },
      5.9,
      groups(20, 40),
      groups(30, 60),
    ),
  )
  expect plan(study, difference).groups == enough
  expect power(study, difference, short) < study.target_power
}

test "their smallest effect is one that really reaches the target" {
  expect 3.62 <= smallest_effect(no_events, 40).difference <= 4.0
}

test "ordinary trials keep their sizes, and have no warning" {
  (study, difference, size) = each(
    (clustered(rates(1.0), 20, 0.05), 0.3, 440),
    (Study { ..clustered(rates(2.0), 10, 0.1), target_power: 0.9 }, -0.5, 330),
    (clustered(proportions(0.3), 20, 0.05), 0.1, 720),
  )
  found = plan(study, difference)
  expect found.groups == groups(size, size) and found.notes.has(:approximated(Warnings {}))
}
