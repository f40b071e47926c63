// Plans to detect a difference in proportions or rates that have only a few clusters.

import samplesize { Direction, Plan, Study, Warnings, plan, power, smallest_effect }
import ./cluster_simulator { noise_by_clusters, power_by_clusters }
import ./helpers { clustered, groups, lowest_terms, proportions, rates, ratio }

const no_events = Study { ..clustered(rates(0.0), 10, 0.0), target_power: 0.95 }

test "groups that really fall short aren't planned, and their power is under the target" {
  (study, difference, short, enough) = each(
    (no_events, 3.1, groups(20, 20), groups(30, 30)),
    (
      Study { ..clustered(rates(5.0), 10, 0.0), target_power: 0.99 },
      -4.9,
      groups(20, 20),
      groups(30, 30),
    ),
    (
      Study {
        ..clustered(rates(3.0), 50, 0.05),
        ratio: ratio(3, 2),
        alpha: 0.01,
        target_power: 0.9,
      },
      -2.9,
      groups(150, 100),
      groups(300, 200),
    ),
    (
      Study { ..clustered(rates(0.1), 10, 0.0), ratio: ratio(1, 2), alpha: 0.001 },
      5.9,
      groups(20, 40),
      groups(30, 60),
    ),
  )
  expect plan(study, difference).groups == enough
  expect power(study, difference, short) < study.target_power
}

// README.md gives this example. Summing over every outcome gives 93.00%.
test "the power of few clusters errs low" {
  expect power(no_events, 3.1, groups(20, 20)).is_near(0.9234, 5e-5)
}

test "the smallest effect for few clusters is one that really reaches the target" {
  expect 3.62 <= smallest_effect(no_events, 40).difference <= 4.0
}

test "ordinary trials keep their sizes, and have no warning" {
  (study, difference, size) = each(
    (clustered(rates(1.0), 20, 0.05), 0.3, 440),
    (Study { ..clustered(rates(2.0), 10, 0.1), target_power: 0.9 }, -0.5, 330),
    (clustered(proportions(0.3), 20, 0.05), 0.1, 720),
  )
  found = plan(study, difference)
  expect found.groups == groups(size, size) and found.notes.has(:approximated(Warnings {}))
}

test "at the usual level, the power is capped with 7 clusters in a group and not with 8" {
  // Without the cap, groups of 70 would have 0.75449.
  (size, expected) = each((70, 0.74386), (80, 0.81786))
  expect power(clustered(rates(1.0), 10, 0.05), 0.7, groups(size, size)).is_near(expected, 5e-6)
}

test "the cluster simulator agrees with true powers that were worked out apart from it" {
  (study, difference, sizes, expected) = each(
    (no_events, 3.1, groups(20, 20), 0.93),
    (Study { ..clustered(rates(3.0), 50, 0.05), alpha: 0.01 }, -2.9, groups(150, 100), 0.868),
    (Study { ..clustered(proportions(0.02), 5, 0.0), alpha: 0.2 }, 0.28, groups(15, 15), 0.782),
  )
  tried = Plan { ..plan(study, difference), groups: sizes }
  expect power_by_clusters(study, tried).is_near(expected, noise_by_clusters(expected))
}

table Level | alpha: F64 {
  loosest   | 0.2
  loose     | 0.1
  usual     | 0.05
  strict    | 0.01
  strictest | 0.001
}

table Control | proportion: F64 | rate: F64 {
  zero        | 0.0             | 0.0
  rare        | 0.02            | 0.1
  low         | 0.2             | 1.0
  high        | 0.8             | 5.0
  highest     | 1.0             | 30.0
}

table Correlation | value: F64 {
  zero            | 0.0
  usual           | 0.05
  high            | 0.3
  extreme         | 0.9
}

data SmallTrial {
  is_rate: Bool,
  control: Control,
  direction: Direction,
  control_clusters: Int where 2 <= it <= 12,
  treatment_clusters: Int where 2 <= it <= 12,
  cluster_size: Int where 2 <= it <= 20,
  correlation: Correlation,
  level: Level,
  target_percent: Int where 70 <= it <= 99,
}

fn SmallTrial.study(self) -> Study {
  base = if @is_rate { rates(@control.rate) } else { proportions(@control.proportion) }
  Study {
    ..clustered(base, @cluster_size, @correlation.value),
    ratio: ratio(@control_clusters, @treatment_clusters),
    alpha: @level.alpha,
    target_power: F64(@target_percent) / 100.0,
  }
}

// The smallest effect leaves a plan no power to spare, so it's the hardest case for its groups.
// README.md allows a miss of under a point.
test "a plan with few clusters reaches its target, by the t test on those clusters" (
  trial: SmallTrial,
) {
  study = trial.study()
  total = (trial.control_clusters + trial.treatment_clusters) * trial.cluster_size
  found = smallest_effect(study, total, trial.direction) catch :unreachable(_) { return }
  expect power_by_clusters(study, found)
    > study.target_power - 0.01 - noise_by_clusters(study.target_power)

  // `plan` gives those groups too, except for 0 against 1, which even the smallest ones detect.
  is_certain = not trial.is_rate and found.difference.abs() == 1.0
  expect is_certain or plan(study, found.difference).groups == found.groups
}

// README.md gives this example of the limit that's left. Summing over every outcome gives 69.62%.
test "whole counts can still cost a tiny plan part of a point" {
  study = Study {
    ..clustered(proportions(0.0), 2, 0.0),
    ratio: ratio(3, 4),
    alpha: 0.2,
    target_power: 0.7,
  }

  found = plan(study, 0.476)
  expect found.groups == groups(6, 8) and found.power.is_near(0.701, 1e-4)
  expect power_by_clusters(study, found).is_near(0.6962, noise_by_clusters(0.6962))
}

table Dropout | share: F64 {
  zero        | 0.0
  usual       | 0.2
  heavy       | 0.7
  extreme     | 0.97
}

// Both searches rely on this, for powers that can be a target.
test "the power of few clusters never falls from 70% as the groups or the effect grow" (
  trial: SmallTrial,
  dropout: Dropout,
) {
  study = Study { ..trial.study(), dropout: dropout.share }
  shares = lowest_terms(study.ratio)
  (m, n) = (shares.control * trial.cluster_size, shares.treatment * trial.cluster_size)
  rounds = trial.control_clusters / shares.control
  steps = (F64(rounds) / (1.0 - dropout.share)).ceil().to_int_clamped()
  found = smallest_effect(study, steps * (m + n), trial.direction) catch :unreachable(_) { return }
  expect_no_fall(
    List.filled_by(
      steps + 12,
      i => power(study, found.difference, groups((i + 1) * m, (i + 1) * n)),
    )
  )

  largest = match (trial.direction, trial.is_rate) {
    (:decrease, true) => -trial.control.rate
    (:decrease, false) => -trial.control.proportion
    (:increase, true) => 3.0 * found.difference
    (:increase, false) => 1.0 - trial.control.proportion
  }

  expect_no_fall(List.filled_by(33, i => power(study, largest * F64(i) / 32.0, found.groups)))
}

// A power is only right to 10 decimal places.
fn expect_no_fall(powers: [F64]) {
  for i in 1..powers.size {
    expect powers[i - 1] < 0.7 or powers[i] > powers[i - 1] - 1e-10
  }
}
