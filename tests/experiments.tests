// Runs planned studies on made-up data, to see that they detect the difference as often as the plan
// says.

import samplesize { Aim, Plan, Study, Warnings, plan, power }
import ./helpers { Goal, aimed, clustered, groups, higher, lower, means, proportions, rates, ratio }
import ./observation_simulator { Weighting, noise_by_observations, power_by_observations }

// These have large clusters or none, so their weights are nearly equal either way.
test "a planned study detects its difference as often as promised" {
  (study, difference) = each(
    (Study { ..means, ratio: ratio(2, 3), dropout: 0.2 }, 0.5),
    (Study { ..clustered(means, 20, 0.05), dropout: 0.25 }, 0.4),
    (clustered(rates(0.8, exposure: 2.0), 10, 0.1), -0.3),
  )
  found = plan(study, difference)
  expect power_by_observations(study, found, each(Weighting.all))
    .is_near(found.power, noise_by_observations)
}

test "small clusters that dropouts leave uneven have the promised power, by the weighted test" {
  (study, difference) = each(
    (Study { ..clustered(means, 2, 0.05), dropout: 0.6 }, 0.5),
    (Study { ..clustered(means, 4, 0.05), dropout: 0.3 }, 0.4),
    (Study { ..clustered(means, 9, 0.0), dropout: 0.5 }, 0.5),
    (Study { ..clustered(proportions(0.3), 3, 0.1), dropout: 0.3 }, 0.2),
    (Study { ..clustered(rates(2.0), 6, 0.05), dropout: 0.4 }, -0.5),
  )
  found = plan(study, difference)
  expect power_by_observations(study, found, :precision).is_near(found.power, noise_by_observations)
}

test "the power of clustered proportions errs a little low, if the larger group varies more" {
  study = Study { ..clustered(proportions(0.2), 30, 0.02), ratio: ratio(1, 2), dropout: 0.1 }
  found = plan(study, 0.1)
  expect found.power
    < power_by_observations(study, found, each(Weighting.all))
    < found.power + 0.025
}

test "a large difference in clustered proportions is detected as often as was asked" {
  study = Study { ..clustered(proportions(0.2), 2, 0.2), target_power: 0.9 }
  expect power_by_observations(study, plan(study, 0.6), :precision) > 0.9 - noise_by_observations
}

type LowPercent = Int where 6 <= it <= 69

// Any plan has to reach its target. Only the low target may be refused instead.
fn expect_targets_kept(study: Study, low: LowPercent, difference: F64) {
  for target_power in [study.target_power, F64(low) / 100.0] {
    found = plan(Study { ..study, target_power }, difference) catch problem {
      expect problem == :invalid(:target_power) and target_power < study.target_power
      continue
    }

    expect power_by_observations(study, found, :precision) > target_power - noise_by_observations
  }
}

type Tenths = Int where 0 <= it <= 10

data ProportionTrial {
  control: Tenths,
  treatment: Tenths,
  treatment_share: Int where 1 <= it <= 3,
  cluster_size: Int where 2 <= it <= 8,
  correlation_tenths: Int where 0 <= it <= 5,
  target_percent: Int where 70 <= it <= 99,
}

fn ProportionTrial.study(self) -> Study {
  Study {
    ..clustered(proportions(F64(@control) / 10.0), @cluster_size, F64(@correlation_tenths) / 10.0),
    ratio: ratio(1, @treatment_share),
    target_power: F64(@target_percent) / 100.0,
  }
}

fn ProportionTrial.difference(self) -> F64 { F64(@treatment) / 10.0 - F64(@control) / 10.0 }

test "a plan for clustered proportions reaches its target, however large the difference" (
  trial: ProportionTrial,
  low: LowPercent,
) {
  // Small differences take too long to simulate here, so the tests above have those.
  if (trial.treatment - trial.control).abs() < 3 { return }

  expect_targets_kept(trial.study(), low, trial.difference())
}

// These rates are high enough that no cluster's own rate is drawn below 0.
data RateTrial {
  control: Int where 0 <= it <= 4,
  treatment: Int where 0 <= it <= 4,
  treatment_share: Int where 1 <= it <= 3,
  cluster_size: Int where 1 <= it <= 4,
  correlation_tenths: Int where 1 <= it <= 5,
  target_percent: Int where 70 <= it <= 99,
}

fn RateTrial.study(self) -> Study {
  Study {
    ..clustered(rates(F64(@control)), @cluster_size, F64(@correlation_tenths) / 10.0),
    ratio: ratio(1, @treatment_share),
    target_power: F64(@target_percent) / 100.0,
  }
}

fn RateTrial.difference(self) -> F64 { F64(@treatment - @control) }

test "a plan for correlated rates reaches its target, in clusters of any size" (
  trial: RateTrial,
  low: LowPercent,
) {
  if trial.treatment == trial.control { return }

  expect_targets_kept(trial.study(), low, trial.difference())
}

test "a study with a margin shows its aim as often as promised" {
  (base, margin, difference) = each(
    (Study { ..means, ratio: ratio(2, 3), dropout: 0.2 }, 0.7, 0.1),
    (means, 2.0, -0.2),
    (Study { ..clustered(means, 4, 0.05), dropout: 0.3 }, 0.7, -0.1),
    (clustered(rates(2.0), 5, 0.1), 1.0, 0.1),
  )
  study = aimed(base, each(higher, lower, Aim.equivalence), margin)
  found = plan(study, difference)
  expect found.power - noise_by_observations
    < power_by_observations(study, found, :precision)
    < found.power + 0.05
}

// Simulates the plan, unless its margin is refused or it's too large to simulate here. The formula
// can overstate these studies' power by a few points, and others' by more, as later tests show.
fn expect_aim_kept(study: Study, difference: F64) {
  found = plan(study, difference, max_total: 400) catch :invalid(:margin) | :unreachable(_) {
    return
  }

  shortfall = if found.groups.control == found.groups.treatment { 0.011 } else { 0.05 }
  expect power_by_observations(study, found, :precision)
    > study.target_power - shortfall - noise_by_observations
}

test "a plan for clustered proportions with a margin reaches its target, or nearly" (
  trial: ProportionTrial,
  goal: Goal,
  margin: Tenths,
) {
  expect_aim_kept(aimed(trial.study(), goal.aim, F64(margin) / 20.0), trial.difference())
}

test "a plan for correlated rates with a margin reaches its target, or nearly" (
  trial: RateTrial,
  goal: Goal,
  margin: Tenths,
) {
  expect_aim_kept(aimed(trial.study(), goal.aim, F64(margin) / 4.0), trial.difference())
}

test "a high correlation makes the power of uneven clusters err low" {
  study = Study { ..clustered(means, 4, 0.5), dropout: 0.6 }
  found = plan(study, 0.5)
  expect found.power < power_by_observations(study, found, :precision) < found.power + 0.05
}

// README.md gives this example, as the reason that a plan names its test as weighted.
test "an unweighted test on small, uneven clusters has less power than the plan" {
  study = Study { ..clustered(means, 4, 0.05), dropout: 0.3 }
  found = plan(study, 0.4)
  expect "{found}".contains("with 80.29% power, by a weighted t test on the clusters.")
  expect power_by_observations(study, found, :equal).is_near(0.76, noise_by_observations)
}

// README.md gives this one too, as the reason for the note on approximations.
test "with few events, a low power for clustered proportions is much too high" {
  study = Study { ..clustered(proportions(0.0), 2, 0.1), ratio: ratio(1, 3), target_power: 0.7 }
  found = plan(study, 0.1)
  expect found.notes.has(:approximated(Warnings { may_be_too_large: true }))
  expect found.curve.any(point => point.power < 0.3)

  // `power` gives these groups 30%.
  smaller = Plan { ..found, groups: groups(22, 66) }
  expect power_by_observations(study, smaller, :precision).is_near(0.05, noise_by_observations)
}

// README.md gives this example, as the reason for the warning in its note. The t test's estimate of
// its error rises with the larger group's events, and the formula doesn't allow for that. Summing
// over every outcome gives 65.09%.
test "with a margin, a small plan for unequal groups of clustered proportions can miss its target" {
  base = aimed(clustered(proportions(0.1), 2, 0.0), lower, 0.4)
  study = Study { ..base, ratio: ratio(1, 3), target_power: 0.7 }
  found = plan(study, 0.0)
  expect found.groups == groups(6, 18)
  expect found.notes.any(note => note is :approximated(Warnings { may_overstate: true, .. }))
  expect power_by_observations(study, found, :precision).is_near(0.6509, noise_by_observations)
}

// README.md gives this example, as the reason for the warning of false passes.
test "with a margin, clustered proportions can pass falsely at three times the level" {
  study = Study { ..aimed(clustered(proportions(0.02), 10, 0.0), lower, 0.05), ratio: ratio(3, 1) }
  found = plan(study, 0.0)
  expect power(study, 0.05, found.groups).is_near(0.025, 1e-9)

  // That's three standard errors, at so low a chance.
  expect power_by_observations(study, Plan { ..found, difference: 0.05 }, :precision)
    .is_near(0.075, 0.013)
}

// README.md gives this one too, as the reason that equal groups are warned.
test "with a wide margin and a high correlation, equal groups can miss their target by 10 points" {
  study = aimed(clustered(proportions(0.1), 50, 0.8), lower, 0.8)
  expect power_by_observations(study, plan(study, 0.05), :precision)
    .is_near(0.7, noise_by_observations)
}

// README.md gives this one as the reason for the warning of too large a plan.
test "with rare events, unequal groups can be much larger than they need to be" {
  study = Study { ..clustered(rates(0.01), 10, 0.0), ratio: ratio(3, 1) }
  (sizes, expected) = each((groups(1980, 660), 0.92), (groups(1380, 460), 0.81))
  tried = Plan { ..plan(study, 0.02), groups: sizes }
  expect power_by_observations(study, tried, :precision).is_near(expected, noise_by_observations)
}
