// Runs planned studies on made-up data, to see that they detect the difference as often as the plan
// says. Nothing here uses the package's formulas.

import math
import random { Rng }
import samplesize { Aim, Clusters, Plan, Study, Warnings, plan, power }
import ./helpers { Goal, aimed, clustered, groups, higher, lower, means, proportions, rates, ratio }

// How much each cluster's mean counts in the t test. Its precision is the inverse of its variance.
type Weighting = equal | precision

data Unit { mean: F64, weight: F64 }

// Returns the mean and the size of what's left of one cluster, in a group that's `shift` from the
// control.
fn cluster_mean(edit rng: Rng, study: Study, clusters: Clusters, shift: F64) -> (F64, Int)? {
  share = clusters.correlation
  luck = if rng.chance(0.5) { 1.0 } else { -1.0 }
  var sum = 0.0, count = 0
  for _ in 0..clusters.size {
    if rng.chance(study.dropout) { continue }

    count += 1
    sum += match study.outcome {
      :means(deviation) =>
        shift + deviation * (luck * share.sqrt() + rng.normal() * (1.0 - share).sqrt())
      // This is Pólya's urn, which gives any proportion any correlation.
      :proportions(control) => {
        chance = ((1.0 - share) * (control + shift) + share * sum) / (1.0 + share * F64(count - 2))
        if rng.chance(chance.clamp(0.0, 1.0)) { 1.0 } else { 0.0 }
      }
      :rates(control, exposure) => {
        mean = (control + shift) * exposure
        events(edit rng, mean + luck * (mean * share / (1.0 - share)).sqrt())
      }
    }
  }

  if count == 0 { none } else { (sum / F64(count), count) }
}

fn events(edit rng: Rng, mean: F64) -> F64 {
  var count = 0.0, product = rng.float()
  limit = (-mean).exp()
  while product > limit {
    count += 1.0
    product *= rng.float()
  }

  count
}

fn group(edit rng: Rng, study: Study, size: Int, shift: F64, weighting: Weighting) -> List<Unit> {
  clusters = study.clusters else Clusters { size: 1, correlation: 0.0 }
  var units = List<Unit>()
  for _ in 0..size / clusters.size {
    (mean, count) = cluster_mean(edit rng, study, clusters, shift) else continue
    variance = clusters.correlation + (1.0 - clusters.correlation) / F64(count)
    units.push(Unit { mean, weight: if weighting == :equal { 1.0 } else { 1.0 / variance } })
  }

  units
}

// Returns a group's total weight, its weighted mean, and its weighted squares about that.
fn summary(units: [Unit]) -> (F64, F64, F64) {
  weight = math.sum_of(units, unit => unit.weight)
  mean = math.sum_of(units, unit => unit.weight * unit.mean) / weight
  (weight, mean, math.sum_of(units, unit => unit.weight * (unit.mean - mean).powi(2)))
}

fn t_statistic(control: [Unit], treatment: [Unit], boundary: F64) -> F64 {
  (m, x, control_squares) = summary(control)
  (n, y, treatment_squares) = summary(treatment)
  variance = (control_squares + treatment_squares) / F64(control.size + treatment.size - 2)
  (y - x - boundary) / (variance * (1.0 / m + 1.0 / n)).sqrt()
}

// The published two-sided 5% points of t, for 1 to 19 degrees of freedom.
const t_table = [
  12.706, 4.303, 3.182, 2.776, 2.571, 2.447, 2.365, 2.306, 2.262, 2.228,
  2.201, 2.179, 2.160, 2.145, 2.131, 2.120, 2.110, 2.101, 2.093,
]

fn critical_t(degrees: Int) -> F64 {
  if degrees <= t_table.size { return t_table[degrees - 1] }

  // This is Fisher's expansion, which is within 0.001 from 20 degrees up.
  1.959964 + 2.372271 / F64(degrees) + 2.8225 / F64(degrees * degrees)
}

fn detection_rate(study: Study, found: Plan, weighting: Weighting) -> F64 {
  runs = 4000
  var rng = random.new(1), detections = 0
  for _ in 0..runs {
    control = group(edit rng, study, found.groups.control, 0.0, weighting)
    treatment = group(edit rng, study, found.groups.treatment, found.difference, weighting)
    margin = study.margin else 0.0
    (above, below) =
      (t_statistic(control, treatment, -margin), -t_statistic(control, treatment, margin))
    t = match study.aim {
      :difference => above * found.difference.sign()
      :non_inferiority(:higher) => above
      :non_inferiority(:lower) => below
      :equivalence => min(above, below)
    }

    if t > critical_t(control.size + treatment.size - 2) { detections += 1 }
  }

  F64(detections) / F64(runs)
}

// That's three standard errors of the simulation.
const noise = 0.019

// These have large clusters or none, so their weights are nearly equal either way.
test "a planned study detects its difference as often as promised" {
  (study, difference) = each(
    (Study { ..means, ratio: ratio(2, 3), dropout: 0.2 }, 0.5),
    (Study { ..clustered(means, 20, 0.05), dropout: 0.25 }, 0.4),
    (clustered(rates(0.8, exposure: 2.0), 10, 0.1), -0.3),
  )
  found = plan(study, difference)
  expect detection_rate(study, found, each(Weighting.all)).is_near(found.power, noise)
}

test "so do small clusters that dropouts leave uneven, by the weighted test" {
  (study, difference) = each(
    (Study { ..clustered(means, 2, 0.05), dropout: 0.6 }, 0.5),
    (Study { ..clustered(means, 4, 0.05), dropout: 0.3 }, 0.4),
    (Study { ..clustered(means, 9, 0.0), dropout: 0.5 }, 0.5),
    (Study { ..clustered(proportions(0.3), 3, 0.1), dropout: 0.3 }, 0.2),
    (Study { ..clustered(rates(2.0), 6, 0.05), dropout: 0.4 }, -0.5),
  )
  found = plan(study, difference)
  expect detection_rate(study, found, :precision).is_near(found.power, noise)
}

test "the power of clustered proportions errs a little low, if the larger group varies more" {
  study = Study { ..clustered(proportions(0.2), 30, 0.02), ratio: ratio(1, 2), dropout: 0.1 }
  found = plan(study, 0.1)
  expect found.power < detection_rate(study, found, each(Weighting.all)) < found.power + 0.025
}

test "a large difference in clustered proportions is detected as often as was asked" {
  study = Study { ..clustered(proportions(0.2), 2, 0.2), target_power: 0.9 }
  expect detection_rate(study, plan(study, 0.6), :precision) > 0.9 - noise
}

type LowPercent = Int where 6 <= it <= 69

// Any plan has to reach its target. Only the low target may be refused instead.
fn expect_targets_kept(study: Study, low: LowPercent, difference: F64) {
  for target_power in [study.target_power, F64(low) / 100.0] {
    found = plan(Study { ..study, target_power }, difference) catch problem {
      expect problem == :invalid(:target_power) and target_power < study.target_power
      continue
    }

    expect detection_rate(study, found, :precision) > target_power - noise
  }
}

type Tenths = Int where 0 <= it <= 10

data Trial {
  control: Tenths,
  treatment: Tenths,
  treatment_share: Int where 1 <= it <= 3,
  cluster_size: Int where 2 <= it <= 8,
  correlation_tenths: Int where 0 <= it <= 5,
  target_percent: Int where 70 <= it <= 99,
}

test "a plan for clustered proportions reaches its target, however large the difference" (
  trial: Trial,
  low: LowPercent,
) {
  // Small differences take too long to simulate here, so the tests above have those.
  if (trial.treatment - trial.control).abs() < 3 { return }

  control = F64(trial.control) / 10.0
  study = Study {
    ..clustered(proportions(control), trial.cluster_size, F64(trial.correlation_tenths) / 10.0),
    ratio: ratio(1, trial.treatment_share),
    target_power: F64(trial.target_percent) / 100.0,
  }

  expect_targets_kept(study, low, F64(trial.treatment) / 10.0 - control)
}

// These rates are high enough that no cluster's own rate is drawn below 0.
data RateTrial {
  control: Int where 0 <= it <= 4,
  treatment: Int where 0 <= it <= 4,
  treatment_share: Int where 1 <= it <= 3,
  cluster_size: Int where 1 <= it <= 4,
  correlation_tenths: Int where 1 <= it <= 5,
  target_percent: Int where 70 <= it <= 99,
}

test "a plan for correlated rates reaches its target, in clusters of any size" (
  trial: RateTrial,
  low: LowPercent,
) {
  if trial.treatment == trial.control { return }

  study = Study {
    ..clustered(
      rates(F64(trial.control)),
      trial.cluster_size,
      F64(trial.correlation_tenths) / 10.0,
    ),
    ratio: ratio(1, trial.treatment_share),
    target_power: F64(trial.target_percent) / 100.0,
  }

  expect_targets_kept(study, low, F64(trial.treatment - trial.control))
}

test "a study with a margin shows its aim as often as promised" {
  (base, margin, difference) = each(
    (Study { ..means, ratio: ratio(2, 3), dropout: 0.2 }, 0.7, 0.1),
    (means, 2.0, -0.2),
    (Study { ..clustered(means, 4, 0.05), dropout: 0.3 }, 0.7, -0.1),
    (clustered(rates(2.0), 5, 0.1), 1.0, 0.1),
  )
  study = aimed(base, each(higher, lower, Aim.equivalence), margin)
  found = plan(study, difference)
  expect found.power - noise < detection_rate(study, found, :precision) < found.power + 0.05
}

// Simulates the plan, unless its margin is refused or it's too large to simulate here. The formula
// can overstate these studies' power by a few points, and others' by more, as later tests show.
fn expect_aim_kept(study: Study, difference: F64) {
  found = plan(study, difference, max_total: 400) catch :invalid(:margin) | :unreachable(_) {
    return
  }

  shortfall = if found.groups.control == found.groups.treatment { 0.011 } else { 0.05 }
  expect detection_rate(study, found, :precision) > study.target_power - shortfall - noise
}

test "a plan for clustered proportions with a margin reaches its target, or nearly" (
  trial: Trial,
  goal: Goal,
  margin: Tenths,
) {
  control = F64(trial.control) / 10.0
  study = Study {
    ..clustered(proportions(control), trial.cluster_size, F64(trial.correlation_tenths) / 10.0),
    ratio: ratio(1, trial.treatment_share),
    target_power: F64(trial.target_percent) / 100.0,
  }

  expect_aim_kept(aimed(study, goal.aim, F64(margin) / 20.0), F64(trial.treatment) / 10.0 - control)
}

test "so does one for correlated rates" (trial: RateTrial, goal: Goal, margin: Tenths) {
  study = Study {
    ..clustered(
      rates(F64(trial.control)),
      trial.cluster_size,
      F64(trial.correlation_tenths) / 10.0,
    ),
    ratio: ratio(1, trial.treatment_share),
    target_power: F64(trial.target_percent) / 100.0,
  }

  expect_aim_kept(aimed(study, goal.aim, F64(margin) / 4.0), F64(trial.treatment - trial.control))
}

test "a high correlation makes the power of uneven clusters err low" {
  study = Study { ..clustered(means, 4, 0.5), dropout: 0.6 }
  found = plan(study, 0.5)
  expect found.power < detection_rate(study, found, :precision) < found.power + 0.05
}

// README.md gives this example, as the reason that a plan names its test as weighted.
test "an unweighted test on small, uneven clusters has less power than the plan" {
  study = Study { ..clustered(means, 4, 0.05), dropout: 0.3 }
  found = plan(study, 0.4)
  expect "{found}".contains("with 80.29% power, by a weighted t test on the clusters.")
  expect detection_rate(study, found, :equal).is_near(0.76, noise)
}

// README.md gives this one too, as the reason for the note on approximations.
test "with few events, a low power for clustered proportions is much too high" {
  study = Study { ..clustered(proportions(0.0), 2, 0.1), ratio: ratio(1, 3), target_power: 0.7 }
  found = plan(study, 0.1)
  expect found.notes.has(:approximated(Warnings { may_be_too_large: true }))
  expect found.curve.any(point => point.power < 0.3)

  // `power` gives these groups 30%.
  smaller = Plan { ..found, groups: groups(22, 66) }
  expect detection_rate(study, smaller, :precision).is_near(0.05, noise)
}

// README.md gives this example, as the reason for the warning in its note. The t test's estimate of
// its error rises with the larger group's events, and the formula doesn't allow for that. Summing
// over every outcome gives 65.09%.
test "with a margin, a small plan for unequal groups of clustered proportions can miss its target" {
  base = aimed(clustered(proportions(0.1), 2, 0.0), lower, 0.4)
  study = Study { ..base, ratio: ratio(1, 3), target_power: 0.7 }
  found = plan(study, 0.0)
  expect found.groups == groups(6, 18)
  expect found.notes.any(note => note is :approximated(Warnings { may_overstate: true, .. }))
  expect detection_rate(study, found, :precision).is_near(0.6509, noise)
}

// README.md gives this example, as the reason for the warning of false passes.
test "with a margin, clustered proportions can pass falsely at three times the level" {
  study = Study { ..aimed(clustered(proportions(0.02), 10, 0.0), lower, 0.05), ratio: ratio(3, 1) }
  found = plan(study, 0.0)
  expect power(study, 0.05, found.groups).is_near(0.025, 1e-9)

  // That's three standard errors, at so low a chance.
  expect detection_rate(study, Plan { ..found, difference: 0.05 }, :precision).is_near(0.075, 0.013)
}

// README.md gives this one too, as the reason that equal groups are warned.
test "with a wide margin and a high correlation, equal groups can miss it by 10 points" {
  study = aimed(clustered(proportions(0.1), 50, 0.8), lower, 0.8)
  expect detection_rate(study, plan(study, 0.05), :precision).is_near(0.7, noise)
}

// README.md gives this one as the reason for the warning of too large a plan.
test "with rare events, unequal groups can be much larger than they need to be" {
  study = Study { ..clustered(rates(0.01), 10, 0.0), ratio: ratio(3, 1) }
  (sizes, expected) = each((groups(1980, 660), 0.92), (groups(1380, 460), 0.81))
  tried = Plan { ..plan(study, 0.02), groups: sizes }
  expect detection_rate(study, tried, :precision).is_near(expected, noise)
}
