// Simulates a study one observation at a time. Nothing here uses the package's formulas.
//
// That lets it try means, margins, dropouts and the weights of uneven clusters. But it's slow, so
// it can only see a miss of about two points, and it only knows the two-sided 5% level. For smaller
// misses and other levels, there's cluster_simulator.tests.

import math
import random { Rng }
import samplesize { Clusters, Plan, Study }

// How much each cluster's mean counts in the t test. Its precision is the inverse of its variance.
pub type Weighting = equal | precision

data Unit { mean: F64, weight: F64 }

// Returns the mean and the size of what's left of one cluster, in a group that's `shift` from the
// control.
fn cluster_mean(edit rng: Rng, study: Study, clusters: Clusters, shift: F64) -> (F64, Int)? {
  share = clusters.correlation
  luck = if rng.chance(0.5) { 1.0 } else { -1.0 }
  var sum = 0.0, count = 0
  for _ in 0..clusters.size {
    if rng.chance(study.dropout) { continue }

    count += 1
    sum += match study.outcome {
      :means(deviation) =>
        shift + deviation * (luck * share.sqrt() + rng.normal() * (1.0 - share).sqrt())
      // This is Pólya's urn, which gives any proportion any correlation.
      :proportions(control) => {
        chance = ((1.0 - share) * (control + shift) + share * sum) / (1.0 + share * F64(count - 2))
        if rng.chance(chance.clamp(0.0, 1.0)) { 1.0 } else { 0.0 }
      }
      :rates(control, exposure) => {
        mean = (control + shift) * exposure
        events(edit rng, mean + luck * (mean * share / (1.0 - share)).sqrt())
      }
    }
  }

  if count == 0 { none } else { (sum / F64(count), count) }
}

fn events(edit rng: Rng, mean: F64) -> F64 {
  var count = 0.0, product = rng.float()
  limit = (-mean).exp()
  while product > limit {
    count += 1.0
    product *= rng.float()
  }

  count
}

fn group(edit rng: Rng, study: Study, size: Int, shift: F64, weighting: Weighting) -> List<Unit> {
  clusters = study.clusters else Clusters { size: 1, correlation: 0.0 }
  var units = List<Unit>()
  for _ in 0..size / clusters.size {
    (mean, count) = cluster_mean(edit rng, study, clusters, shift) else continue
    variance = clusters.correlation + (1.0 - clusters.correlation) / F64(count)
    units.push(Unit { mean, weight: if weighting == :equal { 1.0 } else { 1.0 / variance } })
  }

  units
}

// Returns a group's total weight, its weighted mean, and its weighted squares about that.
fn summary(units: [Unit]) -> (F64, F64, F64) {
  weight = math.sum_of(units, unit => unit.weight)
  mean = math.sum_of(units, unit => unit.weight * unit.mean) / weight
  (weight, mean, math.sum_of(units, unit => unit.weight * (unit.mean - mean).powi(2)))
}

fn t_statistic(control: [Unit], treatment: [Unit], boundary: F64) -> F64 {
  (m, x, control_squares) = summary(control)
  (n, y, treatment_squares) = summary(treatment)
  variance = (control_squares + treatment_squares) / F64(control.size + treatment.size - 2)
  (y - x - boundary) / (variance * (1.0 / m + 1.0 / n)).sqrt()
}

// The published two-sided 5% points of t, for 1 to 19 degrees of freedom.
const t_table = [
  12.706, 4.303, 3.182, 2.776, 2.571, 2.447, 2.365, 2.306, 2.262, 2.228,
  2.201, 2.179, 2.160, 2.145, 2.131, 2.120, 2.110, 2.101, 2.093,
]

fn critical_t(degrees: Int) -> F64 {
  if degrees <= t_table.size { return t_table[degrees - 1] }

  // This is Fisher's expansion, which is within 0.001 from 20 degrees up.
  1.959964 + 2.372271 / F64(degrees) + 2.8225 / F64(degrees * degrees)
}

// Returns how often the plan's t test detects its difference, or shows its aim.
pub fn power_by_observations(study: Study, found: Plan, weighting: Weighting) -> F64 {
  runs = 4000
  var rng = random.new(1), detections = 0
  for _ in 0..runs {
    control = group(edit rng, study, found.groups.control, 0.0, weighting)
    treatment = group(edit rng, study, found.groups.treatment, found.difference, weighting)
    margin = study.margin else 0.0
    (above, below) =
      (t_statistic(control, treatment, -margin), -t_statistic(control, treatment, margin))
    t = match study.aim {
      :difference => above * found.difference.sign()
      :non_inferiority(:higher) => above
      :non_inferiority(:lower) => below
      :equivalence => min(above, below)
    }

    if t > critical_t(control.size + treatment.size - 2) { detections += 1 }
  }

  F64(detections) / F64(runs)
}

// That's three standard errors of the simulation.
pub const noise_by_observations = 0.019
