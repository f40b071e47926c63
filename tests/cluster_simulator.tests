// Simulates a study one whole cluster at a time. Nothing here uses the package's formulas.
//
// Drawing a cluster's count at once is quick enough to see a miss of about a point, and this works
// at any level. But it's only for a difference in proportions or rates, with no dropouts. For the
// rest, there's observation_simulator.tests.

import random { Rng }
import samplesize { Clusters, Plan, Study }
import ../chance/plain { plain_critical_t }

// Returns the chance that a cluster has at most each count of events, if its observations have this
// mean. The count is gamma-Poisson for rates, and beta-binomial for proportions.
fn cluster_counts(is_rate: Bool, clusters: Clusters, mean: F64) -> List<F64> {
  size = F64(clusters.size)
  if mean == 0.0 { return [1.0] }
  if mean == 1.0 and not is_rate { return List.filled(clusters.size, 0.0) + [1.0] }

  spread = clusters.correlation / (1.0 - clusters.correlation)
  rate_reach = size * mean + 10.0 * (size * (mean + spread) * (1.0 + size * spread)).sqrt() + 20.0
  most = if is_rate { rate_reach.to_int_clamped() } else { clusters.size }
  var logs: List<F64> = [0.0]
  for count in 0..most {
    k = F64(count)
    growth = if is_rate {
      size * (mean + k * spread) / (1.0 + size * spread)
    } else {
      (size - k) * (mean + k * spread) / (1.0 - mean + (size - k - 1.0) * spread)
    }

    logs.push(logs[count] + (growth / (k + 1.0)).ln())
  }

  peak = logs.max() else panic("0 is always a count")
  var at_most = List<F64>(), total = 0.0
  for log in logs {
    total += (log - peak).exp()
    at_most.push(total)
  }

  at_most.map(weight => weight / total)
}

// Draws a group's clusters, and returns their mean count and their squares about it.
fn draw_group(edit rng: Rng, at_most: [F64], clusters: Int) -> (F64, F64) {
  var sum = 0, squares = 0
  for _ in 0..clusters {
    luck = rng.float()
    count = at_most.partition_point(chance => chance <= luck)
    sum += count
    squares += count * count
  }

  (F64(sum) / F64(clusters), F64(squares * clusters - sum * sum) / F64(clusters))
}

const runs = 20_000

// Returns how often the plan's t test detects its difference. Rates need an exposure of 1.
pub fn power_by_clusters(study: Study, found: Plan) -> F64 {
  clusters = study.clusters else panic("these studies are clustered")
  (is_rate, control) = match study.outcome {
    :rates(rate, _) => (true, rate)
    :proportions(chance) => (false, chance)
    :means(_) => panic("these studies are of counts")
  }

  control_counts = cluster_counts(is_rate, clusters, control)
  treatment_counts = cluster_counts(is_rate, clusters, control + found.difference)
  (m, n) = (found.groups.control / clusters.size, found.groups.treatment / clusters.size)
  t = plain_critical_t(m + n - 2, found.one_sided_level)
  var rng = random.new(1), detections = 0
  for _ in 0..runs {
    (x, control_squares) = draw_group(edit rng, control_counts, m)
    (y, treatment_squares) = draw_group(edit rng, treatment_counts, n)
    variance = (control_squares + treatment_squares) / F64(m + n - 2) * F64(m + n) / F64(m * n)
    if (y - x) * found.difference.sign() > t * variance.sqrt() { detections += 1 }
  }

  F64(detections) / F64(runs)
}

// Returns four standard errors of that simulation.
pub fn noise_by_clusters(chance: F64) -> F64 { 4.0 * (chance * (1.0 - chance) / F64(runs)).sqrt() }
