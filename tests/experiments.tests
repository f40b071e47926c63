// Runs planned studies on made-up data, to see that they detect the difference as often as the plan
// says. Nothing here uses the package's formulas.

import math
import random { Rng }
import samplesize { Clusters, Study, plan }
import ./helpers { clustered, means, proportions, rates, ratio }

// Returns the mean of what's left of one cluster, in a group that's `shift` from the control.
fn cluster_mean(edit rng: Rng, study: Study, clusters: Clusters, shift: F64) -> F64? {
  share = clusters.correlation
  luck = if rng.chance(0.5) { 1.0 } else { -1.0 }
  var sum = 0.0, count = 0
  for _ in 0..clusters.size {
    if rng.chance(study.dropout) { continue }

    count += 1
    sum += match study.outcome {
      :means(deviation) =>
        shift + deviation * (luck * share.sqrt() + rng.normal() * (1.0 - share).sqrt())
      :proportions(control) => {
        p = control + shift
        if rng.chance(p + luck * (share * p * (1.0 - p)).sqrt()) { 1.0 } else { 0.0 }
      }
      :rates(control, exposure) => {
        mean = (control + shift) * exposure
        events(edit rng, mean + luck * (mean * share / (1.0 - share)).sqrt())
      }
    }
  }

  if count == 0 { none } else { sum / F64(count) }
}

fn events(edit rng: Rng, mean: F64) -> F64 {
  var count = 0.0, product = rng.float()
  limit = (-mean).exp()
  while product > limit {
    count += 1.0
    product *= rng.float()
  }

  count
}

fn group(edit rng: Rng, study: Study, size: Int, shift: F64) -> List<F64> {
  clusters = study.clusters else Clusters { size: 1, correlation: 0.0 }
  var values = List<F64>()
  for _ in 0..size / clusters.size {
    if cluster_mean(edit rng, study, clusters, shift) is some(value) { values.push(value) }
  }

  values
}

fn t_statistic(control: [F64], treatment: [F64]) -> F64 {
  (m, n) = (F64(control.size), F64(treatment.size))
  (x, y) = (math.sum(control) / m, math.sum(treatment) / n)
  squares =
    math.sum_of(control, v => (v - x) * (v - x)) + math.sum_of(treatment, v => (v - y) * (v - y))
  (y - x) / (squares / (m + n - 2.0) * (1.0 / m + 1.0 / n)).sqrt()
}

// Fisher's expansion of the two-sided 5% point of t, which is within 0.001 from 20 degrees up.
fn critical_t(degrees: Int) -> F64 {
  1.959964 + 2.372271 / F64(degrees) + 2.8225 / F64(degrees * degrees)
}

test "a planned study detects its difference as often as promised" {
  (study, difference) = each(
    (Study { ..means, ratio: ratio(2, 3), dropout: 0.2 }, 0.5),
    (Study { ..clustered(means, 20, 0.05), dropout: 0.25 }, 0.4),
    (Study { ..clustered(proportions(0.2), 30, 0.02), ratio: ratio(1, 2), dropout: 0.1 }, 0.1),
    (clustered(rates(0.8, exposure: 2.0), 10, 0.1), -0.3),
  )
  found = plan(study, difference)

  runs = 4000
  var rng = random.new(1), detections = 0
  for _ in 0..runs {
    control = group(edit rng, study, found.groups.control, 0.0)
    treatment = group(edit rng, study, found.groups.treatment, difference)
    t = t_statistic(control, treatment) * difference.sign()
    if t > critical_t(control.size + treatment.size - 2) { detections += 1 }
  }

  // That's three standard errors of the simulation.
  expect (F64(detections) / F64(runs)).is_near(found.power, 0.019)
}
