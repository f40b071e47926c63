// A plain model of `power`, written from README.md and NOTES.md. It shares no code with the
// package.

import samplesize { Aim, Clusters, Groups, Sides, Study, plan, power, smallest_effect }
import ../chance/arms { Arm }
import ../chance/plain { plain_fisher, plain_joint_student, plain_poisson, plain_student }
import ../chance/plain { plain_critical_t, plain_score, plain_score_error, plain_t_tail }
import ./helpers {
  aimed, clustered, groups, higher, lower, means, plannable, proportions, rates, ratio,
}

// The study's dropout has to be a whole percentage.
fn model_power(study: Study, difference: F64, enrolled: Groups) -> F64 {
  level = if study.sides == :two { study.alpha / 2.0 } else { study.alpha }
  clusters = study.clusters else Clusters { size: 1, correlation: 0.0 }
  kept_percent = 100 - (study.dropout * 100.0).round().to_int_clamped()
  (m, n) = (enrolled.control * kept_percent / 100, enrolled.treatment * kept_percent / 100)
  if m == 0 or n == 0 { return 0.0 }

  // These are the mean and the variance of an observation in each group.
  (x, y, x_variance, y_variance) = match study.outcome {
    :means(deviation) => (0.0, difference, deviation * deviation, deviation * deviation)
    :proportions(p) =>
      (p, p + difference, p * (1.0 - p), (p + difference) * (1.0 - (p + difference)))
    :rates(rate, exposure) => {
      (before, after) = (rate * exposure, (rate + difference) * exposure)
      (before, after, before / (1.0 - clusters.correlation), after / (1.0 - clusters.correlation))
    }
  }

  is_rate = study.outcome is :rates(_, _)
  boundaries = model_boundaries(study)
  has_exact_counts = study.outcome is :proportions(_) or (is_rate and clusters.correlation == 0.0)
  if clusters.size == 1 and has_exact_counts {
    (control, treatment) = (Arm { size: m, mean: x }, Arm { size: n, mean: y })
    if boundaries.size > 0 {
      return plain_score(control, treatment, boundaries, level, is_rate)
    }

    (low, high) = if x <= y { (control, treatment) } else { (treatment, control) }
    return if is_rate { plain_poisson(low, high, level) } else { plain_fisher(low, high, level) }
  }

  control_units = min(enrolled.control / clusters.size, m)
  treatment_units = min(enrolled.treatment / clusters.size, n)
  if control_units < 2 or treatment_units < 2 { return 0.0 }

  neighbors = F64((clusters.size - 1) * kept_percent) / 100.0
  true_variance = x_variance / F64(m) + y_variance / F64(n)
  overall = (F64(m) * x + F64(n) * y) / F64(m + n)
  overall_variance = match study.outcome {
    :means(_) => x_variance
    :proportions(_) => if true_variance == 0.0 { 0.0 } else { overall * (1.0 - overall) }
    :rates(_, _) => overall / (1.0 - clusters.correlation)
  }

  null_variance = overall_variance * (1.0 / F64(m) + 1.0 / F64(n))
  var largest = max(true_variance, null_variance)
  if study.outcome is not :means(_) {
    for boundary in boundaries {
      score_variance = plain_score_error(m, x, n, y, boundary, is_rate).powi(2)
      largest =
        max(largest, score_variance / if is_rate { 1.0 - clusters.correlation } else { 1.0 })
    }
  }

  error = (largest * (1.0 + neighbors * clusters.correlation)).sqrt()
  degrees = control_units + treatment_units - 2
  usual = match boundaries.map(boundary => (boundary - (y - x)) * boundary.sign() / error) {
    [only] => plain_student(only, degrees, level)
    [a, b] => plain_joint_student(a, b, degrees, level)
    else => plain_student(if x == y { 0.0 } else { (y - x).abs() / error }, degrees, level)
  }

  fewest = F64(min(control_units, treatment_units))
  has_few = fewest <= max(6.0, 2.0 * (1.0 / level).ln())
  if study.outcome is :means(_) or boundaries.size > 0 or not has_few or true_variance == 0.0 {
    return usual
  }

  // These are each group's degrees of freedom, and its part of the variance that the test expects.
  scale = fewest / F64(min(enrolled.control, enrolled.treatment))
  (j, k) = (F64(enrolled.control) * scale - 1.0, F64(enrolled.treatment) * scale - 1.0)
  x_part = x_variance * j / (j + k) * (1.0 / F64(m) + 1.0 / F64(n))
  y_part = y_variance * k / (j + k) * (1.0 / F64(m) + 1.0 / F64(n))
  variance = max(true_variance, x_part + y_part)
  effective = min(F64(degrees), variance.powi(2) / (x_part.powi(2) / j + y_part.powi(2) / k))

  shared = 1.0 + neighbors * clusters.correlation
  design_effect = if is_rate { shared / (1.0 - clusters.correlation) } else { shared }
  effect = max(0.0, (y - x).abs() - 0.4 * design_effect / F64(min(m, n)))
  (t, errors) = (plain_critical_t(degrees, level), effect / (variance * shared).sqrt())
  whole = effective.to_int_clamped(1, degrees)
  part = effective - F64(whole)
  min(
    usual,
    (1.0 - part) * plain_t_tail(t, whole, errors) + part * plain_t_tail(t, whole + 1, errors),
  )
}

// For rates, these are in events for each observation.
fn model_boundaries(study: Study) -> List<F64> {
  given = study.margin else return []
  margin = if study.outcome is :rates(_, exposure) { given * exposure } else { given }
  match study.aim {
    :difference => []
    :non_inferiority(:higher) => [-margin]
    :non_inferiority(:lower) => [margin]
    :equivalence => [-margin, margin]
  }
}

pub fn expect_model_power(study: Study, difference: F64, enrolled: Groups) {
  expect power(study, difference, enrolled).is_near(model_power(study, difference, enrolled), 1e-6)
}

// Tries each outcome, with and without clusters, at several levels and with one side or two.
fn each_test() -> Study {
  base = each(means, proportions(0.2), rates(0.4, exposure: 0.5))
  Study {
    ..each(base, clustered(base, 3, 0.1)),
    alpha: each(0.01, 0.05, 0.2),
    sides: each(Sides.all),
  }
}

test "every test is run at the study's own alpha and sides" {
  expect_model_power(each_test(), 0.5, groups(24, 36))
}

test "every test of a margin is run at the study's alpha and sides, on either side of a boundary" {
  study = aimed(each_test(), each(higher, lower, Aim.equivalence), 0.19)
  expect_model_power(study, each(-0.2, 0.03, 0.2), groups(90, 120))
}

test "both searches reach the target at the study's own alpha and sides, by the model" {
  study = plannable(Study { ..each_test(), ratio: ratio(2, 1), dropout: 0.1 })
  for found in [plan(study, 0.7), smallest_effect(study, 72)] {
    expected = model_power(study, found.difference, found.groups)
    expect found.power.is_near(expected, 1e-6) and expected >= study.target_power - 1e-6
  }
}

test "with no difference, no test finds one more often than its share of alpha" {
  study = each_test()
  share = if study.sides == :two { 0.5 } else { 1.0 }
  expect 0.0 < power(study, 0.0, groups(90, 120)) <= study.alpha * share + 1e-12
}

test "dropouts never leave a group more clusters than observations" {
  study = Study { ..clustered(means, 2, 0.1), dropout: 0.8 }

  // Five clusters of two leave two observations, and four leave one, which is too few to test.
  expect_model_power(study, 4.0, each(groups(10, 40), groups(40, 10)))
  expect power(study, 4.0, each(groups(8, 40), groups(40, 8))) == 0.0
}
