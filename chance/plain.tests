// Slow versions of each test's power, which share no code with the real ones. Those for the exact
// tests try every pair of counts.

import ./arms { Arm }

fn ln_choose(n: Int, k: Int) -> F64 {
  F64(n + 1).ln_gamma() - F64(k + 1).ln_gamma() - F64(n - k + 1).ln_gamma()
}

pub fn plain_binomial(n: Int, k: Int, p: F64) -> F64 {
  ln_choose(n, k).exp() * p.powi(k) * (1.0 - p).powi(n - k)
}

pub fn plain_fisher(low: Arm, high: Arm, alpha: F64) -> F64 {
  var power = 0.0
  for total in 0..=low.size + high.size {
    var p_value = 0.0
    for y in reverse max(0, total - low.size)..min(total, high.size) + 1 {
      x = total - y
      p_value += (
        ln_choose(low.size, x) + ln_choose(high.size, y) - ln_choose(low.size + high.size, total)
      ).exp()
      if p_value > alpha * (1.0 + 1e-10) { break }
      power += plain_binomial(low.size, x, low.mean) * plain_binomial(high.size, y, high.mean)
    }
  }

  power
}

fn plain_count(k: Int, mean: F64) -> F64 {
  if mean == 0.0 {
    return if k == 0 { 1.0 } else { 0.0 }
  }

  (F64(k) * mean.ln() - mean - F64(k + 1).ln_gamma()).exp()
}

pub fn plain_poisson(low: Arm, high: Arm, alpha: F64) -> F64 {
  low_events = F64(low.size) * low.mean
  high_events = F64(high.size) * high.mean
  var power = 0.0
  for total in 0..(low_events + high_events).to_int_clamped() * 2 + 40 {
    var p_value = 0.0
    for y in reverse 0..total + 1 {
      p_value += plain_binomial(total, y, F64(high.size) / F64(low.size + high.size))
      if p_value > alpha * (1.0 + 1e-10) { break }
      power += plain_count(total - y, low_events) * plain_count(y, high_events)
    }
  }

  power
}

// Returns the chance that Z + noncentrality passes t times the estimated standard deviation, by
// Simpson's rule over the chi distribution of that estimate.
pub fn plain_t_tail(t: F64, degrees: Int, noncentrality: F64) -> F64 {
  v = F64(degrees)
  ln_scale = (1.0 - v / 2.0) * F64(2).ln() - (v / 2.0).ln_gamma()
  (pieces, width) = (2000, (v.sqrt() + 8.0) / 2000.0)

  // The density at 0 is 0, except with one degree.
  var sum = if degrees == 1 {
    ln_scale.exp() * (-noncentrality / F64(2).sqrt()).erfc() / 2.0
  } else {
    0.0
  }

  for i in 1..pieces {
    chi = F64(i) * width
    density = (ln_scale + (v - 1.0) * chi.ln() - chi * chi / 2.0).exp()
    passes = ((t * chi / v.sqrt() - noncentrality) / F64(2).sqrt()).erfc() / 2.0
    sum += density * passes * if i % 2 == 1 { 4.0 } else { 2.0 }
  }

  sum * width / 3.0
}

pub fn plain_critical_t(degrees: Int, alpha: F64) -> F64 {
  var low = 0.0, high = 64.0
  for _ in 0..36 {
    middle = (low + high) / 2.0
    if plain_t_tail(middle, degrees, 0.0) > alpha { low = middle } else { high = middle }
  }

  high
}

// This is good to 6 places for an alpha of 0.0005 or more.
pub fn plain_student(noncentrality: F64, degrees: Int, alpha: F64) -> F64 {
  plain_t_tail(plain_critical_t(degrees, alpha), degrees, noncentrality)
}

// Returns the chance that both Z + a and b - Z pass the critical value times the estimated standard
// deviation. It's Simpson's rule again, up to the estimate at which no Z does.
pub fn plain_joint_student(a: F64, b: F64, degrees: Int, alpha: F64) -> F64 {
  v = F64(degrees)
  slope = plain_critical_t(degrees, alpha) / v.sqrt()
  ln_scale = (1.0 - v / 2.0) * F64(2).ln() - (v / 2.0).ln_gamma()
  (pieces, width) = (2000, min(v.sqrt() + 8.0, (a + b) / 2.0 / slope) / 2000.0)
  var sum = 0.0
  for i in 1..pieces {
    chi = F64(i) * width
    density = (ln_scale + (v - 1.0) * chi.ln() - chi * chi / 2.0).exp()
    passes =
      (((b - slope * chi) / F64(2).sqrt()).erf() + ((a - slope * chi) / F64(2).sqrt()).erf()) / 2.0
    sum += density * passes * if i % 2 == 1 { 4.0 } else { 2.0 }
  }

  sum * width / 3.0
}

// Returns the score test's standard error for the boundary where y is `boundary` above x. Those are
// the means that were seen in groups of m and n. It finds the likeliest pair by bisection.
pub fn plain_score_error(m: Int, x: F64, n: Int, y: F64, boundary: F64, is_rate: Bool) -> F64 {
  var low = max(0.0, -boundary)
  var high = if is_rate { x + y + boundary.abs() } else { min(1.0, 1.0 - boundary) }
  for _ in 0..48 {
    p = (low + high) / 2.0
    slope = F64(m) * (x - p) / plain_variance(p, is_rate)
      + F64(n) * (y - p - boundary) / plain_variance(p + boundary, is_rate)
    if slope > 0.0 { low = p } else { high = p }
  }

  (plain_variance(low, is_rate) / F64(m) + plain_variance(low + boundary, is_rate) / F64(n)).sqrt()
}

fn plain_variance(mean: F64, is_rate: Bool) -> F64 {
  if is_rate { mean } else { mean - mean * mean }
}

// Lists the counts that a group has with any chance worth adding, with those chances.
fn plain_counts(arm: Arm, is_rate: Bool) -> List<(Int, F64)> {
  events = F64(arm.size) * arm.mean
  most = if is_rate { events.to_int_clamped() * 2 + 40 } else { arm.size }
  List
    .filled_by(most + 1, k => {
      (k, if is_rate { plain_count(k, events) } else { plain_binomial(arm.size, k, arm.mean) })
    })
    .filter(((_, chance)) => chance > 1e-14)
}

// A negative boundary is rejected by a difference above it, and a positive one by one below it.
pub fn plain_score(
  control: Arm,
  treatment: Arm,
  boundaries: [F64],
  alpha: F64,
  is_rate: Bool,
) -> F64 {
  var power = 0.0
  treatment_counts = plain_counts(treatment, is_rate)
  for (i, control_chance) in plain_counts(control, is_rate) {
    for (j, treatment_chance) in treatment_counts {
      (x, y) = (F64(i) / F64(control.size), F64(j) / F64(treatment.size))
      passes = boundaries.all(boundary => {
        error = plain_score_error(control.size, x, treatment.size, y, boundary, is_rate)
        z = (boundary - (y - x)) * boundary.sign() / error
        (z / F64(2).sqrt()).erfc() / 2.0 <= alpha
      })

      if passes { power += control_chance * treatment_chance }
    }
  }

  power
}
