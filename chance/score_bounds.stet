// Bounds on the score test's power over a run of sizes, which let a search skip that run.

part of score

// Returns a power that none of these groups pass. It's close to their true powers while the sizes
// differ by few events, so it suits rare ones.
//
// The treatment's count passes if it's high enough, and yet not too high. Each of those is
// likeliest where the treatment's counts are raised and the control's are lowered. So this takes
// the most chance of the first, less the least chance of being too high.
pub fn counted_bound(null: Hypothesis, control: Arms, treatment: Arms, alpha: F64) -> F64 {
  (low_control, high_control) = null.extremes(control) else return 1.0
  (low_treatment, high_treatment) = null.extremes(treatment) else return 1.0
  z = critical_value(alpha)
  var bound = 1.0
  if null.has_lower {
    raised = null.chances(low_control, high_treatment, z)
    bound = raised.passing + raised.too_high
  }

  if null.has_upper {
    bound -= null.chances(high_control, low_treatment, z).too_high
  }

  // The room for rounding shrinks near 1, or no run could be ruled out for a target that's closer.
  bound + min(exact.rounding, (1.0 - bound).abs() / 1000.0)
}

// Returns another such power, at no cost, which is close if there are many events. It's the normal
// approximation, with a critical value that's lowered to allow for whole counts, their skew, and
// the test's own standard error. Each of those shrinks in step with what one event adds to the
// score.
pub fn normal_bound(null: Hypothesis, control: Arms, treatment: Arms, alpha: F64) -> F64 {
  error = (
    null.variance(control.mean) / F64(control.most)
      + null.variance(treatment.mean) / F64(treatment.most)
  ).sqrt()
  if error == 0.0 { return 1.0 }

  z = critical_value(alpha)
  one_event = 1.0 / F64(min(control.fewest, treatment.fewest)) / error
  gap = treatment.mean - control.mean
  var missed = 0.0
  for (is_tested, distance) in [
    (null.has_lower, null.margin + gap),
    (null.has_upper, null.margin - gap),
  ] {
    errors = max(0.0, distance) / error

    // With too few events to approximate, a boundary is taken to be rejected every time.
    if not (is_tested and one_event * (1.0 + z + errors) <= 0.5) { continue }

    allowance = one_event * (1.0 + (z + errors).powi(2) / 4.0)
    missed += normal_tail(errors - z + allowance)
  }

  // Missing both boundaries is counted twice, which only matters where the power is nearly 0.
  max(alpha, 1.0 - missed)
}
