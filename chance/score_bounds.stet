// Bounds on the score test's power over a run of sizes, which let a search skip that run.

part of score

// Returns a power that none of these groups pass. It's close to their true powers while the sizes
// differ by few events, so it suits rare ones.
//
// The treatment's count passes if it's high enough, and yet not too high. Each of those is
// likeliest where the treatment's counts are raised and the control's are lowered. So this takes
// the most chance of the first, less the least chance of being too high.
pub fn counted_bound(null: Hypothesis, control: Arms, treatment: Arms, alpha: F64) -> F64 {
  (low_control, high_control) = null.extremes(control) else return 1.0
  (low_treatment, high_treatment) = null.extremes(treatment) else return 1.0
  z = critical_value(alpha)
  var bound = 1.0
  if null.has_lower {
    raised = null.best_chances(low_control, high_treatment, z)
    bound = raised.passing + raised.too_high
  }

  if null.has_upper {
    bound -= null.best_chances(high_control, low_treatment, z).too_high
  }

  // The room for rounding shrinks near 1, or no run could be ruled out for a target that's closer.
  bound + min(exact.rounding, (1.0 - bound).abs() / 1000.0)
}

// The lowest or the highest counts that a run of sizes has, which are those of the size `counted`.
// They stand in for the counts of every size in `arms`.
data Extreme {
  counts: Counts,
  counted: Int,
  arms: Arms,
  // If most observations have an event, it's those without one that are the same at every size.
  // Otherwise it's the events.
  keeps_failures: Bool,
}

// Returns the lowest counts and the highest that any of these sizes has. It's none if the largest
// has counts that the smallest has no room for.
fn Hypothesis.extremes(self, arms: Arms) -> (Extreme, Extreme)? {
  (small, large) = (@extreme(arms, arms.fewest), @extreme(arms, arms.most))
  kept = if large.keeps_failures { arms.most - large.counts.first } else { large.counts.last() }
  if not @can_recur and kept > arms.fewest { return none }
  if large.keeps_failures { (large, small) } else { (small, large) }
}

fn Hypothesis.extreme(self, arms: Arms, counted: Size) -> Extreme {
  Extreme {
    counts: @counts_of(Arm { size: counted, mean: arms.mean }),
    counted,
    arms,
    keeps_failures: not @can_recur and arms.mean > 0.5,
  }
}

// These return the samples with the highest and the lowest mean that a count can come with.
fn Extreme.highest(self, count: Int) -> Sample {
  @sample(if @keeps_failures { @arms.most } else { @arms.fewest }, count)
}

fn Extreme.lowest(self, count: Int) -> Sample {
  @sample(if @keeps_failures { @arms.fewest } else { @arms.most }, count)
}

fn Extreme.sample(self, size: Int, count: Int) -> Sample {
  Sample.of(size, if @keeps_failures { count + size - @counted } else { count })
}

// Returns the chances when each boundary's test has the sizes that suit it best.
fn Hypothesis.best_chances(self, control: Extreme, treatment: Extreme, z: F64) -> Chances {
  @chances(
    rows: control.counts,
    columns: treatment.counts,
    rejects_lower: (row, column) => @rejects(treatment.highest(column), control.lowest(row), z),
    rejects_upper: (row, column) => @rejects(control.highest(row), treatment.lowest(column), z),
  )
}

// Returns another power that none of these groups pass. It costs nothing, and is close if there are
// many events. It's the normal approximation, with a critical value that's lowered to allow for
// whole counts, their skew, and the test's own standard error. Each of those shrinks in step with
// what one event adds to the score.
pub fn normal_bound(null: Hypothesis, control: Arms, treatment: Arms, alpha: F64) -> F64 {
  error = (
    null.variance(control.mean) / F64(control.most)
      + null.variance(treatment.mean) / F64(treatment.most)
  ).sqrt()
  if error == 0.0 { return 1.0 }

  z = critical_value(alpha)
  one_event = 1.0 / F64(min(control.fewest, treatment.fewest)) / error
  gap = treatment.mean - control.mean
  var missed = 0.0
  for (is_tested, distance) in [
    (null.has_lower, null.margin + gap),
    (null.has_upper, null.margin - gap),
  ] {
    errors = max(0.0, distance) / error

    // With too few events to approximate, a boundary is taken to be rejected every time.
    if not (is_tested and one_event * (1.0 + z + errors) <= 0.5) { continue }

    allowance = one_event * (1.0 + (z + errors).powi(2) / 4.0)
    missed += normal_tail(errors - z + allowance)
  }

  // Missing both boundaries is counted twice, which only matters where the power is nearly 0.
  max(alpha, 1.0 - missed)
}
