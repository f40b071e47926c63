// The score test's standard error, which the t test on clustered counts borrows.

part of score

// Returns the largest of the boundaries' standard errors, if each group has its expected count.
pub fn expected_error(null: Hypothesis, control: Arm, treatment: Arm) -> F64 {
  (a, b) = (Sample.expected(control), Sample.expected(treatment))
  lower = if null.has_lower { null.error(b, a) } else { 0.0 }
  upper = if null.has_upper { null.error(a, b) } else { 0.0 }
  max(lower, upper)
}

fn Sample.expected(arm: Arm) -> Sample {
  Sample { size: F64(arm.size), events: F64(arm.size) * arm.mean }
}

// Any study rejects a boundary that's this far away, and a farther one's variance could overflow.
const farthest_margin = 1e150

// Returns the standard error at the likeliest means for which `rival` is ahead by the margin.
fn Hypothesis.error(self, group: Sample, rival: Sample) -> F64 {
  (low, high) = @rarer(group, rival)
  margin = min(@margin, farthest_margin)
  limit = if @can_recur { F64.max_value() } else { 1.0 - margin }
  mean = bisection.first_float(1.0, limit, tried => {
    @slope(low, tried) + @slope(high, tried + margin) <= 0.0
  }) else limit

  // Dividing by the sizes comes last, since a tiny variance would round to 0.
  spread = (@variance(mean) * high.size + @variance(mean + margin) * low.size).sqrt()
  spread / (low.size * high.size).sqrt()
}

// Returns how fast a sample's log likelihood rises with its mean.
fn Hypothesis.slope(self, sample: Sample, mean: F64) -> F64 {
  rising = sample.events / mean
  if @can_recur { return rising - sample.size }

  // With no failures, even a proportion of 1 has a slope.
  failures = sample.size - sample.events
  if failures == 0.0 { rising } else { rising - failures / (1.0 - mean) }
}
