// The power of the t tests, which are for means and for every clustered study.

part of samplesize

fn Study.t_test_power(self, difference: F64, enrolled: Groups) -> Power {
  match @aim {
    :difference => steady(@unshifted_chance(difference, enrolled))
    :non_inferiority(_) => steady(@shifted_chance(difference, enrolled))
    // A small study can show equivalence by a lucky estimate of its error, more often than a larger
    // one does.
    :equivalence => unsteady(@shifted_chance(difference, enrolled))
  }
}

// Returns a power that no groups pass, from the `fewest` enrolled through the `most`.
fn Study.t_test_bound(self, difference: F64, fewest: Groups, most: Groups) -> F64 {
  if @aim != :equivalence { return 1.0 }  // A steady power's ceiling leaves no sizes to skip.

  // The standard error never grows with a group, so the largest groups' serves for them all.
  (lower, upper) = @noncentralities(difference, most)
  student.joint_bound(lower, upper, @degrees(fewest), @degrees(most), @tail_alpha())
}

fn Study.degrees(self, enrolled: Groups) -> Int { @units(enrolled).total() - 2 }

// Returns the standard error that the difference would have if the observations were independent,
// or the one that it would have if the groups were one population, if that's larger. The test has
// to estimate the error, and planning for the true one alone overstates its power.
fn Study.standard_error(self, a: Arm, b: Arm) -> F64 {
  (spread_a, spread_b) = (@variance(a.mean).sqrt(), @variance(b.mean).sqrt())
  (root_a, root_b) = (F64(a.size).sqrt(), F64(b.size).sqrt())
  actual = (spread_a / root_a).hypot(spread_b / root_b)
  if actual == 0.0 { return 0.0 }  // Outcomes that never vary leave nothing to estimate.

  // The overall proportion has the variance within the groups, and also that between them.
  within = (spread_a / root_b).hypot(spread_b / root_a)
  between = if @outcome is :proportions(_) { (a.mean - b.mean) / root_a.hypot(root_b) } else { 0.0 }
  max(actual, within.hypot(between))
}

// Returns the variance of an unclustered observation with this expected value.
fn Study.variance(self, mean: F64) -> F64 {
  match @outcome {
    :means(_) => 1.0
    :proportions(_) => mean * (1.0 - mean)
    :rates(_, _) => mean
  }
}

// Returns what clustering multiplies the variance of a group's mean by.
fn Study.design_effect(self) -> F64 {
  correlation = @clusters?.correlation else 0.0

  // This is 1 plus the correlation for each other member of an observation's cluster that's
  // expected to stay. That also covers the uneven clusters which random dropouts leave.
  shared = 1.0 + F64(@cluster_size() - 1) * (1.0 - @dropout) * correlation

  // Counts are Poisson within a cluster, and the differences between clusters come on top.
  if @outcome is :rates(_, _) { shared / (1.0 - correlation) } else { shared }
}

// Returns the power to detect a difference.
fn Study.unshifted_chance(self, difference: F64, enrolled: Groups) -> F64 {
  (control, treatment) = @arms(difference, enrolled)
  usual = @usual_chance(control, treatment, enrolled)
  if not (@is_approximated() and @has_few_clusters(enrolled)) { return usual }
  min(usual, @few_clusters_chance(control, treatment, enrolled))
}

fn Study.usual_chance(self, control: Arm, treatment: Arm, enrolled: Groups) -> F64 {
  effect = (treatment.mean - control.mean).abs()
  error = @standard_error(control, treatment) * @design_effect().sqrt()
  noncentrality = if effect == 0.0 { 0.0 } else { effect / error }  // The error can be 0 too.
  student.power(noncentrality, @degrees(enrolled), @tail_alpha())
}

// The next three constants come from simulating the test. A group of this many clusters has few at
// any level.
const max_few_clusters = 6

// A stricter level leans harder on the test's estimate of its error. So a group also has few with
// up to this many clusters, times the natural log of 1 over the one-sided level.
const few_clusters_per_log_level = 2.0

// Whole counts cost up to about this much of an event, in the smaller group.
const whole_count_allowance = 0.4

fn Study.has_few_clusters(self, enrolled: Groups) -> Bool {
  fewest = @units(enrolled).smaller()
  fewest <= max_few_clusters or F64(fewest) <= few_clusters_per_log_level * -@tail_alpha().ln()
}

// Returns a more cautious power for clustered proportions or rates. The usual one takes the groups
// to vary alike and their counts to be smooth, and with few clusters that overstates it.
fn Study.few_clusters_chance(self, control: Arm, treatment: Arm, enrolled: Groups) -> F64 {
  largest = max(@variance(control.mean), @variance(treatment.mean))
  if largest == 0.0 { return 1.0 }  // Outcomes that never vary leave nothing to estimate.

  // The variances are shares of the larger, so that tiny ones can be squared.
  control_variance = @variance(control.mean) / largest
  treatment_variance = @variance(treatment.mean) / largest
  true_variance = control_variance / F64(control.size) + treatment_variance / F64(treatment.size)

  // The groups' degrees of freedom are kept in the enrolled ratio, or else rounding heavy dropouts
  // could give a larger study less power.
  (fewest, smaller) = (F64(@units(enrolled).smaller()), F64(enrolled.smaller()))
  control_degrees = fewest * F64(enrolled.control) / smaller - 1.0
  treatment_degrees = fewest * F64(enrolled.treatment) / smaller - 1.0

  // The test pools the groups' sums of squares, and scales that to the difference's variance. The
  // error is the one that it expects, or the true one if that's larger.
  control_squares = control_degrees * control_variance
  treatment_squares = treatment_degrees * treatment_variance
  variance_per_square =
    (1.0 / F64(control.size) + 1.0 / F64(treatment.size)) / (control_degrees + treatment_degrees)
  squares = max(control_squares + treatment_squares, true_variance / variance_per_square)
  error = (squares * variance_per_square * @design_effect()).sqrt() * largest.sqrt()

  // A group that varies less does less to steady the test's estimate of that error.
  satterthwaite_degrees = squares * squares
    / (control_squares * control_variance + treatment_squares * treatment_variance)

  one_event = @design_effect() / F64(min(control.size, treatment.size))
  effect = max(0.0, (treatment.mean - control.mean).abs() - whole_count_allowance * one_event)
  student.uneven_power(effect / error, @degrees(enrolled), satterthwaite_degrees, @tail_alpha())
}

// Returns the power of the t tests that are shifted to the boundaries.
fn Study.shifted_chance(self, difference: F64, enrolled: Groups) -> F64 {
  (lower, upper) = @noncentralities(difference, enrolled)
  degrees = @degrees(enrolled)
  if @aim == :equivalence {
    return student.joint_power(lower, upper, degrees, @tail_alpha())
  }

  student.power(if @aim.has_lower() { lower } else { upper }, degrees, @tail_alpha())
}

// Returns how many standard errors the difference is above the lower boundary, and below the upper.
fn Study.noncentralities(self, difference: F64, enrolled: Groups) -> (F64, F64) {
  error = @shifted_error(difference, enrolled)
  if error == 0.0 { return (0.0, 0.0) }  // That takes a margin whose events round to 0.
  (@plus_margin(difference) / error, @plus_margin(-difference) / error)
}

fn Study.shifted_error(self, difference: F64, enrolled: Groups) -> F64 {
  (control, treatment) = @arms(difference, enrolled)
  var error = @standard_error(control, treatment)
  if @outcome is not :means(_) {
    error = max(error, score.expected_error(@hypothesis(), control, treatment))
  }

  error * @design_effect().sqrt()
}

// Adding before scaling keeps the digits of a difference that's close to a boundary, but can
// overflow.
fn Study.plus_margin(self, difference: F64) -> F64 {
  margin = @margin else 0.0
  sum = difference + margin
  if sum.is_finite() { @scaled(sum) } else { @scaled(difference) + @scaled(margin) }
}
