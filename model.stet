// Turns a valid study into the chance that its test detects a difference.

part of samplesize

fn Study.test(self) -> Test {
  if @is_clustered() { return :cluster_t }

  match @outcome {
    :means(_) => :student_t
    :proportions(_) => if @aim == :difference { :fisher_exact } else { :proportion_score }
    :rates(_, _) => if @aim == :difference { :conditional_poisson } else { :rate_score }
  }
}

fn Study.has_score_test(self) -> Bool { @test() is :proportion_score | :rate_score }

// Clustered counts have no exact test, so they're treated as normal.
fn Study.is_approximated(self) -> Bool { @is_clustered() and @outcome is not :means(_) }

fn Study.point_at(self, difference: F64, steps: Int) -> Point {
  groups = @groups_at(steps)
  Point { groups, power: @chance(difference, groups).actual }
}

// Returns how many independent units the test compares: clusters, or else observations.
fn Study.units(self, enrolled: Groups) -> Groups {
  spec left = @analyzed(enrolled)
  spec size = @clusters?.size else 1

  // The test is never credited with a cluster that wasn't enrolled, or that can't have anyone left.
  claim result.control <= left.control and result.treatment <= left.treatment
  claim if follows_design(self, enrolled) {
    result.control * size <= enrolled.control and result.treatment * size <= enrolled.treatment
  }

  // Dropouts can't leave more clusters than observations.
  (clusters, analyzed) = (@cluster_counts(enrolled), @analyzed(enrolled))
  Groups {
    control: min(clusters.control, analyzed.control),
    treatment: min(clusters.treatment, analyzed.treatment),
  }
}

// A t test needs two units in each group, since one shows nothing of its group's spread.
fn Study.can_test(self, enrolled: Groups) -> Bool {
  @units(enrolled).smaller() >= if @test() is :student_t | :cluster_t { 2 } else { 1 }
}

// Only a significant result in the direction of the difference counts as detecting it. With a
// margin, this is the chance of rejecting every boundary.
fn Study.chance(self, difference: F64, enrolled: Groups) -> Power {
  if not @can_test(enrolled) { return steady(0.0) }

  (control, treatment) = @arms(difference, enrolled)
  match @test() {
    :fisher_exact => exact.fisher(control, treatment, @tail_alpha())
    :conditional_poisson => exact.poisson(control, treatment, @tail_alpha())
    :proportion_score | :rate_score =>
      unsteady(score.power(@hypothesis(), control, treatment, @tail_alpha()))
    :student_t | :cluster_t => match @aim {
      :difference => steady(@t_test_chance(control, treatment, enrolled))
      :non_inferiority(_) => steady(@shifted_t_chance(difference, enrolled))
      // A small study can show equivalence by a lucky estimate of its error, more often than a
      // larger one does.
      :equivalence => unsteady(@shifted_t_chance(difference, enrolled))
    }
  }
}

// Returns what's left of the control and the treatment, with their expected values.
fn Study.arms(self, difference: F64, enrolled: Groups) -> (Arm, Arm) {
  analyzed = @analyzed(enrolled)
  (
    Arm { size: analyzed.control, mean: @mean_at(0.0) },
    Arm { size: analyzed.treatment, mean: @mean_at(difference) },
  )
}

// Returns a power that no groups pass, from the `fewest` enrolled through the `most`.
fn Study.chance_bound(self, difference: F64, fewest: Groups, most: Groups) -> F64 {
  if not @can_test(fewest) { return 1.0 }

  (from, through) = (@analyzed(fewest), @analyzed(most))
  control = Arms { fewest: from.control, most: through.control, mean: @mean_at(0.0) }
  treatment = Arms { fewest: from.treatment, most: through.treatment, mean: @mean_at(difference) }
  match @test() {
    :fisher_exact => exact.fisher_bound(control, treatment, @tail_alpha())
    :conditional_poisson => exact.poisson_bound(control, treatment, @tail_alpha())
    :proportion_score | :rate_score => @score_bound(control, treatment)
    :student_t | :cluster_t if @aim == :equivalence => @joint_t_bound(difference, fewest, most)
    :student_t | :cluster_t => 1.0  // Their ceilings leave no sizes to skip.
  }
}

// A power that never falls as a study grows is its own ceiling.
fn steady(power: F64) -> Power { Power { actual: power, ceiling: power } }

// This is for a power that says nothing about the smaller sizes.
fn unsteady(power: F64) -> Power { Power { actual: power, ceiling: 1.0 } }

fn Study.tail_alpha(self) -> F64 {
  match @sides {
    :one => @alpha
    :two => @alpha / 2.0
  }
}

fn Study.t_test_chance(self, control: Arm, treatment: Arm, enrolled: Groups) -> F64 {
  effect = (treatment.mean - control.mean).abs()
  error = @standard_error(control, treatment) * @design_effect().sqrt()
  noncentrality = if effect == 0.0 { 0.0 } else { effect / error }  // The error can be 0 too.
  usual = student.power(noncentrality, @degrees(enrolled), @tail_alpha())
  if not (@is_approximated() and @has_few_clusters(enrolled)) { return usual }
  min(usual, @few_clusters_chance(control, treatment, enrolled))
}

// Returns the expected value of one observation, in a group that's this far from the control. A
// mean is counted from the control's, in standard deviations.
fn Study.mean_at(self, difference: F64) -> F64 {
  match @outcome {
    :means(deviation) => difference / deviation
    :proportions(control) => control + difference
    :rates(control, exposure) => (control + difference) * exposure
  }
}

// Returns the standard error that the difference would have if the observations were independent,
// or the one that it would have if the groups were one population, if that's larger. The test has
// to estimate the error, and planning for the true one alone overstates its power.
fn Study.standard_error(self, a: Arm, b: Arm) -> F64 {
  (spread_a, spread_b) = (@variance(a.mean).sqrt(), @variance(b.mean).sqrt())
  (root_a, root_b) = (F64(a.size).sqrt(), F64(b.size).sqrt())
  actual = (spread_a / root_a).hypot(spread_b / root_b)
  if actual == 0.0 { return 0.0 }  // Outcomes that never vary leave nothing to estimate.

  // The overall proportion has the variance within the groups, and also that between them.
  within = (spread_a / root_b).hypot(spread_b / root_a)
  between = if @outcome is :proportions(_) { (a.mean - b.mean) / root_a.hypot(root_b) } else { 0.0 }
  max(actual, within.hypot(between))
}

// Returns the variance of an unclustered observation with this expected value.
fn Study.variance(self, mean: F64) -> F64 {
  match @outcome {
    :means(_) => 1.0
    :proportions(_) => mean * (1.0 - mean)
    :rates(_, _) => mean
  }
}

// Returns what clustering multiplies the variance of a group's mean by.
fn Study.design_effect(self) -> F64 {
  correlation = @clusters?.correlation else 0.0

  // This is 1 plus the correlation for each other member of an observation's cluster that's
  // expected to stay. That also covers the uneven clusters which random dropouts leave.
  shared = 1.0 + F64(@cluster_size() - 1) * (1.0 - @dropout) * correlation

  // Counts are Poisson within a cluster, and the differences between clusters come on top.
  if @outcome is :rates(_, _) { shared / (1.0 - correlation) } else { shared }
}
