// Turns a valid study into the chance that its test detects a difference.

part of samplesize

fn Study.test(self) -> Test {
  if @is_clustered() { return :cluster_t }

  match @outcome {
    :means(_) => :student_t
    :proportions(_) => if @aim == :difference { :fisher_exact } else { :proportion_score }
    :rates(_, _) => if @aim == :difference { :conditional_poisson } else { :rate_score }
  }
}

fn Study.has_score_test(self) -> Bool { @test() is :proportion_score | :rate_score }

// Clustered counts have no exact test, so they're treated as normal.
fn Study.is_approximated(self) -> Bool { @is_clustered() and @outcome is not :means(_) }

fn Study.point_at(self, difference: F64, steps: Int) -> Point {
  groups = @groups_at(steps)
  Point { groups, power: @chance(difference, groups).actual }
}

// Returns how many independent units the test compares: clusters, or else observations.
fn Study.units(self, enrolled: Groups) -> Groups {
  spec left = @analyzed(enrolled)
  spec size = @clusters?.size else 1

  // The test is never credited with a cluster that wasn't enrolled, or that can't have anyone left.
  claim result.control <= left.control and result.treatment <= left.treatment
  claim if follows_design(self, enrolled) {
    result.control * size <= enrolled.control and result.treatment * size <= enrolled.treatment
  }

  // Dropouts can't leave more clusters than observations.
  (clusters, analyzed) = (@cluster_counts(enrolled), @analyzed(enrolled))
  Groups {
    control: min(clusters.control, analyzed.control),
    treatment: min(clusters.treatment, analyzed.treatment),
  }
}

// A t test needs two units in each group, since one shows nothing of its group's spread.
fn Study.can_test(self, enrolled: Groups) -> Bool {
  @units(enrolled).smaller() >= if @test() is :student_t | :cluster_t { 2 } else { 1 }
}

// Only a significant result in the direction of the difference counts as detecting it. With a
// margin, this is the chance of rejecting every boundary.
fn Study.chance(self, difference: F64, enrolled: Groups) -> Power {
  if not @can_test(enrolled) { return steady(0.0) }

  (control, treatment) = @arms(difference, enrolled)
  match @test() {
    :fisher_exact => exact.fisher(control, treatment, @tail_alpha())
    :conditional_poisson => exact.poisson(control, treatment, @tail_alpha())
    :proportion_score | :rate_score =>
      unsteady(score.power(@hypothesis(), control, treatment, @tail_alpha()))
    :student_t | :cluster_t => @t_test_power(difference, enrolled)
  }
}

// Returns what's left of the control and the treatment, with their expected values.
fn Study.arms(self, difference: F64, enrolled: Groups) -> (Arm, Arm) {
  analyzed = @analyzed(enrolled)
  (
    Arm { size: analyzed.control, mean: @mean_at(0.0) },
    Arm { size: analyzed.treatment, mean: @mean_at(difference) },
  )
}

// Returns a power that no groups pass, from the `fewest` enrolled through the `most`.
fn Study.chance_bound(self, difference: F64, fewest: Groups, most: Groups) -> F64 {
  if not @can_test(fewest) { return 1.0 }

  (from, through) = (@analyzed(fewest), @analyzed(most))
  control = Arms { fewest: from.control, most: through.control, mean: @mean_at(0.0) }
  treatment = Arms { fewest: from.treatment, most: through.treatment, mean: @mean_at(difference) }
  match @test() {
    :fisher_exact => exact.fisher_bound(control, treatment, @tail_alpha())
    :conditional_poisson => exact.poisson_bound(control, treatment, @tail_alpha())
    :proportion_score | :rate_score => @score_bound(control, treatment)
    :student_t | :cluster_t => @t_test_bound(difference, fewest, most)
  }
}

fn Study.score_bound(self, control: Arms, treatment: Arms) -> F64 {
  quick = score.normal_bound(@hypothesis(), control, treatment, @tail_alpha())
  if quick < @target_power { return quick }
  score.counted_bound(@hypothesis(), control, treatment, @tail_alpha())
}

fn Study.hypothesis(self) -> Hypothesis {
  Hypothesis {
    can_recur: @outcome is :rates(_, _),
    margin: @scaled(@margin else 0.0),
    has_lower: @aim.has_lower(),
    has_upper: @aim.has_upper(),
  }
}

// A power that never falls as a study grows is its own ceiling.
fn steady(power: F64) -> Power { Power { actual: power, ceiling: power } }

// This is for a power that says nothing about the smaller sizes.
fn unsteady(power: F64) -> Power { Power { actual: power, ceiling: 1.0 } }

fn Study.tail_alpha(self) -> F64 {
  match @sides {
    :one => @alpha
    :two => @alpha / 2.0
  }
}

// Returns the expected value of one observation, in a group that's this far from the control. A
// mean is counted from the control's, in standard deviations.
fn Study.mean_at(self, difference: F64) -> F64 {
  match @outcome {
    :means(deviation) => difference / deviation
    :proportions(control) => control + difference
    :rates(control, exposure) => (control + difference) * exposure
  }
}

// Puts a difference or a margin in the units of `mean_at`.
fn Study.scaled(self, gap: F64) -> F64 {
  match @outcome {
    :means(deviation) => gap / deviation
    :proportions(_) => gap
    :rates(_, exposure) => gap * exposure
  }
}
