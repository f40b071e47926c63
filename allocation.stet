// The group sizes that a study's design allows. They're the multiples of one step.

part of samplesize

fn Ratio.in_lowest_terms(self) -> Ratio {
  divisor = @control.gcd(@treatment)
  Ratio { control: @control / divisor, treatment: @treatment / divisor }
}

fn Ratio.total(self) -> Int { @control + @treatment }

fn Study.cluster_size(self) -> Int { @clusters?.size else 1 }

// Clusters of one are just observations, unless their correlation adds to the variance of a count.
fn Study.is_clustered(self) -> Bool {
  clusters = @clusters else return false
  clusters.size > 1 or (@outcome is :rates(_, _) and clusters.correlation > 0.0)
}

fn Study.cluster_counts(self, groups: Groups) -> Groups {
  Groups {
    control: groups.control / @cluster_size(),
    treatment: groups.treatment / @cluster_size(),
  }
}

// Returns the smallest groups of whole clusters that are in the study's ratio.
fn Study.step(self) -> Groups {
  claim if has_design(self) { follows_design(self, result) }

  // The design allows nothing between one multiple and the next.
  claim if has_design(self) {
    every groups: Groups {
      if follows_design(self, groups) { is_multiple(groups, result) }
    }
  }

  Ratio { control, treatment } = @ratio.in_lowest_terms()
  step = Groups { control: control * @cluster_size(), treatment: treatment * @cluster_size() }
  prove every groups: Groups {
    if has_design(self) and follows_design(self, groups) { is_multiple(groups, step) }
  } by {
    is_whole_steps(self, step, groups)
  }

  step
}

fn Study.groups_at(self, steps: Int) -> Groups {
  claim if has_design(self) and steps >= 1 { follows_design(self, result) }
  claim result.control + result.treatment == steps * stride(self)

  step = @step()
  Groups { control: step.control * steps, treatment: step.treatment * steps }
}

// Returns how many steps fit in a total, which is at least one.
fn Study.steps_within(self, total: Int) -> Int fails Problem {
  claim if succeeds and has_design(self) {
    every steps in 1..=result { fits_design(self, @groups_at(steps), total) }
  }

  claim if succeeds and has_design(self) {
    result * stride(self) <= total < (result + 1) * stride(self)
  }

  claim if succeeds and has_design(self) { is_largest(self, @groups_at(result), total) }
  claim if fails and has_design(self) { is_no_room(self, total) and is_smallest(self, @step()) }

  step = @step()
  if total < step.total() { fail :unreachable(:no_room(step)) }
  total / step.total()
}

// Returns the most steps that fit in a total, if they leave enough to run the test.
fn Study.testable_steps(self, total: Int) -> Int fails Problem {
  steps = @steps_within(total)
  groups = @groups_at(steps)
  if not @can_test(groups) { fail :unreachable(:too_few(groups)) }
  steps
}

// Returns the most steps whose power can be worked out.
fn Study.countable_steps(self, difference: F64) -> Int {
  claim if has_design(self) {
    result * stride(self) <= @countable_total(difference) < (result + 1) * stride(self)
  }

  @countable_total(difference) / @step().total()
}

// Returns what's left of the enrolled groups after their expected dropouts.
fn Study.analyzed(self, enrolled: Groups) -> Groups {
  Groups {
    control: remaining(enrolled.control, @dropout),
    treatment: remaining(enrolled.treatment, @dropout),
  }
}

// Whether each group has at least `minimum` observations left to analyze.
fn Study.meets_minimum(self, enrolled: Groups, minimum: Int) -> Bool {
  require is_valid_pair(enrolled.control, enrolled.treatment)
  require 1 <= minimum <= max_count, 0.0 <= @dropout < 1.0

  claim never panics
  claim result == leaves_enough(self, enrolled, minimum)
  claim result
    == (@analyzed(enrolled).control >= minimum and @analyzed(enrolled).treatment >= minimum)

  @analyzed(enrolled).smaller() >= minimum
}

// Part of a dropout counts as a whole one. But 100 * 0.07 is 7.000000000000001 as a float, and
// that's no reason to lose an eighth.
fn remaining(enrolled: Int, dropout: F64) -> Int {
  claim if is_size(enrolled) and 0.0 <= dropout < 1.0 { is_left_of(result, enrolled, dropout) }
  claim if is_size(enrolled) and 0.0 <= dropout < 1.0 {
    every minimum in 1..=max_count {
      (result >= minimum) == can_spare_dropouts(enrolled, dropout, minimum)
    }
  }

  lost = (F64(enrolled) * dropout * (1.0 - 1e-14)).ceil()
  prove if is_size(enrolled) and 0.0 <= dropout < 1.0 { 0.0 <= lost < F64(enrolled + 1) }
  enrolled - (lost.to_int(0, enrolled) else panic("the dropout was checked to be below 1"))
}
