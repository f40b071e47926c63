// Why a question has no answer.

part of samplesize

pub type Problem =
  | invalid(Input)
  | unreachable(Obstacle)
  // The answer would take counting more than `max_count` events, so it isn't known.
  | too_many_events
  // There's no smallest margin, since the target is reached however small the margin is.
  | every_margin

// What stands between a valid study and its target power.
pub type Obstacle =
  // No size can detect a difference of 0, which is all that a rate of 0 can fall by.
  | no_difference
  // Even the smallest groups that the design allows are more than the total.
  | no_room(smallest: Groups)
  // The total leaves a group empty after dropouts, or leaves a t test one observation or cluster.
  | too_few(Groups)
  // Every size up to the limit falls short.
  | size_limit(largest: Point)
  // Even the largest possible difference falls short.
  | effect_limit(difference: F64, power: F64)
  // The expected difference is on or beyond this boundary, so the study could only pass falsely.
  | beyond_boundary(boundary: F64)
  // Even the largest margin that's allowed falls short, or doesn't clear the expected difference.
  | no_margin
  // There's a plan within the limit, but raising it to the minimum would pass the limit.
  | minimum_limit(minimum: Int, max_total: Int)

// Something that a caller gives, and the rule that it has to meet.
pub table Input        | rule: Str {
  standard_deviation   | "the standard deviation must be positive and finite"
  difference           | "the difference must be finite"
  control_proportion   | "the control's proportion must be from 0 to 1"
  treatment_proportion | "the control's proportion plus the difference must be from 0 to 1"
  control_rate         | "the control's rate must be finite and not negative"
  treatment_rate       | "the control's rate plus the difference must be finite and not negative"
  exposure             | "the exposure must be positive and finite"
  alpha                | "alpha must be at least 1e-100 and below 0.5, and give a one-sided level of at most 0.1 to plan clustered proportions or rates"
  target_power         | "the target power must be above alpha and below 1, and at least 0.7 to plan clustered proportions or rates"
  ratio                | "each part of the ratio must be at least 1, and their sum can't pass 10^12"
  cluster_size         | "a cluster must have an observation, and one round of the ratio can't pass 10^12"
  correlation          | "the intracluster correlation must be at least 0 and below 1"
  dropout              | "the dropout must be at least 0 and below 1"
  total                | "the total must be from 1 to 10^12"
  groups               | "each group must have an observation, and the total can't pass 10^12"
  whole_clusters       | "each group must be a whole number of clusters"
  margin               | "the margin must be positive and finite, keep each boundary's proportion strictly between 0 and 1 or its rate above 0, and be given just for non-inferiority or equivalence"
  aim                  | "the aim must be a difference to find the smallest effect, and non-inferiority or equivalence to find the smallest margin"
  minimum              | "the minimum must be from 1 to 10^12"
}

pub Problem is Shown {
  fn text(self) -> Text {
    match self {
      :invalid(input) => input.rule
      :unreachable(obstacle) => "the target power can't be reached: {obstacle}"
      :too_many_events => "the study would have more than 10^12 events, which is too many to count"
      :every_margin =>
        "there's no smallest margin, since every margin reaches the target power, however small"
    }
  }
}

pub Obstacle is Shown {
  fn text(self) -> Text {
    match self {
      :no_difference => "there's no difference to detect"
      :no_room(smallest) => "the total has no room for the smallest groups, which are {smallest}"
      :too_few(groups) => "{groups} leave too few observations or clusters to run the test"
      :size_limit(largest) =>
        "the largest groups within max_total, {largest.groups}, give {power_text(largest.power)}"
      :effect_limit(difference, power) => "even the largest possible difference, {difference_text(difference)}, gives {power_text(power)}"
      :beyond_boundary(boundary) =>
        "the expected difference is on or beyond the margin's boundary, {difference_text(boundary)}"
      :no_margin => "no margin that's allowed is large enough"
      :minimum_limit(minimum, max_total) =>
        "groups that reach it and leave the minimum of {minimum.with_commas()} to analyze in each "
          + "don't fit within max_total, {max_total.with_commas()}"
    }
  }
}
