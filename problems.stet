// Why a question has no answer.

part of samplesize

pub type Problem = invalid(Input)

// Something that a caller gives, and the rule that it has to meet.
pub table Input      | rule: Str {
  standard_deviation | "the standard deviation must be positive and finite"
  difference         | "the difference must be finite"
  alpha              | "alpha must be at least 1e-100 and below 0.5"
  groups             | "each group must have an observation, and the total can't pass 10^12"
}

pub Problem is Shown {
  fn text(self) -> Text {
    match self {
      :invalid(input) => input.rule
    }
  }
}
