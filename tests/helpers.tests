import samplesize { Aim, Clusters, Groups, Ratio, Study }

// A study of means whose differences are in standard deviations.
pub const means = Study { outcome: :means(standard_deviation: 1.0) }

// A study of means whose differences are in points of a score.
pub const scores = Study { outcome: :means(standard_deviation: 10.0) }

pub fn proportions(control: F64) -> Study { Study { outcome: :proportions(control) } }

pub fn rates(control: F64, exposure: F64 = 1.0) -> Study {
  Study { outcome: :rates(control, exposure) }
}

pub type Kind = mean | proportion | rate

// A proportion near 1 is as rare as one near 0, since what varies is how often it fails.
pub type RareKind = rate | proportion | proportion_near_one

// Returns a study whose control has events this often, or failures if it's near 1.
pub fn RareKind.study(self, rarer: F64) -> Study {
  match self {
    :rate => rates(rarer)
    :proportion => proportions(rarer)
    :proportion_near_one => proportions(1.0 - rarer)
  }
}

pub fn groups(control: Int, treatment: Int) -> Groups { Groups { control, treatment } }

pub fn ratio(control: Int, treatment: Int) -> Ratio { Ratio { control, treatment } }

// The package has its own way to do this, which the tests mustn't lean on.
pub fn lowest_terms(shares: Ratio) -> Ratio {
  divisor = shares.control.gcd(shares.treatment)
  ratio(shares.control / divisor, shares.treatment / divisor)
}

pub fn clustered(study: Study, size: Int, correlation: F64) -> Study {
  Study { ..study, clusters: Clusters { size, correlation } }
}

pub const higher = Aim.non_inferiority(:higher)
pub const lower = Aim.non_inferiority(:lower)

// The aims that have a margin, for a test to draw from.
pub table Goal | aim: Aim {
  not_lower    | higher
  not_higher   | lower
  equivalent   | Aim.equivalence
}

pub fn aimed(study: Study, aim: Aim, margin: F64) -> Study { Study { ..study, aim, margin } }

// Clustered proportions and rates aren't planned for a target under 70%, or a one-sided level over
// 0.1. This brings those within the limits.
pub fn plannable(study: Study) -> Study {
  clusters = study.clusters else return study
  is_limited = match study.outcome {
    :means(_) => false
    :proportions(_) => clusters.size > 1
    :rates(_, _) => clusters.size > 1 or clusters.correlation > 0.0
  }

  if not is_limited { return study }

  Study {
    ..study,
    target_power: max(study.target_power, 0.7),
    alpha: min(study.alpha, if study.sides == :one { 0.1 } else { 0.2 }),
  }
}
