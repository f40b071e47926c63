// Shows that counting in steps skips no groups that the design allows.

part of samplesize

// Two pairs, as `first` and `second` times one smaller pair.
spec data Common { control: Int, treatment: Int, first: Int, second: Int }

// Runs Euclid's algorithm on the pairs a:b and c:d, which are in the same ratio.
spec fn common_pair(a: Int, b: Int, c: Int, d: Int) -> Common {
  require a >= 1, b >= 1, c * b == d * a
  decreases a + b

  claim result.first >= 1 and result.control >= 1 and result.treatment >= 1
  claim a == result.control * result.first and b == result.treatment * result.first
  claim c == result.control * result.second and d == result.treatment * result.second

  if a == b {
    return Common { control: 1, treatment: 1, first: a, second: c }
  }

  if a > b {
    rest = common_pair(a - b, b, c - d, d)
    Common { ..rest, control: rest.control + rest.treatment }
  } else {
    rest = common_pair(a, b - a, c, d - c)
    Common { ..rest, treatment: rest.control + rest.treatment }
  }
}

// A pair that's in a ratio is a multiple of the ratio's lowest terms.
proof fn is_multiple_of_lowest_terms(ratio: Ratio, control: Int, treatment: Int) {
  require ratio.control >= 1, ratio.treatment >= 1, control >= 1
  require control * ratio.treatment == treatment * ratio.control

  spec divisor = ratio.control.gcd(ratio.treatment)
  spec a = ratio.control / divisor
  spec b = ratio.treatment / divisor

  claim a >= 1 and b >= 1 and control == a * (control / a) and treatment == b * (control / a)

  common = common_pair(ratio.control, ratio.treatment, control, treatment)

  // Any common divisor divides the greatest one.
  prove divisor % common.first == 0
  scale = divisor / common.first
  prove divisor == scale * common.first
  prove ratio.control == a * divisor and ratio.treatment == b * divisor
  prove control == (scale * common.second) * a
  prove treatment == (scale * common.second) * b
}

proof fn is_whole_steps(study: Study, step: Groups, groups: Groups) {
  require has_design(study), follows_design(study, groups)
  require step.control == study.ratio.in_lowest_terms().control * study.cluster_size()
  require step.treatment == study.ratio.in_lowest_terms().treatment * study.cluster_size()

  claim is_multiple(groups, step)

  size = study.clusters?.size else 1
  (control, treatment) = (groups.control / size, groups.treatment / size)
  prove groups.control == control * size and groups.treatment == treatment * size
  is_multiple_of_lowest_terms(study.ratio, control, treatment)
}
