// Which inputs make no sense. Only claims use this. It shares no helper or limit with the checks in
// study.stet, so a slip in those can't change it too.

part of samplesize

// What a call was given. Only some calls take each of the optional ones.
spec data Given {
  study: Study,
  difference: F64? = none,
  total: Int? = none,
  minimum: Int? = none,
  groups: Groups? = none,
  // Whether the call answers with a plan, which has to reach the target.
  is_planning: Bool = false,
  seeks_effect: Bool = false,
  seeks_margin: Bool = false,
}

spec fn Given.makes_sense(self) -> Bool {
  every input: Input { not @breaks(input) }
}

// Whether the rule that's named by `input` is broken.
spec fn Given.breaks(self, input: Input) -> Bool {
  study = @study
  match input {
    :standard_deviation => study.outcome is :means(deviation) and not is_positive(deviation)
    :difference => study.outcome is :means(_) and @difference is some(gap) and not gap.is_finite()
    :control_proportion => study.outcome is :proportions(control) and not 0.0 <= control <= 1.0
    :treatment_proportion => study.outcome is :proportions(control)
      and @difference is some(gap)
      and not 0.0 <= control + gap <= 1.0
    :control_rate => study.outcome is :rates(control, _) and not is_rate(control)
    :treatment_rate => study.outcome is :rates(control, _)
      and @difference is some(gap)
      and not is_rate(control + gap)
    :exposure => study.outcome is :rates(_, exposure) and not is_positive(exposure)
    :alpha => not 1e-100 <= study.alpha < 0.5
      or (@is_planning and is_approximate(study) and one_sided_level(study) > 0.1)
    :target_power => not study.alpha < study.target_power < 1.0
      or (@is_planning and is_approximate(study) and study.target_power < 0.7)
    :ratio => not are_two_sizes(study.ratio.control, study.ratio.treatment)
    :cluster_size => study.clusters is some(clusters)
      and (clusters.size < 1 or is_too_large(clusters, study.ratio))
    :correlation => study.clusters is some(clusters) and not 0.0 <= clusters.correlation < 1.0
    :dropout => not 0.0 <= study.dropout < 1.0
    :total => @total is some(total) and not is_size(total)
    :minimum => @minimum is some(minimum) and not is_size(minimum)
    :groups => @groups is some(groups) and not are_two_sizes(groups.control, groups.treatment)
    :whole_clusters => @groups is some(groups) and not are_whole_clusters(study, groups)
    :margin => match study.margin {
      some(margin) => not is_allowed_margin(study, margin)
      none => study.aim is not :difference and not @seeks_margin
    }
    :aim => if study.aim is :difference { @seeks_margin } else { @seeks_effect }
  }
}

spec fn is_allowed_margin(study: Study, margin: F64) -> Bool {
  is_positive(margin) and match study.aim {
    :difference => false
    :non_inferiority(:higher) => has_room_below(study.outcome, margin)
    :non_inferiority(:lower) => has_room_above(study.outcome, margin)
    :equivalence => has_room_below(study.outcome, margin) and has_room_above(study.outcome, margin)
  }
}

spec fn has_room_below(outcome: Outcome, margin: F64) -> Bool {
  match outcome {
    :means(_) => true
    :proportions(control) | :rates(control, _) => control > margin
  }
}

spec fn has_room_above(outcome: Outcome, margin: F64) -> Bool {
  not (outcome is :proportions(control) and not control + margin < 1.0)
}

spec fn is_approximate(study: Study) -> Bool {
  do_clusters_matter(study) and study.outcome is not :means(_)
}

spec fn one_sided_level(study: Study) -> F64 {
  if study.sides is :one { study.alpha } else { study.alpha / 2.0 }
}

spec fn is_positive(number: F64) -> Bool { number.is_finite() and number > 0.0 }
spec fn is_rate(number: F64) -> Bool { number.is_finite() and number >= 0.0 }
spec fn is_size(count: Int) -> Bool { 1 <= count <= 1_000_000_000_000 }
spec fn are_two_sizes(a: Int, b: Int) -> Bool { is_size(a) and is_size(b) and is_size(a + b) }

// Whether one round of the ratio, in its lowest terms, takes too many observations.
spec fn is_too_large(clusters: Clusters, ratio: Ratio) -> Bool {
  if not are_two_sizes(ratio.control, ratio.treatment) { return false }

  divisor = ratio.control.gcd(ratio.treatment)
  not is_size(clusters.size * (ratio.control / divisor + ratio.treatment / divisor))
}

spec fn are_whole_clusters(study: Study, groups: Groups) -> Bool {
  clusters = study.clusters else return true
  clusters.size >= 1
    and groups.control % clusters.size == 0
    and groups.treatment % clusters.size == 0
}
