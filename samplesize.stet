// Works out how many observations a study of two groups needs, or the smallest effect that it can
// detect.

pub module

part study, answers, notes, problems, allocation, model, curve

import ./chance/exact { Arm, Power }
import ./chance/student
import ./search/sizes

// How far `plan` searches unless it's told otherwise.
pub const default_max_total = 100_000_000

// Returns the smallest study that detects the difference with the target power. The difference is
// the treatment's value minus the control's. It fails as `:unreachable` if no study of at most
// `max_total` observations will do.
pub fn plan(study: Study, difference: F64, max_total: Int = default_max_total) -> Plan
    fails Problem {
  study.check()
  study.check_difference(difference)
  demand(1 <= max_total <= max_count, :total)
  if difference == 0.0 { fail :unreachable(:no_difference) }

  allowed = study.steps_within(max_total)
  countable = study.countable_steps(difference)
  last = min(allowed, countable)
  found = sizes.smallest(
    last,
    reaches: steps => study.chance(difference, study.groups_at(steps)).actual >= study.target_power,
    is_hopeless: steps => study.chance(difference, study.groups_at(steps)).ceiling
      < study.target_power,
  )
  steps = found else {
    if last < allowed { fail :too_many_events }
    fail :unreachable(:size_limit(study.point_at(difference, last)))
  }

  study.plan_at(difference, steps, countable)
}

// Returns the chance that a study which enrolls these groups detects the difference. The groups
// needn't be in the study's ratio, but they have to be whole clusters.
pub fn power(study: Study, difference: F64, groups: Groups) -> F64 fails Problem {
  study.check()
  study.check_difference(difference)
  study.check_groups(groups)
  if groups.total() > study.countable_total(difference) { fail :too_many_events }
  study.chance(difference, groups).actual
}
