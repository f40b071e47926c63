// Works out how many observations a study of two groups needs, or the smallest effect that it can
// detect.

pub module

part study, problems, model

import ./chance/student

// Returns the chance that a study which enrolls these groups detects the difference, which is the
// treatment's value minus the control's.
pub fn power(study: Study, difference: F64, groups: Groups) -> F64 fails Problem {
  study.check()
  study.check_difference(difference)
  check_groups(groups)
  study.chance(difference, groups)
}
