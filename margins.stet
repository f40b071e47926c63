// The boundaries of a study that has a margin, and the chance of rejecting them.

part of samplesize

// The lower boundary is a difference of minus the margin, and the upper one is plus the margin.
fn Aim.has_lower(self) -> Bool { self is :non_inferiority(:higher) | :equivalence }
fn Aim.has_upper(self) -> Bool { self is :non_inferiority(:lower) | :equivalence }

// Only the end of the range that a boundary moves toward is tested, since a tiny margin can be lost
// in rounding when it's added to a control that's at the other end.
fn Study.allows_margin(self, margin: F64) -> Bool {
  if @aim == :difference or not (margin > 0.0 and margin.is_finite()) { return false }

  match @outcome {
    :means(_) => true
    :proportions(control) => (not @aim.has_lower() or margin < control)
      and (not @aim.has_upper() or control + margin < 1.0)
    :rates(control, _) => not @aim.has_lower() or margin < control
  }
}

// Returns the boundary that the difference is on or beyond, if there is one.
fn Study.crossed_boundary(self, difference: F64) -> F64? {
  margin = try @margin
  if @aim.has_lower() and difference <= -margin { return -margin }
  if @aim.has_upper() and difference >= margin { return margin }
  none
}

// Returns how far the difference is inside the nearest boundary, in the units of `mean_at`.
fn Study.clearance(self, difference: F64) -> F64 {
  toward = match @aim {
    :non_inferiority(:higher) => -difference
    :non_inferiority(:lower) => difference
    :equivalence | :difference => difference.abs()
  }

  @scaled((@margin else 0.0) - toward)
}

fn Study.hypothesis(self) -> Hypothesis {
  Hypothesis {
    can_recur: @outcome is :rates(_, _),
    margin: @scaled(@margin else 0.0),
    has_lower: @aim.has_lower(),
    has_upper: @aim.has_upper(),
  }
}

// Returns the power of the t tests that are shifted to the boundaries.
fn Study.shifted_t_chance(self, difference: F64, margin: F64, enrolled: Groups) -> F64 {
  error = @shifted_error(difference, enrolled)
  lower = @noncentrality(difference, margin, error)
  upper = @noncentrality(-difference, margin, error)
  degrees = @units(enrolled).total() - 2
  if @aim == :equivalence {
    return student.joint_power(lower, upper, degrees, @tail_alpha())
  }

  student.power(if @aim.has_lower() { lower } else { upper }, degrees, @tail_alpha())
}

fn Study.shifted_error(self, difference: F64, enrolled: Groups) -> F64 {
  (control, treatment) = @arms(difference, enrolled)
  var error = @standard_error(control, treatment)
  if @outcome is not :means(_) {
    error = max(error, score.expected_error(@hypothesis(), control, treatment))
  }

  error * @design_effect().sqrt()
}

// Returns how many standard errors the difference is above minus the margin.
fn Study.noncentrality(self, difference: F64, margin: F64, error: F64) -> F64 {
  if error == 0.0 { return 0.0 }  // That takes a margin whose events round to 0.

  // Adding first keeps the digits of a difference that's close to the boundary, but can overflow.
  sum = difference + margin
  (if sum.is_finite() { @scaled(sum) } else { @scaled(difference) + @scaled(margin) }) / error
}

// Puts a difference or a margin in the units of `mean_at`.
fn Study.scaled(self, gap: F64) -> F64 {
  match @outcome {
    :means(deviation) => gap / deviation
    :proportions(_) => gap
    :rates(_, exposure) => gap * exposure
  }
}
