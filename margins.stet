// The boundaries of a study that has a margin, and the chance of rejecting them.

part of samplesize

// The lower boundary is a difference of minus the margin, and the upper one is plus the margin.
fn Aim.has_lower(self) -> Bool { self is :non_inferiority(:higher) | :equivalence }
fn Aim.has_upper(self) -> Bool { self is :non_inferiority(:lower) | :equivalence }

// Only the end of the range that a boundary moves toward is tested, since a tiny margin can be lost
// in rounding when it's added to a control that's at the other end.
fn Study.allows_margin(self, margin: F64) -> Bool {
  if @aim == :difference or not (margin > 0.0 and margin.is_finite()) { return false }

  match @outcome {
    :means(_) => true
    :proportions(control) => (not @aim.has_lower() or margin < control)
      and (not @aim.has_upper() or control + margin < 1.0)
    :rates(control, _) => not @aim.has_lower() or margin < control
  }
}

// Returns the boundary that the difference is on or beyond, if there is one.
fn Study.crossed_boundary(self, difference: F64) -> F64? {
  margin = try @margin
  if @aim.has_lower() and not (difference > -margin) { return -margin }
  if @aim.has_upper() and not (difference < margin) { return margin }
  none
}

// This is the least float above 0.
const least_margin = 5e-324

fn Study.with_margin(self, margin: F64) -> Study { Study { ..self, margin } }

// Whether these groups reach the target. A false pass doesn't count, however likely it is.
fn Study.is_shown(self, difference: F64, enrolled: Groups) -> Bool {
  @crossed_boundary(difference) is none and @chance(difference, enrolled).actual >= @target_power
}

// Returns how far the difference is inside the nearest boundary, in the units of `mean_at`.
fn Study.clearance(self, difference: F64) -> F64 {
  toward = match @aim {
    :non_inferiority(:higher) => -difference
    :non_inferiority(:lower) => difference
    :equivalence | :difference => difference.abs()
  }

  @scaled((@margin else 0.0) - toward)
}

fn Study.hypothesis(self) -> Hypothesis {
  Hypothesis {
    can_recur: @outcome is :rates(_, _),
    margin: @scaled(@margin else 0.0),
    has_lower: @aim.has_lower(),
    has_upper: @aim.has_upper(),
  }
}

// Returns the power of the t tests that are shifted to the boundaries.
fn Study.shifted_t_chance(self, difference: F64, enrolled: Groups) -> F64 {
  (lower, upper) = @noncentralities(difference, enrolled)
  degrees = @degrees(enrolled)
  if @aim == :equivalence {
    return student.joint_power(lower, upper, degrees, @tail_alpha())
  }

  student.power(if @aim.has_lower() { lower } else { upper }, degrees, @tail_alpha())
}

// The standard error never grows with a group, so the largest groups' serves for them all.
fn Study.joint_t_bound(self, difference: F64, fewest: Groups, most: Groups) -> F64 {
  (lower, upper) = @noncentralities(difference, most)
  student.joint_bound(lower, upper, @degrees(fewest), @degrees(most), @tail_alpha())
}

fn Study.score_bound(self, control: Arms, treatment: Arms) -> F64 {
  quick = score.normal_bound(@hypothesis(), control, treatment, @tail_alpha())
  if quick < @target_power { return quick }
  score.counted_bound(@hypothesis(), control, treatment, @tail_alpha())
}

fn Study.degrees(self, enrolled: Groups) -> Int { @units(enrolled).total() - 2 }

// Returns how many standard errors the difference is above the lower boundary, and below the upper.
fn Study.noncentralities(self, difference: F64, enrolled: Groups) -> (F64, F64) {
  error = @shifted_error(difference, enrolled)
  if error == 0.0 { return (0.0, 0.0) }  // That takes a margin whose events round to 0.
  (@plus_margin(difference) / error, @plus_margin(-difference) / error)
}

fn Study.shifted_error(self, difference: F64, enrolled: Groups) -> F64 {
  (control, treatment) = @arms(difference, enrolled)
  var error = @standard_error(control, treatment)
  if @outcome is not :means(_) {
    error = max(error, score.expected_error(@hypothesis(), control, treatment))
  }

  error * @design_effect().sqrt()
}

// Adding before scaling keeps the digits of a difference that's close to a boundary, but can
// overflow.
fn Study.plus_margin(self, difference: F64) -> F64 {
  margin = @margin else 0.0
  sum = difference + margin
  if sum.is_finite() { @scaled(sum) } else { @scaled(difference) + @scaled(margin) }
}

// Puts a difference or a margin in the units of `mean_at`.
fn Study.scaled(self, gap: F64) -> F64 {
  match @outcome {
    :means(deviation) => gap / deviation
    :proportions(_) => gap
    :rates(_, exposure) => gap * exposure
  }
}
