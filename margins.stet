// The boundaries of a study that has a margin.

part of samplesize

// The lower boundary is a difference of minus the margin, and the upper one is plus the margin.
fn Aim.has_lower(self) -> Bool { self is :non_inferiority(:higher) | :equivalence }
fn Aim.has_upper(self) -> Bool { self is :non_inferiority(:lower) | :equivalence }

// Only the end of the range that a boundary moves toward is tested, since a tiny margin can be lost
// in rounding when it's added to a control that's at the other end.
fn Study.allows_margin(self, margin: F64) -> Bool {
  if @aim == :difference or not (margin > 0.0 and margin.is_finite()) { return false }

  match @outcome {
    :means(_) => true
    :proportions(control) => (not @aim.has_lower() or margin < control)
      and (not @aim.has_upper() or control + margin < 1.0)
    :rates(control, _) => not @aim.has_lower() or margin < control
  }
}

// Returns the boundary that the difference is on or beyond, if there is one.
fn Study.crossed_boundary(self, difference: F64) -> F64? {
  margin = try @margin
  if @aim.has_lower() and not (difference > -margin) { return -margin }
  if @aim.has_upper() and not (difference < margin) { return margin }
  none
}

// This is the least float above 0.
const least_margin = 5e-324

fn Study.with_margin(self, margin: F64) -> Study { Study { ..self, margin } }

// Whether these groups reach the target. A false pass doesn't count, however likely it is.
fn Study.is_shown(self, difference: F64, enrolled: Groups) -> Bool {
  @crossed_boundary(difference) is none and @chance(difference, enrolled).actual >= @target_power
}

// Returns how far the difference is inside the nearest boundary, in the units of `mean_at`.
fn Study.clearance(self, difference: F64) -> F64 {
  toward = match @aim {
    :non_inferiority(:higher) => -difference
    :non_inferiority(:lower) => difference
    :equivalence | :difference => difference.abs()
  }

  @scaled((@margin else 0.0) - toward)
}
