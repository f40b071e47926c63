// The score test of a difference in proportions or rates against a margin. This file has the test
// itself. Its parts have its power, the bounds on that, and its standard error for clusters.

part score_power, score_bounds, score_error

import ../search/bisection
import ./arms { Arm, Arms }
import ./counts { Counts }
import ./exact
import ./student { normal_tail }

// The boundaries are `margin` events for each observation below and above the control's mean.
pub data Hypothesis {
  // Whether an observation can have several events, as for a rate and not for a proportion.
  can_recur: Bool,
  margin: F64,
  has_lower: Bool,
  has_upper: Bool,
}

fn critical_value(alpha: F64) -> F64 {
  bisection.first_float(1.0, F64.max_value(), z => normal_tail(z) <= alpha)
    else panic("the tail falls to 0")
}

// What was seen in one group, where an Arm is what's expected of it.
data Sample { size: F64, events: F64 }

fn Sample.of(size: Int, events: Int) -> Sample { Sample { size: F64(size), events: F64(events) } }

// Counts the observations that had no event.
fn Sample.opposite(self) -> Sample { Sample { ..self, events: @size - @events } }

// Returns two samples for a test of whether the first trails the second by less than the margin.
// The test is the same on the observations that have no event, with the groups swapped. Using
// whichever are the rarer keeps the digits of a proportion that's near 1.
fn Hypothesis.rarer(self, group: Sample, rival: Sample) -> (Sample, Sample) {
  saw_mostly_events =
    not @can_recur and 2.0 * (group.events + rival.events) > group.size + rival.size
  if saw_mostly_events { (rival.opposite(), group.opposite()) } else { (group, rival) }
}

// Whether `group` is shown to trail `rival` by less than the margin.
//
// At the likeliest pair of means on the boundary, the two log likelihoods have equal and opposite
// slopes, and the square of the score is that slope times the distance from the boundary. A steeper
// slope puts the means further apart. So the score reaches z just if the slope that would give z
// leaves them within the margin. That's much quicker than solving Farrington and Manning's cubic.
fn Hypothesis.rejects(self, group: Sample, rival: Sample, z: F64) -> Bool {
  (low, high) = @rarer(group, rival)
  distance = low.events / low.size - high.events / high.size + @margin
  slope = z * z / distance
  distance > 0.0 and @mean_above(high, slope) - @mean_below(low, slope) <= @margin
}

// Returns the mean at which a sample's log likelihood rises with this slope.
fn Hypothesis.mean_below(self, sample: Sample, slope: F64) -> F64 {
  Sample { size, events } = sample
  if @can_recur { return events / (size + slope) }

  root = ((size - slope) * (size - slope) + 4.0 * slope * (size - events)).sqrt()
  2.0 * events / (size + slope + root)
}

// Returns the mean at which it falls with this slope. A rate's never falls faster than its size.
fn Hypothesis.mean_above(self, sample: Sample, slope: F64) -> F64 {
  (events, rest) = (sample.events, sample.size - slope)
  if @can_recur {
    return if rest > 0.0 { events / rest } else { F64.infinity() }
  }

  root = (rest * rest + 4.0 * slope * events).sqrt()
  if rest > 0.0 { 2.0 * events / (rest + root) } else { (root - rest) / (2.0 * slope) }
}

fn Hypothesis.variance(self, mean: F64) -> F64 {
  if @can_recur { mean } else { mean * (1.0 - mean) }
}
