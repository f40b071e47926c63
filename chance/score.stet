// The score test of a difference in proportions or rates against a margin, and its power from exact
// counts.
//
// One test asks whether a group trails its rival by less than the margin. More events in the group
// only help it to pass, and more in the rival only hurt. So each count of the control has one run
// of passing counts of the treatment, and its ends are followed without trying every pair.

import ../search/bisection
import ./counts { Counts }
import ./exact { Arm, Arms }
import ./student { normal_tail }

// The boundaries are `margin` events for each observation below and above the control's mean.
pub data Hypothesis {
  // Whether an observation can have several events, as for a rate and not for a proportion.
  can_recur: Bool,
  margin: F64,
  has_lower: Bool,
  has_upper: Bool,
}

// Returns the chance of rejecting every boundary, each at the level `alpha`.
pub fn power(null: Hypothesis, control: Arm, treatment: Arm, alpha: F64) -> F64 {
  null.chances(null.group(control), null.group(treatment), critical_value(alpha)).passing
}

// Returns a power that none of these groups pass. It's close to their true powers while the sizes
// differ by few events, so it suits rare ones.
//
// The treatment's count passes if it's high enough, and yet not too high. Each of those is
// likeliest where the treatment's counts are raised and the control's are lowered. So this takes
// the most chance of the first, less the least chance of being too high.
pub fn counted_bound(null: Hypothesis, control: Arms, treatment: Arms, alpha: F64) -> F64 {
  (low_control, high_control) = null.extremes(control) else return 1.0
  (low_treatment, high_treatment) = null.extremes(treatment) else return 1.0
  z = critical_value(alpha)
  var bound = 1.0
  if null.has_lower {
    raised = null.chances(low_control, high_treatment, z)
    bound = raised.passing + raised.too_high
  }

  if null.has_upper {
    bound -= null.chances(high_control, low_treatment, z).too_high
  }

  // The room for rounding shrinks near 1, or no run could be ruled out for a target that's closer.
  bound + min(exact.rounding, (1.0 - bound).abs() / 1000.0)
}

// Returns another such power, at no cost, which is close if there are many events. It's the normal
// approximation, with a critical value that's lowered to allow for whole counts, their skew, and
// the test's own standard error. Each of those shrinks in step with what one event adds to the
// score.
pub fn normal_bound(null: Hypothesis, control: Arms, treatment: Arms, alpha: F64) -> F64 {
  error = (
    null.variance(control.mean) / F64(control.most)
      + null.variance(treatment.mean) / F64(treatment.most)
  ).sqrt()
  if error == 0.0 { return 1.0 }

  z = critical_value(alpha)
  one_event = 1.0 / F64(min(control.fewest, treatment.fewest)) / error
  gap = treatment.mean - control.mean
  var missed = 0.0
  for (is_tested, distance) in [
    (null.has_lower, null.margin + gap),
    (null.has_upper, null.margin - gap),
  ] {
    errors = max(0.0, distance) / error

    // With too few events to approximate, a boundary is taken to be rejected every time.
    if not (is_tested and one_event * (1.0 + z + errors) <= 0.5) { continue }

    allowance = one_event * (1.0 + (z + errors).powi(2) / 4.0)
    missed += normal_tail(errors - z + allowance)
  }

  // Missing both boundaries is counted twice, which only matters where the power is nearly 0.
  max(alpha, 1.0 - missed)
}

// The chances that the treatment's count passes, and that it fails only by being too high.
data Chances { passing: F64, too_high: F64 }

// Sums the chances of the counts, when each test has the sizes that suit it best. A shared copy of
// this loop takes twice as long for rates.
inline fn Hypothesis.chances(self, control: Group, treatment: Group, z: F64) -> Chances {
  (rows, columns) = (control.counts, treatment.counts)

  // The treatment's counts that pass are those from `first`, up to but not including `end`.
  var first = columns.first, end = if @has_upper { columns.first } else { columns.last() + 1 }
  var passed = 0.0, too_high = 0.0, total = 0.0
  for row in rows.first..=rows.last() {
    while @has_lower
        and first <= columns.last()
        and not @rejects(treatment.highest(first), control.lowest(row), z) {
      decreases columns.last() - first

      first += 1
    }

    while end <= columns.last() and @rejects(control.highest(row), treatment.lowest(end), z) {
      decreases columns.last() - end

      end += 1
    }

    weight = rows.exactly(row)
    total += weight
    too_high += weight * columns.at_least(max(first, end))
    if first < end {
      passed += weight * (columns.at_least(first) - columns.at_least(end))
    }
  }

  // The total is 1 but for rounding. Dividing by it lets a power reach 1, and never pass it.
  Chances { passing: passed / total, too_high: too_high / total }
}

// Returns the largest of the boundaries' standard errors, if each group has its expected count.
pub fn expected_error(null: Hypothesis, control: Arm, treatment: Arm) -> F64 {
  (a, b) = (Sample.expected(control), Sample.expected(treatment))
  lower = if null.has_lower { null.error(b, a) } else { 0.0 }
  upper = if null.has_upper { null.error(a, b) } else { 0.0 }
  max(lower, upper)
}

fn critical_value(alpha: F64) -> F64 {
  bisection.first_float(1.0, F64.max_value(), z => normal_tail(z) <= alpha)
    else panic("the tail falls to 0")
}

// A group with the distribution of its count, and the sizes that each count may be out of. If
// events are common, it's the observations without one that are the same at every size. The count
// is then the events out of `counted`.
data Group { counts: Counts, counted: Int, fewest: Int, most: Int, is_common: Bool }

fn Hypothesis.group(self, arm: Arm) -> Group {
  table = if @can_recur {
    counts.poisson(F64(arm.size) * arm.mean)
  } else {
    counts.binomial(arm.size, arm.mean)
  }

  is_common = not @can_recur and arm.mean > 0.5
  Group { counts: table, counted: arm.size, fewest: arm.size, most: arm.size, is_common }
}

// Returns groups of all these sizes, with the lowest counts and the highest that any of them has.
// It's none if the largest has counts that the smallest has no room for.
fn Hypothesis.extremes(self, arms: Arms) -> (Group, Group)? {
  Arms { fewest, most, mean } = arms
  small = Group { ..@group(Arm { size: fewest, mean }), most }
  large = Group { ..@group(Arm { size: most, mean }), fewest }
  rarer = if large.is_common { most - large.counts.first } else { large.counts.last() }
  if not @can_recur and rarer > fewest { return none }
  if large.is_common { (large, small) } else { (small, large) }
}

// These return the samples with the highest and the lowest mean that a count can come with.
fn Group.highest(self, count: Int) -> Sample {
  @sample(if @is_common { @most } else { @fewest }, count)
}

fn Group.lowest(self, count: Int) -> Sample {
  @sample(if @is_common { @fewest } else { @most }, count)
}

fn Group.sample(self, size: Int, count: Int) -> Sample {
  Sample.of(size, if @is_common { count + size - @counted } else { count })
}

// What was seen in one group.
data Sample { size: F64, events: F64 }

fn Sample.of(size: Int, events: Int) -> Sample { Sample { size: F64(size), events: F64(events) } }

fn Sample.expected(arm: Arm) -> Sample {
  Sample { size: F64(arm.size), events: F64(arm.size) * arm.mean }
}

// Counts the observations that had no event.
fn Sample.opposite(self) -> Sample { Sample { ..self, events: @size - @events } }

// Returns two samples for a test of whether the first trails the second by less than the margin.
// The test is the same on the observations that have no event, with the groups swapped. Using
// whichever are the rarer keeps the digits of a proportion that's near 1.
fn Hypothesis.rarer(self, group: Sample, rival: Sample) -> (Sample, Sample) {
  is_common = not @can_recur and 2.0 * (group.events + rival.events) > group.size + rival.size
  if is_common { (rival.opposite(), group.opposite()) } else { (group, rival) }
}

// Whether `group` is shown to trail `rival` by less than the margin.
//
// At the likeliest pair of means on the boundary, the two log likelihoods have equal and opposite
// slopes, and the square of the score is that slope times the distance from the boundary. A steeper
// slope puts the means further apart. So the score reaches z just if the slope that would give z
// leaves them within the margin. That's much quicker than solving Farrington and Manning's cubic.
fn Hypothesis.rejects(self, group: Sample, rival: Sample, z: F64) -> Bool {
  (low, high) = @rarer(group, rival)
  distance = low.events / low.size - high.events / high.size + @margin
  slope = z * z / distance
  distance > 0.0 and @mean_above(high, slope) - @mean_below(low, slope) <= @margin
}

// Returns the mean at which a sample's log likelihood rises with this slope.
fn Hypothesis.mean_below(self, sample: Sample, slope: F64) -> F64 {
  Sample { size, events } = sample
  if @can_recur { return events / (size + slope) }

  root = ((size - slope) * (size - slope) + 4.0 * slope * (size - events)).sqrt()
  2.0 * events / (size + slope + root)
}

// Returns the mean at which it falls with this slope. A rate's never falls faster than its size.
fn Hypothesis.mean_above(self, sample: Sample, slope: F64) -> F64 {
  (events, rest) = (sample.events, sample.size - slope)
  if @can_recur {
    return if rest > 0.0 { events / rest } else { F64.infinity() }
  }

  root = (rest * rest + 4.0 * slope * events).sqrt()
  if rest > 0.0 { 2.0 * events / (rest + root) } else { (root - rest) / (2.0 * slope) }
}

// Any study rejects a boundary that's this far away, and a farther one's variance could overflow.
const farthest_margin = 1e150

// Returns the standard error at the likeliest means for which `rival` is ahead by the margin.
fn Hypothesis.error(self, group: Sample, rival: Sample) -> F64 {
  (low, high) = @rarer(group, rival)
  margin = min(@margin, farthest_margin)
  limit = if @can_recur { F64.max_value() } else { 1.0 - margin }
  mean = bisection.first_float(1.0, limit, tried => {
    @slope(low, tried) + @slope(high, tried + margin) <= 0.0
  }) else limit

  // Dividing by the sizes comes last, since a tiny variance would round to 0.
  spread = (@variance(mean) * high.size + @variance(mean + margin) * low.size).sqrt()
  spread / (low.size * high.size).sqrt()
}

// Returns how fast a sample's log likelihood rises with its mean.
fn Hypothesis.slope(self, sample: Sample, mean: F64) -> F64 {
  rising = sample.events / mean
  if @can_recur { return rising - sample.size }

  // With no failures, even a proportion of 1 has a slope.
  failures = sample.size - sample.events
  if failures == 0.0 { rising } else { rising - failures / (1.0 - mean) }
}

fn Hypothesis.variance(self, mean: F64) -> F64 {
  if @can_recur { mean } else { mean * (1.0 - mean) }
}
