// The score test's power, from exact counts.
//
// One test asks whether a group trails its rival by less than the margin. More events in the group
// only help it to pass, and more in the rival only hurt. So each count of the control has one run
// of passing counts of the treatment, and its ends are followed without trying every pair.

part of score

// Returns the chance of rejecting every boundary, each at the level `alpha`.
pub fn power(null: Hypothesis, control: Arm, treatment: Arm, alpha: F64) -> F64 {
  null.chances(null.group(control), null.group(treatment), critical_value(alpha)).passing
}

// The chances that the treatment's count passes, and that it fails only by being too high.
data Chances { passing: F64, too_high: F64 }

// Sums the chances of the counts, when each test has the sizes that suit it best. A shared copy of
// this loop takes twice as long for rates.
inline fn Hypothesis.chances(self, control: Group, treatment: Group, z: F64) -> Chances {
  (rows, columns) = (control.counts, treatment.counts)

  // The treatment's counts that pass are those from `first`, up to but not including `end`.
  var first = columns.first, end = if @has_upper { columns.first } else { columns.last() + 1 }
  var passed = 0.0, too_high = 0.0, total = 0.0
  for row in rows.first..=rows.last() {
    while @has_lower
        and first <= columns.last()
        and not @rejects(treatment.highest(first), control.lowest(row), z) {
      decreases columns.last() - first

      first += 1
    }

    while end <= columns.last() and @rejects(control.highest(row), treatment.lowest(end), z) {
      decreases columns.last() - end

      end += 1
    }

    weight = rows.exactly(row)
    total += weight
    too_high += weight * columns.at_least(max(first, end))
    if first < end {
      passed += weight * (columns.at_least(first) - columns.at_least(end))
    }
  }

  // The total is 1 but for rounding. Dividing by it lets a power reach 1, and never pass it.
  Chances { passing: passed / total, too_high: too_high / total }
}

// A group with the distribution of its count, and the sizes that each count may be out of. If
// events are common, it's the observations without one that are the same at every size. The count
// is then the events out of `counted`.
data Group { counts: Counts, counted: Int, fewest: Int, most: Int, is_common: Bool }

fn Hypothesis.group(self, arm: Arm) -> Group {
  table = if @can_recur {
    counts.poisson(F64(arm.size) * arm.mean)
  } else {
    counts.binomial(arm.size, arm.mean)
  }

  is_common = not @can_recur and arm.mean > 0.5
  Group { counts: table, counted: arm.size, fewest: arm.size, most: arm.size, is_common }
}

// Returns groups of all these sizes, with the lowest counts and the highest that any of them has.
// It's none if the largest has counts that the smallest has no room for.
fn Hypothesis.extremes(self, arms: Arms) -> (Group, Group)? {
  Arms { fewest, most, mean } = arms
  small = Group { ..@group(Arm { size: fewest, mean }), most }
  large = Group { ..@group(Arm { size: most, mean }), fewest }
  rarer = if large.is_common { most - large.counts.first } else { large.counts.last() }
  if not @can_recur and rarer > fewest { return none }
  if large.is_common { (large, small) } else { (small, large) }
}

// These return the samples with the highest and the lowest mean that a count can come with.
fn Group.highest(self, count: Int) -> Sample {
  @sample(if @is_common { @most } else { @fewest }, count)
}

fn Group.lowest(self, count: Int) -> Sample {
  @sample(if @is_common { @fewest } else { @most }, count)
}

fn Group.sample(self, size: Int, count: Int) -> Sample {
  Sample.of(size, if @is_common { count + size - @counted } else { count })
}
