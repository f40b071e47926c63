// The score test's power, from exact counts.
//
// One test asks whether a group trails its rival by less than the margin. More events in the group
// only help it to pass, and more in the rival only hurt. So each count of the control has one run
// of passing counts of the treatment, and its ends are followed without trying every pair.

part of score

// Returns the chance of rejecting every boundary, each at the level `alpha`.
pub fn power(null: Hypothesis, control: Arm, treatment: Arm, alpha: F64) -> F64 {
  z = critical_value(alpha)
  null.chances(
    rows: null.counts_of(control),
    columns: null.counts_of(treatment),
    rejects_lower: (row, column) => null.rejects(seen(treatment, column), seen(control, row), z),
    rejects_upper: (row, column) => null.rejects(seen(control, row), seen(treatment, column), z),
  ).passing
}

fn seen(arm: Arm, count: Int) -> Sample { Sample.of(arm.size, count) }

fn Hypothesis.counts_of(self, arm: Arm) -> Counts {
  if @can_recur {
    counts.poisson(F64(arm.size) * arm.mean)
  } else {
    counts.binomial(arm.size, arm.mean)
  }
}

// The chances that the treatment's count passes, and that it fails only by being too high.
data Chances { passing: F64, too_high: F64 }

// Sums the chances over the control's counts, which are the rows, and the treatment's, which are
// the columns. Each closure says whether a pair of counts rejects its boundary.
fn Hypothesis.chances(
  self,
  rows: Counts,
  columns: Counts,
  rejects_lower: fn(Int, Int) -> Bool,
  rejects_upper: fn(Int, Int) -> Bool,
) -> Chances {
  // The treatment's counts that pass are those from `first`, up to but not including `end`.
  var first = columns.first, end = if @has_upper { columns.first } else { columns.last() + 1 }
  var passed = 0.0, too_high = 0.0, total = 0.0
  for row in rows.first..=rows.last() {
    while @has_lower and first <= columns.last() and not rejects_lower(row, first) {
      decreases columns.last() - first

      first += 1
    }

    while end <= columns.last() and rejects_upper(row, end) {
      decreases columns.last() - end

      end += 1
    }

    weight = rows.exactly(row)
    total += weight
    too_high += weight * columns.at_least(max(first, end))
    if first < end {
      passed += weight * (columns.at_least(first) - columns.at_least(end))
    }
  }

  // The total is 1 but for rounding. Dividing by it lets a power reach 1, and never pass it.
  Chances { passing: passed / total, too_high: too_high / total }
}
