// Compares the search for a score test's size with trying every size, in studies that are large
// enough for its bounds to matter, and on both sides of 10,000 observations.

import samplesize { Aim, Ratio, Study, max_count, plan, power }
import ./helpers {
  Goal, RareKind, aimed, groups, higher, lower, lowest_terms, proportions, rates, ratio,
}

data Case {
  kind: RareKind,
  // The control's value is halved this many times, so its events go from common to rare.
  halvings: Int where 0 <= it <= 12,
  // The margin would suit about this many thousands in each group.
  thousands: Int where 1 <= it <= 12,
  difference_percent: Int where -30 <= it <= 30,
  treatment_share: Int where 1 <= it <= 3,
  dropout_percent: Int where 0 <= it <= 30,
  target_percent: Int where 6 <= it <= 95,
  last: Int where 1 <= it <= 160,
}

// Returns the study and its difference. The ratio's large steps leave few enough sizes to try.
fn Case.question(self, aim: Aim) -> (Study, F64) {
  rarer = F64(2).powi(-@halvings) * if @kind == :rate { 4.0 } else { 0.5 }
  margin = min(0.9 * rarer, 3.0 * (rarer / F64(@thousands * 1000)).sqrt())
  study = Study {
    ..aimed(@kind.study(rarer), aim, margin),
    ratio: ratio(67, 64 * @treatment_share),
    dropout: F64(@dropout_percent) / 100.0,
    target_power: F64(@target_percent) / 100.0,
  }

  (study, margin * F64(@difference_percent) / 100.0)
}

test "a score test gets its first size up to 10,000, and is unreachable only if it has none" (
  case: Case,
) {
  (study, difference) = case.question(each(higher, lower, Aim.equivalence))
  step = groups(study.ratio.control, study.ratio.treatment)
  limit = case.last * step.total()
  reached = List.filled_by(case.last, i => {
    power(study, difference, groups((i + 1) * step.control, (i + 1) * step.treatment))
      >= study.target_power
  })

  first = reached.find(true) else {
    expect plan(study, difference, limit) fails :unreachable(:size_limit(_))
    return
  }

  found = plan(study, difference, limit)
  index = found.groups.control / step.control - 1
  is_large = (first + 1) * step.total() > 10_000
  expect found.notes.has(:maybe_not_smallest) == is_large
  expect if is_large { reached[index] and not reached[index - 1] } else { index == first }
  expect F64(index + 1) <= 1.02 * F64(first + 1)
}

test "a large score test of rare events is at most 2% over the smallest" {
  (base, difference, shares, fewest, most) = each(
    (proportions(0.0002), -0.0001, ratio(1, 2), 3734, 3808),
    (proportions(0.0002), 0.0, ratio(1, 3), 4949, 4977),
    (rates(0.0002), -0.0001, ratio(1, 2), 3736, 3810),
  )
  study = Study { ..aimed(base, lower, 0.0006), ratio: shares, sides: :one, target_power: 0.9 }
  found = plan(study, difference)
  expect fewest <= found.groups.control <= most and found.power >= 0.9
  expect found.groups.treatment == found.groups.control * shares.treatment
  expect found.notes.has(:maybe_not_smallest)
}

// Drawn cases found these two, whose first sizes were passed over.
test "a large score test with equal groups is at most 2% over the smallest" {
  (base, target_power, dropout) =
    each((rates(0.00002), 0.94, 0.0), (proportions(0.00014), 0.5, 0.2))
  study = Study { ..aimed(base, lower, 0.0003), target_power, dropout }
  var first = 1
  while power(study, 0.0, groups(first, first)) < target_power { first += 1 }

  expect F64(plan(study, 0.0).groups.control) <= 1.02 * F64(first)
}

test "a target that's all but 1 is planned without trying every size" {
  study = Study { ..aimed(proportions(1e-7), lower, 1e-7), sides: :one, target_power: 1.0 - 1e-13 }
  expect 1_600_000_000 < plan(study, 0.0, max_total: max_count).groups.control < 1_700_000_000
}

// These have so few events that one dip can be a third of the size.
data RareCase {
  kind: RareKind,
  goal: Goal,
  // These are in events for each 100,000 observations. The control has the margin's on top, if a
  // boundary would otherwise leave no room for it.
  control: Int where 1 <= it <= 30,
  margin: Int where 30 <= it <= 90,
  difference_percent: Int where -30 <= it <= 30,
  control_share: Int where 1 <= it <= 4,
  treatment_share: Int where 1 <= it <= 4,
  dropout_tenths: Int where 0 <= it <= 3,
  target_percent: Int where 50 <= it <= 95,
  has_minimum: Bool,
  minimum: Int where 1 <= it <= 20_000,
}

test "no score test is over 2% larger than a size that reaches the target and meets its minimum" (
  case: RareCase,
) {
  set_time_limit(120s)
  has_room = case.goal == if case.kind == :proportion_near_one { :not_lower } else { :not_higher }
  margin = F64(case.margin) / 1e5
  rarer = F64(case.control) / 1e5 + if has_room { 0.0 } else { margin }
  study = Study {
    ..aimed(case.kind.study(rarer), case.goal.aim, margin),
    ratio: ratio(case.control_share, case.treatment_share),
    dropout: F64(case.dropout_tenths) / 10.0,
    target_power: F64(case.target_percent) / 100.0,
  }

  difference = min(margin, rarer) * F64(case.difference_percent) / 100.0
  minimum = if case.has_minimum { case.minimum } else { 1 }
  found = plan(study, difference, 100_000, minimum) catch :unreachable(_) { return }

  Ratio { control: m, treatment: n } = lowest_terms(study.ratio)
  for size in 1..found.groups.control / m {
    is_much_smaller = 1.02 * F64(size * m) < F64(found.groups.control)
    left = size * min(m, n) * (10 - case.dropout_tenths) / 10
    if is_much_smaller and left >= minimum {
      expect power(study, difference, groups(size * m, size * n)) < study.target_power
    }
  }
}
