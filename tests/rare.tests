// Studies of rare events, which have few counts to sum but a great many sizes to search.

import samplesize { Study, max_count, plan, power, smallest_effect }
import ./helpers { RareKind, groups, lowest_terms, rates, ratio }

test "a rate of one in a billion is planned without trying every size" {
  // The power depends only on the events, and a rate of one in a million takes 24,895,959.
  size = plan(rates(1e-9), 1e-9, max_total: max_count).groups.control
  expect size == 24_895_958_230
}

data Case {
  kind: RareKind,
  rarer: Int where 0 <= it <= 2,
  gap: Int where 2 <= it <= 6,
  is_increase: Bool,
  control_share: Int where 1 <= it <= 9,
  treatment_share: Int where 1 <= it <= 9,
  dropout_percent: Int where 0 <= it <= 60,
  target_percent: Int where 20 <= it <= 95,
}

// Returns a study and a difference, in which the events happen a few times in `period`.
fn Case.at(self, period: F64) -> (Study, F64) {
  control = F64(if @is_increase { @rarer } else { @rarer + @gap }) / period
  change = F64(if @is_increase { @gap } else { -@gap }) / period
  study = Study {
    ..@kind.study(control),
    ratio: ratio(@control_share, @treatment_share),
    dropout: F64(@dropout_percent) / 100.0,
    target_power: F64(@target_percent) / 100.0,
  }

  (study, if @kind == :proportion_near_one { -change } else { change })
}

// Expects that the sizes just below the plan's fall short, as far down as this many steps.
fn expect_first(study: Study, difference: F64, count: Int) {
  found = plan(study, difference, max_total: max_count).groups
  step = lowest_terms(study.ratio)
  steps = found.control / step.control
  for size in max(1, steps - count)..steps {
    expect power(study, difference, groups(size * step.control, size * step.treatment))
      < study.target_power
  }
}

test "any study of very rare events is planned in time" (case: Case) {
  (study, difference) = case.at(F64(1 << 24))
  expect_first(study, difference, 10)
}

test "a plan for rare events is the first size that reaches the target" (case: Case) {
  (study, difference) = case.at(512.0)
  expect_first(study, difference, max_count)
}

test "a plan of over a million observations is the first size, though runs of sizes are skipped" (
  case: Case,
) {
  // This ratio has thousands in each step, which leaves few enough sizes to try them all.
  (study, difference) = case.at(F64(1 << 21))
  coarse = ratio(case.control_share * 2000 + 1, case.treatment_share * 2000)
  expect_first(Study { ..study, ratio: coarse }, difference, max_count)
}

data Lopsided {
  events: Int where 1 <= it <= 400,
  digits: Int where 5 <= it <= 11,
  share: Int where 50 <= it <= 2000,
  target_percent: Int where 30 <= it <= 90,
}

test "a curve stays short and crosses each dip, at any size and in any ratio" (case: Lopsided) {
  total = 10.pow(case.digits)
  study = Study {
    ..rates(F64(case.events) / F64(total)),
    ratio: ratio(1, case.share),
    target_power: F64(case.target_percent) / 100.0,
  }

  found = smallest_effect(study, total)
  expect found.curve.size < 200_000
  expect found.curve.last() is some(largest) and largest.power >= study.target_power
}
