// Gives each call valid inputs from the ends of their ranges. The proofs say nothing of a call that
// panics, or of a power that isn't a number.

import samplesize { Clusters, Direction, Outcome, Plan, Sides, Study, max_count }
import samplesize { plan, power, smallest_effect, smallest_margin }
import ./helpers { Goal, Kind, aimed, groups, plannable, ratio }

const least = 5e-324
const almost_one = 1.0 - F64.epsilon() / 2.0

table Fraction | value: F64 {
  zero         | 0.0
  least        | least
  tiny         | 1e-9
  half         | 0.5
  most         | 0.9
  almost_all   | almost_one
}

table Scale | value: F64 {
  least     | least
  tiny      | 1e-160
  one       | 1.0
  huge      | 1e170
  greatest  | F64.max_value()
}

table Level | alpha: F64 {
  lowest    | 1e-100
  usual     | 0.05
  highest   | 0.49999999999999994
}

table Count | value: Int {
  one       | 1
  two       | 2
  several   | 7
  many      | 1000
}

data Extreme {
  kind: Kind,
  control: Fraction,
  treatment: Fraction,
  scale: Scale,
  exposure: Scale,
  level: Level,
  sides: Sides,
  target: Fraction,
  dropout: Fraction,
  control_share: Count,
  treatment_share: Count,
  cluster_size: Count,
  correlation: Fraction,
}

fn Extreme.outcome(self) -> Outcome {
  match @kind {
    :mean => :means(@exposure.value)
    :proportion => :proportions(@control.value)
    :rate => :rates(@control.value * @scale.value, @exposure.value)
  }
}

fn Extreme.difference(self) -> F64 {
  scale = if @kind == :proportion { 1.0 } else { @scale.value }
  @treatment.value * scale - @control.value * scale
}

fn Extreme.study(self) -> Study {
  Study {
    outcome: @outcome(),
    target_power: max(@target.value, @level.alpha.nextafter(1.0)),
    alpha: @level.alpha,
    sides: @sides,
    ratio: ratio(@control_share.value, @treatment_share.value),
    clusters: Clusters { size: @cluster_size.value, correlation: @correlation.value },
    dropout: @dropout.value,
  }
}

// Exact tests slow down as they grow, so test/large.stet has their largest studies.
fn Extreme.total(self) -> Int {
  if @kind == :mean or @cluster_size != :one { max_count } else { 1200 }
}

fn expect_sensible(found: Plan) {
  expect found.difference.is_finite() and found.curve.all(point => 0.0 <= point.power <= 1.0)
  if found.average_power is some(average) { expect 0.0 <= average <= 1.0 }
  expect not "{found}".contains("NaN")
}

test "an extreme study's power is a chance" (extreme: Extreme, control: Count, treatment: Count) {
  size = extreme.cluster_size.value
  enrolled = groups(control.value * size, treatment.value * size)
  found = power(extreme.study(), extreme.difference(), enrolled) catch problem {
    expect problem == :too_many_events
    return
  }

  expect 0.0 <= found <= 1.0
}

test "an extreme study is planned, or told why not" (extreme: Extreme) {
  found = plan(plannable(extreme.study()), extreme.difference(), extreme.total()) catch problem {
    expect problem is not :invalid(_) and not "{problem}".contains("NaN")
    return
  }

  expect_sensible(found)
}

test "an extreme study meets any minimum, or is told why not" (
  extreme: Extreme,
  margin: Margin?,
  count: Count,
  is_largest: Bool,
) {
  study =
    plannable(if margin is some(given) { extreme.with_margin(given) } else { extreme.study() })
  minimum = if is_largest { max_count / count.value } else { count.value }
  found = plan(study, extreme.difference(), extreme.total(), minimum) catch problem {
    expect problem is :invalid(:margin) | :unreachable(_) | :too_many_events
    return
  }

  expect_sensible(found)
  expect min(found.analyzed.control, found.analyzed.treatment) >= minimum
}

test "an extreme study that's small enough to average has a sensible one" (extreme: Extreme) {
  study = Study { ..extreme.study(), clusters: none }
  if study.outcome is :rates(control, exposure) and control * exposure * 60.0 > 10_000.0 { return }

  found = smallest_effect(study, 60) catch :unreachable(_) | :too_many_events { return }
  expect_sensible(found)
}

test "an extreme study's smallest effect is one that `power` accepts" (
  extreme: Extreme,
  direction: Direction,
) {
  study = plannable(extreme.study())
  found = smallest_effect(study, extreme.total(), direction) catch problem {
    expect problem is not :invalid(_) and not "{problem}".contains("NaN")
    return
  }

  expect_sensible(found)
  expect power(study, found.difference, found.groups) == found.power
}

// The margin is a share of the control's value, or else of a scale of its own.
data Margin { goal: Goal, share: Fraction, scale: Scale? }

fn Extreme.with_margin(self, margin: Margin) -> Study {
  control = @control.value * if @kind == :proportion { 1.0 } else { @scale.value }
  aimed(@study(), margin.goal.aim, margin.share.value * (margin.scale?.value else control))
}

test "with an extreme margin, the power is a chance" (
  extreme: Extreme,
  margin: Margin,
  control: Count,
  treatment: Count,
) {
  size = extreme.cluster_size.value
  enrolled = groups(control.value * size, treatment.value * size)
  found = power(extreme.with_margin(margin), extreme.difference(), enrolled) catch problem {
    expect problem is :too_many_events | :invalid(:margin)
    return
  }

  expect 0.0 <= found <= 1.0
}

test "a study with an extreme margin is planned, or told why not" (
  extreme: Extreme,
  margin: Margin,
) {
  study = plannable(extreme.with_margin(margin))
  found = plan(study, extreme.difference(), extreme.total()) catch problem {
    expect problem is :invalid(:margin) | :unreachable(_) | :too_many_events
    expect not "{problem}".contains("NaN")
    return
  }

  expect_sensible(found)
}

test "an extreme study's smallest margin is one that `power` accepts" (
  extreme: Extreme,
  goal: Goal,
) {
  study = Study { ..plannable(extreme.study()), aim: goal.aim }
  found = smallest_margin(study, extreme.total(), extreme.difference()) catch problem {
    expect problem is not :invalid(_)
    return
  }

  expect_sensible(found)
  expect power(Study { ..study, margin: found.margin }, found.difference, found.groups)
    == found.power
}
