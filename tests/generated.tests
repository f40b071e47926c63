// On generated studies, compares the power with a plain model, and the searches with trying every
// size.

import samplesize { Direction, Groups, Outcome, Plan, Problem, Study }
import samplesize { plan, power, smallest_effect, smallest_margin }
import ./helpers {
  Goal, Kind, aimed, clustered, groups, lowest_terms, plannable, proportions, rates, ratio,
}
import ./model { expect_model_power }

type Twentieths = Int where 0 <= it <= 20
type Share = Int where 1 <= it <= 4

table Level | alpha: F64 {
  usual     | 0.05
  strict    | 0.01
  strictest | 0.001
  loose     | 0.2
}

data Case {
  kind: Kind,
  control: Twentieths,
  treatment: Twentieths,
  control_share: Share,
  treatment_share: Share,
  has_clusters: Bool,
  cluster_size: Share,
  dropout_percent: Int where 0 <= it <= 60,
  target_percent: Int where 6 <= it <= 99,
  level: Level,
  is_one_sided: Bool,
  total: Int where 1 <= it <= 300,
}

fn Case.difference(self) -> F64 { F64(@treatment) / 20.0 - F64(@control) / 20.0 }

fn Case.study(self) -> Study {
  base = match @kind {
    :mean => Study { outcome: :means(0.5) }
    :proportion => proportions(F64(@control) / 20.0)
    :rate => rates(F64(@control) / 20.0, exposure: 2.0)
  }

  Study {
    ..if @has_clusters { clustered(base, @cluster_size, 0.1) } else { base },
    ratio: ratio(@control_share, @treatment_share),
    dropout: F64(@dropout_percent) / 100.0,
    target_power: max(F64(@target_percent) / 100.0, @level.alpha + 0.01),
    alpha: @level.alpha,
    sides: if @is_one_sided { :one } else { :two },
  }
}

// Lists every pair of groups that the design allows, from the smallest up.
fn Case.allowed_groups(self) -> List<Groups> {
  size = if @has_clusters { @cluster_size } else { 1 }
  var allowed = List<Groups>()
  for control in 1..@total {
    treatment = control * @treatment_share / @control_share
    is_in_ratio = treatment * @control_share == control * @treatment_share
    if is_in_ratio
        and control % size == 0
        and treatment % size == 0
        and control + treatment <= @total {
      allowed.push(groups(control, treatment))
    }
  }

  allowed
}

fn expect_true_curve(study: Study, found: Plan) {
  expect found.curve.any(point => point.groups == found.groups)
  for i, point in found.curve {
    expect point.power == power(study, found.difference, point.groups) and 0.0 <= point.power <= 1.0
    expect i == 0 or found.curve[i - 1].groups.total() < point.groups.total()
  }

  if found.test is not :student_t | :cluster_t { expect_looks_ahead(study, found) }
}

// Every size is on the curve, from the plan's until 20 after the last that falls short. That holds
// for 10,000 sizes, which only a score test's dip outlasts here.
fn expect_looks_ahead(study: Study, found: Plan) {
  step = lowest_terms(study.ratio).control
  last_short = found.shortfalls.last()?.groups else found.groups
  through = min(last_short.control + 20 * step, found.groups.control + 10_000 * step)
  on_curve = Set.of(found.curve.map(point => point.groups.control))
  for size in found.groups.control..=through by step { expect on_curve.has(size) }
}

type Few = Int where 1 <= it <= 15

test "the power agrees with the plain model" (case: Case, control: Few, treatment: Few) {
  size = if case.has_clusters { case.cluster_size } else { 1 }
  expect_model_power(case.study(), case.difference(), groups(control * size, treatment * size))
}

// Returns the study with no correlation, and with each observation's variance multiplied instead.
fn with_variance_times(study: Study, factor: F64, size: Int) -> Study {
  outcome: Outcome = match study.outcome {
    :means(deviation) => :means(deviation * factor.sqrt())
    :rates(control, exposure) => :rates(control, exposure / factor)
    :proportions(_) => panic("a proportion's variance can't be set")
  }

  clustered(Study { ..study, outcome }, size, 0.0)
}

test "the noted design effect is all that the correlation costs" (case: Case, is_rate: Bool) {
  size = case.cluster_size + 1
  base = Case { ..case, kind: if is_rate { :rate } else { :mean } }.study()
  study = plannable(clustered(base, size, F64(case.treatment) / 21.0))
  found = smallest_effect(study, 1000)
  some(:clustered(_, _, factor)) = found.notes.first_where(note => note is :clustered(_, _, _))
    else panic("clusters are always noted")

  uncorrelated = with_variance_times(study, factor, size)
  expect power(uncorrelated, found.difference, found.groups).is_near(found.power, 1e-10)
}

test "a plan is the first size that reaches the target, and unreachable if none does" (case: Case) {
  expect_first_size(case, plannable(case.study()), case.difference())
}

fn expect_first_size(case: Case, study: Study, difference: F64) {
  var first: Groups? = none
  for tried in reverse case.allowed_groups() {
    if power(study, difference, tried) >= study.target_power { first = tried }
  }

  if first is some(expected) {
    found = plan(study, difference, case.total)
    expect found.groups == expected
    expect_true_curve(study, found)
  } else {
    expect plan(study, difference, case.total) fails :unreachable(_)
  }
}

test "the smallest effect uses all the room, and no smaller one is detected" (
  case: Case,
  direction: Direction,
) {
  study = plannable(case.study())
  largest = case.allowed_groups().last() else {
    expect smallest_effect(study, case.total, direction) fails :unreachable(:no_room(_))
    return
  }

  control = F64(case.control) / 20.0
  extreme = match (case.kind, direction) {
    (:mean, _) => 1e4 * direction.sign
    (_, :decrease) => -control
    (:proportion, :increase) => 1.0 - control
    (:rate, :increase) => 1e3
  }

  if power(study, extreme, largest) < study.target_power {
    expect smallest_effect(study, case.total, direction) fails :unreachable(_)
    return
  }

  found = smallest_effect(study, case.total, direction)
  expect found.groups == largest and found.difference.sign() == direction.sign
  for fraction in [0.1, 0.5, 0.9, 0.999999] {
    expect power(study, found.difference * fraction, largest) < study.target_power
  }

  expect_true_curve(study, found)
}

type Percent = Int where 1 <= it <= 99

// The margin is a share of the largest that's allowed, or of 1 where there's no limit.
data Margin { goal: Goal, percent: Percent }

// Returns none if the control leaves no room for a boundary.
fn Case.with_margin(self, margin: Margin) -> Study? {
  control = F64(@control) / 20.0
  below = if @kind == :mean or margin.goal == :not_higher { 1.0 } else { control }
  above = if @kind != :proportion or margin.goal == :not_lower { 1.0 } else { 1.0 - control }
  if min(below, above) == 0.0 { return none }
  aimed(@study(), margin.goal.aim, min(below, above) * F64(margin.percent) / 100.0)
}

test "with a margin, the power agrees with the plain model" (
  case: Case,
  margin: Margin,
  control: Few,
  treatment: Few,
) {
  study = case.with_margin(margin) else return
  size = if case.has_clusters { case.cluster_size } else { 1 }
  expect_model_power(study, case.difference(), groups(control * size, treatment * size))
}

// The expected difference as a percentage of the margin, which keeps it inside both boundaries.
type Inside = Int where -99 <= it <= 99

test "with a margin, a plan is the first size that reaches the target" (
  case: Case,
  margin: Margin,
  inside: Inside,
) {
  study = case.with_margin(margin) else return
  expect_first_size(case, plannable(study), case.difference_inside(study, inside))
}

fn Case.difference_inside(self, study: Study, inside: Inside) -> F64 {
  control = F64(@control) / 20.0
  shift = (study.margin else panic("it was just given one")) * F64(inside) / 100.0
  if @kind == :mean { shift } else { shift.clamp(-control, 1.0 - control) }
}

test "the smallest margin uses all the room, and no smaller one would do" (
  case: Case,
  goal: Goal,
  percents: [Percent; 4],
) {
  (study, difference) =
    (Study { ..plannable(case.study()), aim: goal.aim }, case.difference() / 4.0)
  largest = case.allowed_groups().last() else {
    expect smallest_margin(study, case.total, difference) fails :unreachable(:no_room(_))
    return
  }

  smallest = {
    found = smallest_margin(study, case.total, difference)
    expect found.groups == largest and found.difference == difference
    expect plan(Study { ..study, margin: found.margin }, difference, case.total) succeeds
    expect_true_curve(Study { ..study, margin: found.margin }, found)
    found.margin else panic("the plan is for a margin")
  } catch problem {
    expect problem is :every_margin | :unreachable(:no_margin | :too_few(_))
    if problem == :every_margin { 0.0 } else { F64.infinity() }
  }

  // Any allowed margin that clears the difference reaches the target just if it's at least that.
  for percent in percents {
    margin = case.with_margin(Margin { goal, percent })?.margin else return
    is_clear =
      (goal == :not_higher or -margin < difference) and (goal == :not_lower or difference < margin)
    reaches = power(Study { ..study, margin }, difference, largest) >= study.target_power
    expect (is_clear and reaches) == (margin >= smallest)
  }
}

// Counts what the smaller group has left in whole numbers, as the package doesn't.
fn Case.fewest_left(self, enrolled: Groups) -> Int {
  min(enrolled.control, enrolled.treatment) * (100 - @dropout_percent) / 100
}

// How far a minimum is above what the plan leaves without it. Dips are mostly just above.
type Excess = Int where -3 <= it <= 20

fn expect_first_with_minimum(case: Case, study: Study, difference: F64, excess: Int) {
  usual = plan(study, difference, case.total) catch problem {
    expect plan(study, difference, case.total, minimum: excess + 4) fails problem
    return
  }

  minimum = max(1, case.fewest_left(usual.groups) + excess)
  if excess <= 0 {
    expect plan(study, difference, case.total, minimum) == usual
    return
  }

  allowed = case.allowed_groups()
  expected = allowed.first_where(tried => {
    case.fewest_left(tried) >= minimum and power(study, difference, tried) >= study.target_power
  }) else {
    expect plan(study, difference, case.total, minimum) fails Problem.unreachable(
      :minimum_limit(minimum, case.total)
    )
    return
  }

  found = plan(study, difference, case.total, minimum)
  expect found.groups == expected and found.power == power(study, difference, expected)
  expect min(found.analyzed.control, found.analyzed.treatment) >= minimum
  expect found.notes.filter(note => note is :raised(_, _)) == [:raised(minimum, usual.groups)]
  expect_true_curve(study, found)
}

test "a raised plan is the first size that meets the minimum and reaches the target" (
  case: Case,
  excess: Excess,
) {
  expect_first_with_minimum(case, plannable(case.study()), case.difference(), excess)
}

test "a raised plan with a margin is the first size that meets the minimum and the target" (
  case: Case,
  margin: Margin,
  inside: Inside,
  excess: Excess,
) {
  study = case.with_margin(margin) else return
  expect_first_with_minimum(case, plannable(study), case.difference_inside(study, inside), excess)
}

// Few of those minimums land in a dip, so these are put there.
test "a minimum that's first met in a dip gets the first size after it that reaches the target" (
  case: Case,
) {
  zigzagging = Case { ..case, kind: :proportion, has_clusters: false, total: 300 }
  (study, difference) = (zigzagging.study(), case.difference())
  usual = plan(study, difference, 300) catch :unreachable(_) { return }
  dip = usual.shortfalls.first() else return
  excess = case.fewest_left(dip.groups) - case.fewest_left(usual.groups)
  expect_first_with_minimum(zigzagging, study, difference, excess)
}
