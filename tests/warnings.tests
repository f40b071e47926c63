// What the note on the approximation warns of, for clustered proportions and rates.

import samplesize { Aim, Plan, Study, Warnings, plan, smallest_effect, smallest_margin }
import ./helpers { Kind, aimed, clustered, groups, lower, means, proportions, rates, ratio }

const rough = "Exact tests don't hold for clusters, so the power is a normal approximation. "
  + "With few events it's rough, and a power under 70% can be much too high."

const false_passes = "False passes can be several times as likely as the level."
const too_high = "the power can be several points too high"
const too_large = "With unequal groups, the plan can be much larger than it needs to be."

fn warnings_of(found: Plan) -> Warnings {
  for note in found.notes {
    if note is :approximated(warnings) { return warnings }
  }

  Warnings {}
}

const infections = aimed(clustered(proportions(0.02), 10, 0.0), lower, 0.05)

test "a trial that passes falsely at three times its level is warned" {
  found = plan(Study { ..infections, ratio: ratio(3, 1) }, 0.0)
  expect found.groups == groups(660, 220) and found.power.is_near(0.80885, 5e-6)
  expect [false_passes, too_high, too_large].all(warning => "{found}".contains(warning))
}

test "equal groups with a margin are warned only of false passes and of too high a power" {
  study = clustered(infections, 30, 0.05)
  found = plan(study, 0.0)
  expect found.groups == groups(570, 570) and found.power.is_near(0.80413, 5e-6)
  expect warnings_of(each(found, smallest_margin(study, 1140)))
    == Warnings { may_pass_falsely: true, may_overstate: true }
}

test "equal groups whose power is 14 points too high are warned" {
  found = plan(aimed(clustered(proportions(0.1), 50, 0.8), lower, 0.8), 0.05)
  expect found.groups == groups(200, 200) and found.power.is_near(0.84404, 5e-6)
  expect "{found}".contains(too_high) and "{found}".contains(false_passes)
}

test "a plan for rare events that has 80 clusters too many is warned, and of nothing else" {
  found = plan(Study { ..clustered(rates(0.01), 10, 0.0), ratio: ratio(3, 1) }, 0.02)
  expect found.groups == groups(1980, 660) and "{found}".ends_with("{rough} {too_large}")
}

const pairs = Study { ..clustered(proportions(0.1), 2, 0.0), target_power: 0.7 }

test "the warnings follow the note's usual words" {
  for_margin = "{rough} {false_passes} With a margin, {too_high}, and sometimes over 10."
  equal = plan(Study { ..aimed(pairs, lower, 0.4), ratio: each(ratio(1, 1), ratio(3, 3)) }, 0.0)
  expect equal.groups == groups(14, 14) and "{equal}".ends_with("\n- {for_margin}")

  unequal = plan(Study { ..aimed(pairs, lower, 0.4), ratio: ratio(1, 3) }, 0.0)
  expect unequal.groups == groups(6, 18) and "{unequal}".ends_with("\n- {for_margin} {too_large}")
}

test "a study of a difference is warned only of its unequal groups" {
  unequal = Study { ..pairs, ratio: ratio(1, 3) }
  expect plan(unequal, 0.4).groups == groups(14, 42)
  found = each(plan(unequal, 0.4), smallest_effect(unequal, 56))
  expect "{found}".ends_with("{rough} {too_large}")
}

data Design {
  kind: Kind,
  aim: Aim,
  cluster_size: Int where 1 <= it <= 3,
  is_correlated: Bool,
  control_share: Int where 1 <= it <= 3,
  treatment_share: Int where 1 <= it <= 3,
}

fn Design.has_clustered_counts(self) -> Bool {
  @kind != :mean and (@cluster_size > 1 or (@kind == :rate and @is_correlated))
}

// Returns a plan from each call that gives one, and one that's raised to a minimum.
fn Design.plans(self) -> List<Plan> {
  base = match @kind {
    :mean => means
    :proportion => proportions(0.5)
    :rate => rates(0.5)
  }

  study = Study {
    ..clustered(base, @cluster_size, if @is_correlated { 0.1 } else { 0.0 }),
    aim: @aim,
    ratio: ratio(@control_share, @treatment_share),
  }

  if @aim == :difference {
    return [plan(study, 0.4), plan(study, 0.4, minimum: 300), smallest_effect(study, 600)]
  }

  given = Study { ..study, margin: 0.4 }
  [plan(given, 0.0), plan(given, 0.0, minimum: 300), smallest_margin(study, 600)]
}

test "every plan has just the warnings that its design calls for" (design: Design) {
  has_margin = design.has_clustered_counts() and design.aim != :difference
  is_unequal = design.has_clustered_counts() and design.control_share != design.treatment_share
  for found in design.plans() {
    expect "{found}".contains(too_large) == is_unequal
    expect warnings_of(found).may_be_too_large == is_unequal
    expect "{found}".contains(false_passes) == has_margin
    expect warnings_of(found).may_pass_falsely == has_margin
    expect "{found}".contains(too_high) == has_margin
    expect warnings_of(found).may_overstate == has_margin
  }
}
