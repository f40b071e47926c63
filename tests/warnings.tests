// What the note on the approximation warns of, for clustered proportions and rates.

import samplesize { Aim, Plan, Study, Warnings, plan, smallest_effect, smallest_margin }
import ./helpers { aimed, clustered, groups, higher, lower, means, proportions, rates, ratio }

const rough = "Exact tests don't hold for clusters, so the power is a normal approximation. "
  + "With few events it's rough, and a power under 70% can be much too high."

const false_passes = "False passes can be several times as likely as the level."
const too_high = "the power can be several points too high"
const too_large = "With unequal groups, the plan can be much larger than it needs to be."

fn warnings_of(found: Plan) -> Warnings {
  for note in found.notes {
    if note is :approximated(warnings) { return warnings }
  }

  Warnings {}
}

const infections = aimed(clustered(proportions(0.02), 10, 0.0), lower, 0.05)

test "a trial that passes falsely at three times its level is warned" {
  found = plan(Study { ..infections, ratio: ratio(3, 1) }, 0.0)
  expect found.groups == groups(660, 220) and found.power.is_near(0.80885, 5e-6)
  expect "{found}".contains(false_passes)
}

test "equal groups whose power is 14 points too high are warned" {
  found = plan(aimed(clustered(proportions(0.1), 50, 0.8), lower, 0.8), 0.05)
  expect found.groups == groups(200, 200) and found.power.is_near(0.84404, 5e-6)
  expect "{found}".contains(too_high) and "{found}".contains(false_passes)
}

test "a plan for rare events that has 80 clusters too many is warned, and of nothing else" {
  found = plan(Study { ..clustered(rates(0.01), 10, 0.0), ratio: ratio(3, 1) }, 0.02)
  expect found.groups == groups(1980, 660) and "{found}".ends_with("{rough} {too_large}")
}

const pairs = Study { ..clustered(proportions(0.1), 2, 0.0), target_power: 0.7 }

test "a margin's warnings follow the note's usual words, whatever the groups" {
  (shares, sizes) =
    each((ratio(1, 3), groups(6, 18)), (ratio(1, 1), groups(14, 14)), (ratio(3, 3), groups(14, 14)))
  found = plan(Study { ..aimed(pairs, lower, 0.4), ratio: shares }, 0.0)
  expect found.groups == sizes
  expect "{found}".ends_with(
    "\n- {rough} {false_passes} With a margin, {too_high}, and sometimes over 10."
  )
}

test "a study of a difference has neither of those" {
  unequal = Study { ..pairs, ratio: ratio(1, 3) }
  expect plan(unequal, 0.4).groups == groups(14, 42) and "{plan(unequal, 0.4)}".ends_with(rough)
  expect "{smallest_effect(unequal, 56)}".ends_with(rough)
}

type Kind = mean | proportion | rate

data Design {
  kind: Kind,
  aim: Aim,
  cluster_size: Int where 1 <= it <= 3,
  is_correlated: Bool,
  control_share: Int where 1 <= it <= 3,
  treatment_share: Int where 1 <= it <= 3,
}

fn Design.has_clustered_counts(self) -> Bool {
  @kind != :mean and (@cluster_size > 1 or (@kind == :rate and @is_correlated))
}

// Returns a plan from each call that gives one, and one that's raised to a minimum.
fn Design.plans(self) -> List<Plan> {
  base = match @kind {
    :mean => means
    :proportion => proportions(0.5)
    :rate => rates(0.5)
  }

  study = Study {
    ..clustered(base, @cluster_size, if @is_correlated { 0.1 } else { 0.0 }),
    aim: @aim,
    ratio: ratio(@control_share, @treatment_share),
  }

  if @aim == :difference {
    return [plan(study, 0.4), plan(study, 0.4, minimum: 300), smallest_effect(study, 600)]
  }

  given = Study { ..study, margin: 0.4 }
  [plan(given, 0.0), plan(given, 0.0, minimum: 300), smallest_margin(study, 600)]
}

test "every plan has just the warnings that its design calls for" (design: Design) {
  has_margin = design.has_clustered_counts() and design.aim != :difference
  is_unequal = design.has_clustered_counts() and design.control_share != design.treatment_share
  for found in design.plans() {
    expect "{found}".contains(too_large) == is_unequal
    expect "{found}".contains(false_passes) == has_margin
    expect warnings_of(found).may_pass_falsely == has_margin
    expect "{found}".contains(too_high) == has_margin
    expect warnings_of(found).may_overstate == has_margin
  }
}
