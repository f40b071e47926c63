import samplesize { Study, Warnings, plan, power, smallest_effect, smallest_margin }
import ./helpers { aimed, clustered, groups, lower, means, proportions, rates, ratio, scores }

// The expected values come from a separate program, which worked from the variance of a cluster's
// mean and not from a design effect.
test "clustered sizes match the reference" {
  (study, difference, sizes, expected) = each(
    (clustered(means, 20, 0.05), 0.4, groups(220, 220), 0.8152520676551),
    (clustered(rates(0.8, exposure: 2.0), 25, 0.03), -0.2, groups(275, 275), 0.8082531295418),
    (
      clustered(Study { ..proportions(0.2), ratio: ratio(1, 2) }, 30, 0.02),
      0.1,
      groups(390, 780),
      0.80643658983729,
    ),
    (
      clustered(Study { ..proportions(0.2), ratio: ratio(2, 1) }, 30, 0.02),
      0.1,
      groups(780, 390),
      0.81084567129544,
    ),
  )
  found = plan(study, difference)
  expect found.groups == sizes and found.power.is_near(expected, 1e-11) and found.test == :cluster_t
}

test "every adjustment is noted" {
  study = Study { ..clustered(proportions(0.2), 30, 0.02), ratio: ratio(1, 2), dropout: 0.1 }
  expect plan(study, 0.1).notes.map(note => "{note}") == [
    "The groups are unequal, with exactly 1 control to every 2 treatment.",
    "The groups are 14 control and 28 treatment clusters of 30. Clustering multiplies the variance by 1.52.",
    "Exact tests don't hold for clusters, so the power is a normal approximation. With few events it's rough, and a power under 70% can be much too high. "
      + "With unequal groups, the plan can be much larger than it needs to be.",
    "The sizes allow for 42 control and 84 treatment dropouts, which leaves 378 control and 756 treatment to analyze. "
      + "The power is for exactly that many.",
    "Random dropouts weren't checked, and can lower the power.",
  ]
}

test "the note on clustered rates gives all that the clusters cost" {
  // The correlation takes the plan from 144 in each group to three times as many.
  expect plan(clustered(rates(2.0), 2, 0.0), 0.5).groups == groups(144, 144)
  expect "{plan(clustered(rates(2.0), 2, 0.5), 0.5).notes[0]}"
    == "The groups are 213 control and 213 treatment clusters of 2. Clustering multiplies the variance by 3.00."
}

test "clustered means aren't called approximate" {
  expect plan(clustered(means, 20, 0.05), 0.4).notes is [:clustered(20, _, _)]
}

test "clusters of one change nothing, except for correlated rates" {
  (study, correlation) = each((means, 0.7), (proportions(0.4), 0.7), (rates(0.5), 0.0))
  expect plan(clustered(study, 1, correlation), 0.2) == plan(study, 0.2)
}

test "rates in clusters of one keep their correlation" {
  found = plan(clustered(rates(2.0), 1, 0.5), 0.5)
  expect found.groups == groups(284, 284) and found.power.is_near(0.80066, 5e-6)
  expect found.test == :cluster_t
  expect found.notes == [:clustered(1, groups(284, 284), 2.0), :approximated(Warnings {})]

  uncorrelated = plan(clustered(rates(2.0), 1, 0.0), 0.5)
  expect uncorrelated.groups == groups(145, 145) and uncorrelated.test == :conditional_poisson
}

test "no number of observations makes up for having one cluster in a group" {
  study = clustered(means, 1000, 0.0)
  expect power(study, 5.0, groups(1000, 9000)) == 0.0
  expect plan(study, 5.0).groups == groups(2000, 2000)
}

test "clustered outcomes that never vary have a power" {
  study = clustered(proportions(0.0), 10, 0.1)
  expect power(study, 1.0, groups(20, 20)) == 1.0
  expect power(study, 0.0, groups(20, 20)) <= study.alpha
}

test "a target under 70% is refused for clustered proportions" {
  study = Study { ..clustered(proportions(0.0), 2, 0.1), ratio: ratio(1, 3) }
  expect plan(Study { ..study, target_power: each(0.3, 0.699) }, 0.1) fails :invalid(:target_power)
  expect plan(Study { ..study, target_power: 0.7 }, 0.1).groups == groups(64, 192)
  expect power(Study { ..study, target_power: 0.3 }, 0.1, groups(22, 66)).is_near(0.30046, 5e-6)
}

test "a low target is refused for clustered rates, with the limit, and not for clustered means" {
  study = Study { ..clustered(rates(2.0), each(1, 5), 0.1), target_power: 0.5 }
  message = "{smallest_effect(study, 200)}" catch problem { "{problem}" }
  expect message.starts_with("the target power must") and message.contains("at least 0.7")
  expect plan(Study { ..clustered(means, 2, 0.1), target_power: 0.3 }, 0.5).groups == groups(22, 22)
}

const loose = Study { ..clustered(proportions(0.02), 5, 0.0), target_power: 0.7, sides: :one }

test "a one-sided level over 0.1 is refused for clustered counts, except by `power`" {
  study = Study { ..loose, alpha: each(0.2, 0.11) }
  expect plan(study, 0.28) fails :invalid(:alpha)
  expect smallest_effect(study, 20) fails :invalid(:alpha)
  expect power(study, 0.28, groups(10, 10)) succeeds
}

test "a loose level is refused for clustered counts with a margin, on one side or two" {
  base = each(loose, Study { ..clustered(rates(2.0), 1, 0.1), sides: :one })
  study = each(Study { ..base, alpha: 0.11 }, Study { ..base, alpha: 0.21, sides: :two })
  expect plan(aimed(study, lower, 0.3), 0.0) fails :invalid(:alpha)
  expect smallest_margin(Study { ..study, aim: lower }, 200) fails :invalid(:alpha)
}

test "a level of 0.1 is still planned, and so are clustered means at any level" {
  study = each(Study { ..loose, alpha: 0.1 }, Study { ..loose, alpha: 0.2, sides: :two })
  expect plan(study, 0.28).groups == groups(15, 15)

  loose_scores = Study { ..scores, alpha: 0.2, sides: :one }
  expect plan(clustered(loose_scores, 20, 0.05), 4.0).groups == groups(80, 80)
}
