// Plans studies that are too large for the ordinary tests. At these sizes, the exact answers have
// to be close to the normal approximation with a continuity correction.

import samplesize { Study, max_count }

// This is the sum of the normal points for a two-sided 5% level and 80% power.
const z = 1.959963984540054 + 0.8416212335729143

data Mismatch { name: Text, found: F64, expected: F64 }

fn compare(name: Str, found: F64, expected: F64, tolerance: F64) {
  if not found.is_near(expected, tolerance) { fail Mismatch { name, found, expected } }
}

fn size_for(study: Study, difference: F64) -> F64 {
  F64(samplesize.plan(study, difference, max_total: max_count).groups.control)
}

fn main() {
  means = Study { outcome: :means(standard_deviation: 1.0) }
  compare("means", size_for(means, 6e-6), 2.0 * z * z / 36e-12 + 1.0, 1.0)
  compare("effect", samplesize.smallest_effect(means, max_count).difference, z * 2e-6, 1e-15)

  proportions = Study { outcome: :proportions(control: 0.1) }
  variance = 0.1 * 0.9 + 0.101 * 0.899
  compare("proportions", size_for(proportions, 0.001), z * z * variance / 1e-6 + 2000.0, 20.0)

  rates = Study { outcome: :rates(control: 100.0, exposure: 1.0) }
  compare("rates", size_for(rates, 0.05), z * z * 200.05 / 0.0025 + 40.0, 2.0)

  // The first is about the largest whose sizes are all tried, and the second has billions to skip.
  for (rate, size) in [(5e-5, 497_920.0), (1e-9, 24_895_958_230.0)] {
    started = Clock.monotonic()
    compare("rare events", size_for(Study { outcome: :rates(rate, 1.0) }, rate), size, 0.0)
    compare("seconds for rare events", (Clock.monotonic() - started).float_seconds(), 0.0, 2.0)
  }

  // The score test has no continuity correction. The first size was checked against a separate
  // model of the rules.
  for (study, size, tolerance) in [
    (Study { ..proportions, aim: :non_inferiority(:higher), margin: 0.001 }, 1_413_000.0, 1000.0),
    (
      Study { outcome: :rates(1e5, 1.0), aim: :non_inferiority(:lower), margin: 20.0 },
      z * z * 500.0,
      1.0,
    ),
  ] {
    started = Clock.monotonic()
    found = samplesize.plan(study, 0.0)
    compare("score test", F64(found.groups.control), size, tolerance)
    compare(
      "its notes",
      F64(found.notes.count(note => note is :maybe_not_smallest)),
      if size > 5000.0 { 1.0 } else { 0.0 },
      0.0,
    )
    compare("seconds for a score test", (Clock.monotonic() - started).float_seconds(), 0.0, 10.0)
  }

  // The most sizes have to be ruled out for unequal groups, a strict level and a high target.
  strict = Study {
    outcome: :proportions(control: 0.05),
    aim: :equivalence,
    margin: 0.002,
    ratio: samplesize.Ratio { control: 1, treatment: 10 },
    alpha: 0.001,
    target_power: 0.99,
  }

  began = Clock.monotonic()
  compare("strict score test", size_for(strict, 0.0), 449_500.0, 2000.0)
  compare("seconds for a strict score test", (Clock.monotonic() - began).float_seconds(), 0.0, 3.0)

  // These are raised far past what they need, where every size has all the power there is.
  for (study, minimum) in [
    (proportions, 5_000_000),
    (Study { outcome: :rates(control: 0.5, exposure: 1.0) }, max_count / 2),
    (Study { ..proportions, aim: :equivalence, margin: 0.09 }, max_count / 2),
  ] {
    found = samplesize.plan(study, 0.05, max_total: max_count, minimum)
    compare("raised", F64(found.groups.control), F64(minimum), 0.0)
    compare("its power", found.power, 1.0, 1e-10)
  }

  // These have the most pairs of groups to average. Their power is smooth, so it barely moves.
  for outcome in [means.outcome, :rates(control: 10.0, exposure: 1.0)] {
    found = samplesize.smallest_effect(Study { outcome, dropout: 0.5 }, 1000, :decrease)
    compare("average", found.average_power else panic("1,000 are averaged"), 0.8, 0.001)
  }

  // This is the largest study, and for rates it has nearly the most events.
  largest = samplesize.Groups { control: max_count / 2, treatment: max_count / 2 }
  compare("most observations", samplesize.power(proportions, z * 0.6e-6, largest), 0.8, 1e-5)
  frequent = Study { outcome: :rates(control: 0.81, exposure: 1.0) }
  compare("most events", samplesize.power(frequent, z * 1.8e-6, largest), 0.8, 1e-5)
  for (study, error) in [(proportions, 0.6e-6), (frequent, 1.8e-6)] {
    with_margin = Study { ..study, aim: :non_inferiority(:higher), margin: z * error }
    compare("largest score test", samplesize.power(with_margin, 0.0, largest), 0.8, 1e-5)
  }
}
