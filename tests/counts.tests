// The expected sizes come from a separate program that tried every size and every table, with its
// p-values as exact fractions.

import samplesize { Study, plan, power, smallest_effect }
import ./helpers { clustered, groups, proportions, rates, ratio }

test "sizes for proportions match the reference" {
  (control, difference, share, size, expected) = each(
    (0.1, 0.2, 1, 69, 0.8072677063847893),
    (0.6, -0.25, 1, 70, 0.8094570409719196),
    (0.2, 0.3, 2, 34, 0.810616673379742),
    (0.0, 0.2, 1, 39, 0.8199867998779663),
  )
  found = plan(Study { ..proportions(control), ratio: ratio(1, share) }, difference)
  expect found.groups == groups(size, size * share) and found.power.is_near(expected, 1e-12)
}

test "a size that only just reaches the target is found, though the next five don't" {
  expect plan(proportions(0.4), 0.2).groups == groups(102, 102)
}

test "a limit inside a dip doesn't hide the size before it" {
  expect plan(proportions(0.4), 0.2, max_total: 210).groups == groups(102, 102)
  expect plan(proportions(0.4), 0.2, max_total: 203) fails :unreachable(:size_limit(_))
}

test "never against always takes four in each group" {
  expect plan(proportions(0.0), 1.0).groups == groups(4, 4)
}

test "a target that's a hair under certainty is reached" {
  study = Study { ..proportions(0.2), target_power: 1.0 - F64.epsilon() / 2.0 }
  expect plan(study, 0.5).power >= study.target_power
}

test "a hopeless difference is reported without trying every size" {
  expect plan(proportions(0.5), 1e-9) fails :unreachable(:size_limit(_))
}

test "sizes for rates match the reference" {
  (control, exposure, difference, share, size, expected) = each(
    (0.5, 1.0, 0.5, 1, 50, 0.8017196081104189),
    (0.3, 2.0, -0.2, 2, 33, 0.8125854802885861),
    (0.0, 0.5, 0.2, 1, 80, 0.8087639379203734),
  )
  found = plan(Study { ..rates(control, exposure), ratio: ratio(share, 1) }, difference)
  expect found.groups == groups(size * share, size) and found.power.is_near(expected, 1e-12)
}

test "a high rate is planned, though max_total observations of it couldn't be counted" {
  expect plan(rates(50_000.0), 1000.0).groups == groups(1, 1)
}

test "too many events to count isn't reported as unreachable" {
  expect plan(rates(1e300, each(1.0, 1e300)), 1e300) fails :too_many_events
  expect plan(clustered(rates(1e6), 10, 0.1), 1e-3) fails :too_many_events
  expect power(rates(1e6), 1.0, groups(600_000, 600_000)) fails :too_many_events
}

test "events are counted up to 10^12, at the higher of the two rates" {
  // Each observation expects up to 4 events. Clusters make the power quick to work out.
  (control, difference) = each((1.0, 1.0), (2.0, -1.0))
  study = clustered(rates(control, exposure: 2.0), 2, 0.1)
  half = 125_000_000_000
  expect power(study, difference, groups(half, half)) == 1.0
  expect power(study, difference, groups(half, half + 2)) fails :too_many_events
}

test "a high rate that's watched only briefly doesn't have too many events" {
  // This expects 3 million.
  expect power(rates(1e6, exposure: 1e-6), 1e6, groups(1_000_000, 1_000_000)).is_near(1.0, 1e-10)
}

test "each call counts the same events, whatever the unit of time" {
  // Each observation expects up to 4 events again, and powers of 2 keep that exact.
  unit = F64(2).powi(each(-40, -1, 1, 40))
  study = clustered(rates(4.0 * unit, exposure: 1.0 / unit), 2, 0.1)
  half = 125_000_000_000
  expect power(study, -unit, groups(half, half)) == 1.0
  expect power(study, -unit, groups(half, half + 2)) fails :too_many_events
  expect plan(study, -1e-9 * unit, 2 * half) fails :unreachable(:size_limit(_))
  expect plan(study, -1e-9 * unit, 2 * half + 4) fails :too_many_events
  expect smallest_effect(study, 2 * half, :decrease).groups == groups(half, half)
  expect smallest_effect(study, 2 * half + 4, :decrease) fails :too_many_events
}

test "an exact test can be run on a group of one" {
  // One event in the one observation has a p-value of 1 in 40, which is half of alpha.
  expect power(proportions(0.0), 1.0, groups(39, 1)) == 1.0
  expect power(proportions(0.0), 1.0, groups(38, 1)) == 0.0
}
