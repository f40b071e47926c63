// The expected sizes come from a separate program that tried every size and every table, with its
// p-values as exact fractions.

import samplesize { Study, plan }
import ./helpers { groups, proportions, ratio }

test "sizes for proportions match the reference" {
  (control, difference, share, size, power) = each(
    (0.1, 0.2, 1, 69, 0.8072677063847893),
    (0.6, -0.25, 1, 70, 0.8094570409719196),
    (0.2, 0.3, 2, 34, 0.810616673379742),
    (0.0, 0.2, 1, 39, 0.8199867998779663),
  )
  found = plan(Study { ..proportions(control), ratio: ratio(1, share) }, difference)
  expect found.groups == groups(size, size * share) and found.power.is_near(power, 1e-12)
}

test "a size that only just reaches the target is found, though the next five don't" {
  expect plan(proportions(0.4), 0.2).groups == groups(102, 102)
}

test "a limit inside a dip doesn't hide the size before it" {
  expect plan(proportions(0.4), 0.2, max_total: 210).groups == groups(102, 102)
  expect plan(proportions(0.4), 0.2, max_total: 203) fails :unreachable(:size_limit(_))
}

test "never against always takes four in each group" {
  expect plan(proportions(0.0), 1.0).groups == groups(4, 4)
}

test "a target that's a hair under certainty is reached" {
  study = Study { ..proportions(0.2), target_power: 1.0 - F64.epsilon() / 2.0 }
  expect plan(study, 0.5).power >= study.target_power
}

test "a hopeless difference is reported without trying every size" {
  expect plan(proportions(0.5), 1e-9) fails :unreachable(:size_limit(_))
}
