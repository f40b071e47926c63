import samplesize { Aim, Study, max_count, plan, power, smallest_effect }
import ./helpers { aimed, groups, higher, lower, means, proportions, rates, ratio }

test "a smooth curve is evenly spaced through the answer" {
  found = plan(means, 0.5)
  expect found.curve.map(point => point.groups.control) == List.filled_by(19, i => 1 + 7 * i)
  expect found.curve.all(point => point.power == power(means, 0.5, point.groups))
  expect found.shortfalls.is_empty() and found.notes.is_empty() and found.test == :student_t
}

test "a curve goes past max_total, and stops at the largest study" {
  expect plan(means, 0.5, max_total: 128).curve.last()?.groups == groups(127, 127)

  study = Study { ..means, ratio: ratio(2, max_count - 3) }
  expect plan(study, 9.0, max_total: max_count).curve.size == 1
}

test "larger sizes that fall short are listed and noted" {
  found = plan(proportions(0.4), 0.2)
  expect found.shortfalls.map(point => point.groups.control) == [103, 104, 105, 106, 107]
  expect found.notes.map(note => "{note}") == [
    "Power zigzags with size. It falls short at 5 of the larger sizes checked, up to 107 control and 107 treatment, "
      + "and drops as low as 77.49%. Every size checked above that reaches the target.",
  ]
}

test "the count of sizes that reach the target starts again after each shortfall" {
  // The last shortfall is 107, and a plan of 102 needs 30 in a row.
  sizes = plan(proportions(0.4), 0.2).curve.map(point => point.groups.control)
  expect sizes.filter(size => 102 <= size <= 137) == List.filled_by(36, i => 102 + i)
}

test "dips that stay above the target aren't noted" {
  found = plan(proportions(0.1), 0.2)
  expect found.shortfalls.is_empty() and found.notes.is_empty() and found.test == :fisher_exact
}

// Tries every size from the plan's up to twice that. The ratio has to be 1 to some number.
fn expect_every_shortfall(study: Study, difference: F64) {
  found = plan(study, difference)
  var short = List<Int>()
  for size in found.groups.control..2 * found.groups.control {
    tried = groups(size, size * study.ratio.treatment)
    if power(study, difference, tried) < study.target_power { short.push(size) }
  }

  expect found.shortfalls.map(point => point.groups.control) == short
}

test "no shortfall up to twice the size is missed, where the dips are widest" {
  gap = each(0.4, 0.3, 0.2, 0.15, 0.12, 0.1)
  target_power = each(0.3, 0.5, 0.7, 0.8, 0.9)
  expect_every_shortfall(Study { ..proportions(0.5 - gap / 2.0), target_power }, gap)
}

test "no shortfall is missed for rates, with or without dropouts" {
  study = Study {
    ..rates(each(0.05, 0.3)),
    ratio: ratio(1, each(1, 3)),
    dropout: each(0.0, 0.03, 0.4),
  }

  expect_every_shortfall(study, each(-0.05, 0.15))
}

test "no shortfall is missed for a score test, whose dips are widest when events are rare" {
  (base, margin) = each((proportions(0.5), 0.2), (proportions(0.9), 0.09), (rates(0.05), 0.045))
  study = Study {
    ..aimed(base, each(higher, lower, Aim.equivalence), margin),
    ratio: ratio(1, each(1, 3)),
    target_power: each(0.2, 0.8),
  }

  expect_every_shortfall(study, 0.0)
}

test "no shortfall is missed in a large study, where a dip can come after over 20 good sizes" {
  study = proportions(0.495)
  found = smallest_effect(study, 2 * each(20_000, 20_040, 20_140, 20_160))
  sizes = List.filled_by(400, i => found.groups.control + i)
  expect found.shortfalls.map(point => point.groups.control)
    == sizes.filter(size => power(study, found.difference, groups(size, size)) < 0.8)
}

test "an exact test's curve goes past the total too, to about twice the size" {
  study = each(proportions(0.4), rates(0.4))
  size = plan(study, 0.2).groups.control
  for found in [plan(study, 0.2, max_total: 2 * size), smallest_effect(study, 2 * size)] {
    expect found.curve.any(point => point.groups.control > size * 19 / 10 - 1)
  }
}

test "unequal groups are noted" {
  expect plan(Study { ..means, ratio: ratio(4, 6) }, 0.5).notes.map(note => "{note}")
    == ["The groups are unequal, with exactly 2 control to every 3 treatment."]
}

test "a dip that's half a billion sizes wide is noted, without listing them all" {
  study = Study { ..rates(4e-11), ratio: ratio(1, 100) }
  found = smallest_effect(study, max_count / 2)
  expect found.shortfalls.size > 0 and found.curve.size < 200_000
}

// README.md gives this example of what the samples can miss.
test "very unequal groups can dip again, long after the sizes that are checked one by one" {
  study = Study { ..rates(0.001), ratio: ratio(1, 100) }
  expect plan(study, 0.0042).groups == groups(1480, 148_000)
  expect power(study, 0.0042, groups(1600, 160_000)).is_near(0.79, 0.0005)
}

test "a score test's dip that never ends is followed only so far" {
  // The difference is all but on the boundary, and a few small sizes pass falsely this often.
  study = Study { ..aimed(proportions(0.5), higher, 0.1), sides: :one, target_power: 0.06 }
  found = plan(study, -0.0999999)
  expect found.groups == groups(3, 3) and found.shortfalls.size > 9000
  expect found.curve.last()?.groups == groups(10_005, 10_005)
}
