import samplesize { Direction, Study, max_count, power, smallest_effect }
import ./helpers { clustered, groups, means, proportions, rates, ratio }

test "the effect for means is where the published power is met" {
  // R's power.t.test gives 0.8689528 for a difference of 1, with 20 in each group.
  study = Study { outcome: :means(standard_deviation: 12.0), target_power: 0.8689528 }
  expect smallest_effect(study, 40).difference.is_near(12.0, 1e-5)
  expect smallest_effect(study, 40, :decrease).difference.is_near(-12.0, 1e-5)
}

test "the effect for counts is where the reference's power is met" {
  (study, target_power, total, direction, expected) = each(
    (proportions(0.1), 0.8072677063847893, 138, Direction.increase, 0.2),
    (proportions(0.6), 0.8094570409719196, 140, Direction.decrease, -0.25),
    (rates(0.0, exposure: 0.5), 0.8087639379203734, 160, Direction.increase, 0.2),
    (rates(1.0), 0.8017196081104189, 100, Direction.decrease, -0.5),
  )
  found = smallest_effect(Study { ..study, target_power }, total, direction)
  expect found.difference.is_near(expected, 1e-10) and found.power >= target_power
}

test "a total that doesn't fit the design is rounded down, with a note" {
  study = Study { ..clustered(means, 10, 0.05), ratio: ratio(1, 2) }
  found = smallest_effect(study, 329)
  expect found.groups == groups(100, 200)
  expect "{found.notes[0]}"
    == "The total was rounded down by 29, to fit the ratio and any clusters."
  expect smallest_effect(study, 300).notes == found.notes[1..]
  expect power(study, found.difference * 0.999999, found.groups) < 0.8
}

test "an effect that's found at a peak comes with the shortfalls after it" {
  expect smallest_effect(proportions(0.4), 204).shortfalls.first()?.groups == groups(103, 103)
}

test "a study that's too small for any effect is unreachable" {
  expect smallest_effect(means, 1) fails :unreachable(:no_room(_))
  expect smallest_effect(means, 3) fails :unreachable(:too_few(_))
  expect smallest_effect(proportions(0.5), 10) fails :unreachable(:effect_limit(_, _))
  expect smallest_effect(rates(0.01), 200, :decrease) fails :unreachable(:effect_limit(_, _))
}

test "a rate that no test can be run on is unreachable, and not too large to count" {
  study = each(clustered(rates(0.0), 2, 0.1), Study { ..rates(1.0), dropout: 0.6 })
  expect smallest_effect(study, 4) fails :unreachable(:too_few(_))
}

test "an unreachable effect says how close the largest comes" {
  // Six events against none are significant, and five aren't. Two are expected.
  message = "{smallest_effect(rates(0.02), 200, :decrease)}" catch problem { "{problem}" }
  expect message
    == "the target power can't be reached: even the largest possible difference, -0.02, gives 1.65%"
}

test "a value that can't move that way has no difference to detect" {
  (study, direction) = each(
    (proportions(1.0), Direction.increase),
    (proportions(0.0), Direction.decrease),
    (rates(0.0), Direction.decrease),
  )
  expect smallest_effect(study, 100, direction) fails :unreachable(:no_difference)
}

test "a bad total is refused" {
  expect smallest_effect(means, each(0, -1, max_count + 1)) fails :invalid(:total)
}

test "a control with too many events to count is refused" {
  expect smallest_effect(rates(1e11), 100, each(Direction.all)) fails :too_many_events
}

// README.md gives this as a known limit.
test "a treatment's rate that overflows is reported as too many events" {
  expect smallest_effect(rates(8e307, exposure: 5e-324), 100) fails :too_many_events
}
