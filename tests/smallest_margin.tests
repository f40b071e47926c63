// The smallest margin that a total can show.

import samplesize { Study, power, smallest_margin }
import ./helpers { clustered, groups, higher, lower, proportions, rates, scores }

const no_worse = Study { ..scores, aim: higher }

test "the smallest margin comes with a whole plan, for the largest groups in the total" {
  found = smallest_margin(no_worse, 201)
  expect found.margin is some(margin) and margin.is_near(3.98139, 1e-5)
  expect found.groups == groups(100, 100) and found.notes == [:rounded_down(1)]
  expect found.aim == higher and "{found}".contains("With a margin of 3.98139,")
}

test "the smallest margin for equivalence clears the expected difference and the other boundary" {
  found = smallest_margin(Study { ..scores, aim: :equivalence }, 201, difference: each(1.0, -1.0))
  expect "{found}".contains("With a margin of 5.03839,")
}

test "a score test's power jumps past the target, and the margin in the text is past the jump" {
  study = Study { ..proportions(0.85), aim: higher }
  found = smallest_margin(study, 400)
  expect "{found}".contains("With a margin of 0.101041,") and found.power.is_near(0.80264, 5e-6)
  expect power(Study { ..study, margin: 0.101041 }, 0.0, found.groups) >= 0.8
  expect power(Study { ..study, margin: 0.10104 }, 0.0, found.groups) < 0.8
}

test "a margin that the study already has makes no difference" {
  expect smallest_margin(Study { ..no_worse, margin: 1.0 }, 200) == smallest_margin(no_worse, 200)
}

test "a treatment that's clearly better has no smallest margin" {
  (study, difference) = each(
    (no_worse, 10.0),
    (Study { ..proportions(0.5), aim: lower }, -0.4),
    (Study { ..rates(1.0), aim: higher }, 2.0),
    (Study { ..clustered(rates(2.0), 5, 0.1), aim: lower }, -1.5),
  )
  expect smallest_margin(study, 201, difference) fails :every_margin
}

test "a control with no events still needs a margin" {
  study = Study { ..each(proportions(0.0), rates(0.0), clustered(rates(0.0), 2, 0.1)), aim: lower }
  expect smallest_margin(study, 200).margin is some(margin) and 0.03 < margin < 0.1
}

test "no margin will do if the study is too small, or if none that's allowed clears the difference" {
  (study, total, difference) = each(
    (Study { ..proportions(0.85), aim: :equivalence }, 20, 0.0),
    (Study { ..proportions(0.85), aim: :equivalence }, 20_000, -0.2),
    (Study { ..rates(0.5), aim: higher }, 20_000, -0.5),
    (Study { ..each(proportions(0.0), rates(0.0)), aim: higher }, 200, 0.5),
  )
  expect smallest_margin(study, total, difference) fails :unreachable(:no_margin)
}

test "a likely false pass doesn't make a margin enough" {
  // These groups pass falsely more often than the target, even with a margin a little under 0.1.
  study = Study { ..proportions(0.5), aim: higher, sides: :one, target_power: 0.06 }
  expect power(Study { ..study, margin: 0.099 }, -0.1, groups(3, 3)) > 0.06
  found = smallest_margin(study, 6, -0.1)
  expect found.margin is some(margin) and margin > 0.1 and "{found}".contains("margin of 0.100001,")
}

test "a total is refused as it is for the smallest effect" {
  expect smallest_margin(no_worse, 1) fails :unreachable(:no_room(_))
  expect smallest_margin(no_worse, 3) fails :unreachable(:too_few(_))
  expect smallest_margin(Study { ..rates(1e11), aim: lower }, 100) fails :too_many_events

  low = Study { ..clustered(rates(2.0), 5, 0.1), aim: lower, target_power: 0.6 }
  expect smallest_margin(low, 100) fails :invalid(:target_power)
}
