import samplesize { Aim, Direction, Input, Problem, Study, max_count, plan, power }
import samplesize { smallest_effect, smallest_margin }
import ./helpers {
  aimed, clustered, groups, higher, lower, means, proportions, rates, ratio, scores,
}

const nan = F64.nan()
const infinity = F64.infinity()

fn expect_bad_difference(study: Study, difference: F64, input: Input) {
  expect plan(study, difference) fails Problem.invalid(input)
  expect power(study, difference, groups(9, 9)) fails Problem.invalid(input)
  if input != :margin {
    expect smallest_margin(
      Study { ..study, aim: :equivalence },
      100,
      difference,
    ) fails Problem.invalid(input)
  }
}

fn expect_bad_study(study: Study, input: Input) {
  expect_bad_difference(study, 0.1, input)
  expect smallest_effect(study, 100, each(Direction.all)) fails Problem.invalid(input)
}

test "a bad standard deviation is refused" {
  study = Study { outcome: :means(each(0.0, -1.0, nan, infinity)) }
  expect_bad_study(study, :standard_deviation)
}

test "a proportion outside 0 to 1 is refused, in either group" {
  expect_bad_study(proportions(each(-0.1, 1.1, nan)), :control_proportion)
  expect_bad_difference(proportions(0.3), each(-0.31, 0.71, nan), :treatment_proportion)
}

test "a bad rate or exposure is refused" {
  bad = each(-3.0, nan, infinity)
  expect_bad_study(rates(bad), :control_rate)
  expect_bad_difference(rates(2.0), bad, :treatment_rate)
  expect_bad_study(rates(2.0, each(bad, 0.0)), :exposure)
}

test "a bad alpha is refused" {
  study = Study { ..means, alpha: each(0.0, -0.05, 1e-101, 0.5, 5.0, nan) }
  expect_bad_study(study, :alpha)
}

test "a difference that isn't finite is refused" {
  expect_bad_difference(means, each(nan, infinity, -infinity), :difference)
}

test "empty or oversized groups are refused" {
  size = each(0, -1, max_count, Int.max_value(), Int.min_value())
  expect power(means, 1.0, each(groups(size, 9), groups(9, size))) fails :invalid(:groups)
}

test "a bad target power is refused" {
  study = Study { ..means, target_power: each(0.0, 0.05, 1.0, 80.0, nan) }
  expect_bad_study(study, :target_power)
}

test "a bad ratio is refused" {
  share = each(0, -1, max_count, Int.max_value(), Int.min_value())
  study = Study { ..means, ratio: each(ratio(share, 1), ratio(1, share)) }
  expect_bad_study(study, :ratio)
}

test "a bad dropout is refused" {
  expect_bad_study(Study { ..means, dropout: each(-0.1, 1.0, 15.0, nan) }, :dropout)
}

test "bad clusters are refused" {
  size = each(0, -1, max_count, Int.max_value())
  expect_bad_study(clustered(means, size, 0.1), :cluster_size)
  expect_bad_study(clustered(means, 9, each(-0.1, 1.0, nan)), :correlation)
}

test "part of a cluster is refused" {
  expect power(clustered(means, 10, 0.1), 1.0, each(groups(55, 50), groups(50, 55))) fails :invalid(
    :whole_clusters
  )
}

test "a bad limit is refused" {
  expect plan(means, 1.0, max_total: each(0, -1, max_count + 1)) fails :invalid(:total)
}

test "a margin that isn't positive and finite is refused" {
  base = each(means, proportions(0.5), rates(2.0))
  study = aimed(base, each(higher, lower, Aim.equivalence), each(0.0, -1.0, infinity, nan))
  expect_bad_difference(study, 0.0, :margin)
}

test "a margin that puts a boundary at the end of its range, or past it, is refused" {
  study = each(
    aimed(proportions(0.95), :equivalence, 0.05),
    aimed(proportions(0.95), lower, 0.05),
    aimed(proportions(0.05), higher, 0.05),
    aimed(proportions(0.05), :equivalence, 0.06),
    aimed(rates(0.5), higher, 0.5),
    aimed(rates(0.5, exposure: 4.0), :equivalence, 0.5),
  )
  expect_bad_difference(study, 0.0, :margin)
}

test "only the aim's own boundaries have to be in range" {
  study = each(
    aimed(proportions(0.95), higher, 0.5),
    aimed(proportions(0.05), lower, 0.5),
    aimed(proportions(1.0), higher, 1e-20),
    aimed(rates(0.5), lower, 3.0),
  )
  expect power(study, 0.0, groups(9, 9)) succeeds
}

test "a margin is never ignored, or taken to be 0" {
  expect_bad_study(aimed(means, :difference, 0.5), :margin)
  expect_bad_difference(Study { ..means, aim: each(higher, lower, Aim.equivalence) }, 0.0, :margin)
}

test "a study with a margin has no smallest effect" {
  study = aimed(scores, each(higher, lower, Aim.equivalence), 5.0)
  expect smallest_effect(study, 128) fails :invalid(:aim)
}

test "the smallest margin is refused for a difference, a bad margin or a bad total" {
  expect smallest_margin(means, 100) fails :invalid(:aim)
  expect smallest_margin(aimed(means, higher, nan), 100) fails :invalid(:margin)
  expect smallest_margin(Study { ..means, aim: higher }, each(0, max_count + 1)) fails :invalid(
    :total
  )
}

fn expect_each_call_fails(study: Study, total: Int, problem: Problem) {
  expect plan(study, 0.1, total) fails problem
  expect smallest_effect(study, total) fails problem
  expect smallest_margin(Study { ..study, aim: lower }, total) fails problem
}

test "the total is refused first, then the level, then the target, and then a lack of room" {
  study = Study {
    ..clustered(proportions(0.3), 10, 0.05),
    sides: :one,
    alpha: 0.2,
    target_power: 0.5,
  }

  expect_each_call_fails(study, 0, :invalid(:total))
  expect_each_call_fails(study, 1, :invalid(:alpha))
  expect_each_call_fails(Study { ..study, alpha: 0.05 }, 1, :invalid(:target_power))

  valid = Study { ..study, alpha: 0.05, target_power: 0.8 }
  expect_each_call_fails(valid, 1, :unreachable(:no_room(groups(10, 10))))
}

test "a wrong aim is refused before a bad outcome, and a missing margin after it" {
  study = Study { outcome: :means(standard_deviation: 0.0) }
  expect smallest_effect(Study { ..study, aim: :equivalence }, 100) fails :invalid(:aim)
  expect smallest_margin(study, 100) fails :invalid(:aim)
  expect plan(Study { ..study, aim: :equivalence }, 0.0, 100) fails :invalid(:standard_deviation)
}

test "a problem says what's wrong" {
  (problem, ending) = each(
    (
      Problem.invalid(:alpha),
      "alpha must be at least 1e-100 and below 0.5, and give a one-sided level of at most 0.1 to plan clustered proportions or rates",
    ),
    (Problem.too_many_events, "more than 10^12 events, which is too many to count"),
    (Problem.unreachable(:no_difference), "can't be reached: there's no difference to detect"),
    (Problem.unreachable(:beyond_boundary(-5.0)), "on or beyond the margin's boundary, -5"),
    (Problem.unreachable(:no_margin), "can't be reached: no margin that's allowed is large enough"),
    (Problem.every_margin, "every margin reaches the target power, however small"),
    (Problem.unreachable(:no_room(groups(4, 7))), "groups, which are 4 control and 7 treatment"),
    (
      Problem.unreachable(:too_few(groups(1, 2))),
      "too few observations or clusters to run the test",
    ),
  )
  expect "{problem}".ends_with(ending)
}

test "a refusal's message names its input" {
  input = each(Input.all)
  words = match input {
    :control_proportion => "the control's proportion must"
    :treatment_proportion => "proportion plus the difference"
    :control_rate => "the control's rate must"
    :treatment_rate => "rate plus the difference"
    :cluster_size => "a cluster must"
    :groups => "each group must have"
    :whole_clusters => "whole number of clusters"
    else => "{input.name.replace("_", " ")} must"
  }

  expect "{Problem.invalid(input)}".contains(words)
}
