import samplesize { Problem, Study, max_count, plan, power }
import ./helpers { clustered, groups, means, proportions, rates, ratio }

const nan = F64.nan()
const infinity = F64.infinity()

test "a bad standard deviation is refused" {
  study = Study { outcome: :means(each(0.0, -1.0, nan, infinity)) }
  expect power(study, 1.0, groups(9, 9)) fails :invalid(:standard_deviation)
}

test "a proportion outside 0 to 1 is refused, in either group" {
  expect plan(proportions(each(-0.1, 1.1, nan)), 0.1) fails :invalid(:control_proportion)
  expect plan(proportions(0.3), each(-0.31, 0.71, nan)) fails :invalid(:treatment_proportion)
}

test "a bad rate or exposure is refused" {
  bad = each(-3.0, nan, infinity)
  expect plan(rates(bad), 1.0) fails :invalid(:control_rate)
  expect plan(rates(2.0), bad) fails :invalid(:treatment_rate)
  expect plan(rates(2.0, each(bad, 0.0)), 1.0) fails :invalid(:exposure)
}

test "a bad alpha is refused" {
  study = Study { ..means, alpha: each(0.0, -0.05, 1e-101, 0.5, 5.0, nan) }
  expect power(study, 1.0, groups(9, 9)) fails :invalid(:alpha)
}

test "a difference that isn't finite is refused" {
  expect power(means, each(nan, infinity, -infinity), groups(9, 9)) fails :invalid(:difference)
}

test "empty or oversized groups are refused" {
  size = each(0, -1, max_count, Int.max_value(), Int.min_value())
  expect power(means, 1.0, each(groups(size, 9), groups(9, size))) fails :invalid(:groups)
}

test "a bad target power is refused" {
  study = Study { ..means, target_power: each(0.0, 0.05, 1.0, 80.0, nan) }
  expect plan(study, 1.0) fails :invalid(:target_power)
}

test "a bad ratio is refused" {
  share = each(0, -1, max_count, Int.max_value(), Int.min_value())
  study = Study { ..means, ratio: each(ratio(share, 1), ratio(1, share)) }
  expect plan(study, 1.0) fails :invalid(:ratio)
}

test "a bad dropout is refused" {
  expect plan(Study { ..means, dropout: each(-0.1, 1.0, 15.0, nan) }, 1.0) fails :invalid(:dropout)
}

test "bad clusters are refused" {
  size = each(0, -1, max_count, Int.max_value())
  expect plan(clustered(means, size, 0.1), 1.0) fails :invalid(:cluster_size)
  expect plan(clustered(means, 9, each(-0.1, 1.0, nan)), 1.0) fails :invalid(:correlation)
}

test "part of a cluster is refused" {
  expect power(clustered(means, 10, 0.1), 1.0, each(groups(55, 50), groups(50, 55))) fails :invalid(
    :whole_clusters
  )
}

test "a bad limit is refused" {
  expect plan(means, 1.0, max_total: each(0, -1, max_count + 1)) fails :invalid(:total)
}

test "a problem says what's wrong" {
  (problem, ending) = each(
    (Problem.invalid(:alpha), "alpha must be at least 1e-100 and below 0.5"),
    (Problem.too_many_events, "more than 10^12 events, which is too many to count"),
    (Problem.unreachable(:no_difference), "can't be reached: there's no difference to detect"),
    (Problem.unreachable(:no_room(groups(4, 7))), "groups, which are 4 control and 7 treatment"),
    (
      Problem.unreachable(:too_few(groups(1, 2))),
      "too few observations or clusters to run the test",
    ),
  )
  expect "{problem}".ends_with(ending)
}
