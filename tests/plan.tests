import samplesize { Problem, Study, Test, max_count, plan }
import ./helpers { groups, means, rates, ratio }

test "sizes for means match the published tables" {
  (difference, target_power, size) =
    each((0.2, 0.8, 394), (0.5, 0.8, 64), (0.8, 0.8, 26), (0.5, 0.9, 86), (-1.0, 0.9, 23))
  expect plan(Study { ..means, target_power }, difference).groups == groups(size, size)
}

test "a one-sided test needs fewer observations than a two-sided one" {
  expect plan(Study { ..means, sides: :one }, 0.5).groups == groups(51, 51)
}

test "unequal groups keep their ratio" {
  expect plan(Study { ..means, ratio: ratio(1, 2) }, 0.5).groups == groups(48, 96)
  expect plan(Study { ..means, ratio: ratio(3, 2) }, 0.5).groups == groups(81, 54)
}

test "a ratio that isn't in its lowest terms costs nothing" {
  expect plan(Study { ..means, ratio: ratio(50, 50) }, 0.5).groups == groups(64, 64)
}

test "an overwhelming difference still needs two in each group" {
  expect plan(means, 1e300).groups == groups(2, 2)
}

test "no difference is unreachable" {
  expect plan(means, each(0.0, -0.0)) fails :unreachable(:no_difference)
}

test "the limit may be met exactly, and one less is unreachable" {
  expect plan(means, 0.5, max_total: 128).groups == groups(64, 64)
  _ = plan(means, 0.5, max_total: 127) catch problem {
    expect "{problem}"
      == "the target power can't be reached: "
        + "the largest groups within max_total, 63 control and 63 treatment, give 79.51%"
  }

  expect plan(means, 0.5, max_total: 127) fails :unreachable(:size_limit(_))
}

test "a limit that's below the ratio is unreachable" {
  study = Study { ..means, ratio: ratio(4, 7) }
  expect plan(study, 9.0, max_total: 10) fails Problem.unreachable(:no_room(_))
}

test "the default limit is 100 million" {
  message = "{plan(means, 1e-5)}" catch problem { "{problem}" }
  expect message.contains("within max_total, 50,000,000 control and 50,000,000 treatment,")
}

test "a plan says which test its power is for" {
  expect "{plan(means, 0.5)}".ends_with("power, by Student's t test.")
  expect "{plan(rates(0.5), 0.5)}".ends_with("power, by the exact conditional Poisson test.")
}

test "only Fisher's test and the conditional Poisson test are marked as exact" {
  expect Test.all.size == 6
  expect Test.all.filter(named => named.is_exact) == [:fisher_exact, :conditional_poisson]
}

test "raising the limit reaches a tiny difference" {
  expect plan(means, 1e-5) fails :unreachable(:size_limit(_))

  // A z test needs 156,977,594,686.98 in each group, and a t test about one more.
  size = plan(means, 1e-5, max_total: max_count).groups.control
  expect 156_977_594_687 <= size <= 156_977_594_689
}
