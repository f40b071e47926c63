import samplesize { Study, power }
import ./helpers { groups, means }

test "the power for means matches R's power.t.test" {
  expect power(means, 1.0, groups(20, 20)).is_near(0.8689528, 1e-7)
  expect power(Study { ..means, sides: :one }, 1.0, groups(20, 20)).is_near(0.9279025, 1e-7)
}

test "only the size of a difference in standard deviations matters" {
  scaled = Study { outcome: :means(standard_deviation: 8.0) }
  expect power(scaled, -4.0, groups(30, 50)) == power(means, 0.5, groups(50, 30))
}

test "a t test detects nothing with a group of one" {
  expect power(means, 100.0, groups(1, 50)) == 0.0
}
