test "a small binomial has the chances of Pascal's triangle" {
  coins = binomial(4, 0.5)
  for heads, ways in [1.0, 4.0, 6.0, 4.0, 1.0] {
    expect coins.exactly(heads).is_near(ways / 16.0, 1e-15)
  }

  expect coins.at_least(0) == 1.0 and coins.at_least(5) == 0.0
}

test "a certain outcome has only one count" {
  expect binomial(7, 0.0).exactly(0) == 1.0
  expect binomial(7, 1.0).exactly(7) == 1.0
}

test "a Poisson count has the chances of its formula" {
  expect poisson(0.0).exactly(0) == 1.0
  expect poisson(2.5).exactly(3).is_near(F64(-2.5).exp() * 2.5 * 2.5 * 2.5 / 6.0, 1e-15)
}

test "a large binomial keeps its mean and variance in a short table" {
  table = binomial(100_000_000, 0.3)
  var mean = 0.0, variance = 0.0
  for count in table.first..=table.last() {
    offset = F64(count - 30_000_000)
    mean += table.exactly(count) * offset
    variance += table.exactly(count) * offset * offset
  }

  expect mean.is_near(0.0, 1e-6) and variance.is_near(21_000_000.0, 0.01)
  expect table.tails.size < 100_000
}
