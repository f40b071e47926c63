import ./plain { plain_fisher, plain_poisson }

fn arm(size: Size, mean: F64) -> Arm { Arm { size, mean } }

type Few = Int where 1 <= it <= 60
type Percent = Int where 0 <= it <= 100

table Level | alpha: F64 {
  loose     | 0.4
  usual     | 0.05
  half      | 0.025
  strict    | 1e-9
}

test "Fisher's power agrees with trying every table" (
  m: Few,
  n: Few,
  p: Percent,
  q: Percent,
  level: Level,
) {
  low = arm(m, F64(min(p, q)) / 100.0)
  high = arm(n, F64(max(p, q)) / 100.0)
  expect fisher(low, high, level.alpha).actual.is_near(plain_fisher(low, high, level.alpha), 1e-11)
}

test "Fisher's power is right for groups whose tables leave out both tails" {
  (low, high, alpha) = each(
    (arm(400, 0.4), arm(500, 0.5), 0.025),
    (arm(600, 0.2), arm(300, 0.7), 1e-45),
    (arm(900, 0.98), arm(700, 0.999), 0.005),
    (arm(400, 0.1), arm(400, 0.9), 0.025),
  )
  expect fisher(high, low, alpha).actual.is_near(plain_fisher(low, high, alpha), 1e-10)
}

test "the Poisson test's power agrees with trying every pair" (
  m: Few,
  n: Few,
  p: Percent,
  q: Percent,
  level: Level,
) {
  low = arm(m, F64(min(p, q)) / 80.0)
  high = arm(n, F64(max(p, q)) / 80.0)
  expect poisson(low, high, level.alpha).actual
    .is_near(plain_poisson(low, high, level.alpha), 1e-11)
}

test "the Poisson test's power is right for rates whose tables leave out both tails" {
  (low, high) = (arm(20, 9.0), arm(25, 11.0))
  expect poisson(high, low, 0.025).actual.is_near(plain_poisson(low, high, 0.025), 1e-10)
}

test "a p-value of exactly alpha is significant" {
  expect fisher(arm(3, 0.0), arm(3, 1.0), 0.05).actual == 1.0
  expect fisher(arm(3, 0.0), arm(3, 1.0), 0.049999).actual == 0.0
}

type Kind = proportions | rates

fn Kind.power(self, m: Int, p: Percent, n: Int, q: Percent, level: Level) -> Power {
  (a, b) = (arm(m, F64(p) / 100.0), arm(n, F64(q) / 100.0))
  match self {
    :proportions => fisher(a, b, level.alpha)
    :rates => poisson(a, b, level.alpha)
  }
}

test "with no difference, the ceiling is alpha" (
  kind: Kind,
  m: Few,
  n: Few,
  p: Percent,
  level: Level,
) {
  power = kind.power(m, p, n, p, level)
  expect power.ceiling.is_near(level.alpha, 1e-11) and power.actual <= power.ceiling
}

test "a ceiling is above every smaller study's power" (
  kind: Kind,
  m: Few,
  n: Few,
  p: Percent,
  q: Percent,
  level: Level,
) {
  smaller = kind.power(m, p, n, q, level)
  for larger in [kind.power(m + 1, p, n, q, level), kind.power(m, p, n + 1, q, level)] {
    expect smaller.actual <= smaller.ceiling <= larger.ceiling + 1e-12
  }
}

type Extra = Int where 0 <= it <= 4

test "a bound is above the power of all the groups that it covers" (
  kind: Kind,
  m: Few,
  n: Few,
  p: Percent,
  q: Percent,
  level: Level,
  more_m: Extra,
  more_n: Extra,
) {
  a = Arms { fewest: m, most: m + more_m, mean: F64(p) / 100.0 }
  b = Arms { fewest: n, most: n + more_n, mean: F64(q) / 100.0 }
  bound = match kind {
    :proportions => fisher_bound(a, b, level.alpha)
    :rates => poisson_bound(a, b, level.alpha)
  }

  for i in a.fewest..=a.most {
    for j in b.fewest..=b.most { expect kind.power(i, p, j, q, level).actual <= bound }
  }
}
