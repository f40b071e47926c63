// The expected values were worked out to 40 digits with mpmath, by another method: incomplete beta
// functions, and their Poisson mixture.

test "critical values match the reference" {
  (alpha, degrees, expected) = each(
    (0.025, 2, 4.302652729749464),
    (0.025, 10, 2.228138851986275),
    (0.05, 30, 1.697260886593958),
    (0.4999, 7, 0.000259746030902545),
    (0.025, 126, 1.978970601990629),
    (2.5e-8, 1000, 5.493451386781466),
    (1e-100, 3, 2.225769823822442e33),
    (1e-100, 200, 41.6042835769317),
  )
  expect critical_value(alpha, degrees).is_near(expected, expected * 1e-11)
}

test "noncentral tails match the reference" {
  (t, degrees, noncentrality, expected) = each(
    (4.3, 2, 1.0, 0.09141676364200076),
    (4.3, 2, 6.0, 0.836068737549243),
    (2.2, 10, 0.0, 0.02622053422467658),
    (2.2, 10, 3.0, 0.779290035944357),
    (1.98, 126, 2.8, 0.7932096388270442),
    (31.0, 2, 40.0, 0.8103384403356117),
    (12.0, 5, 9.0, 0.2772397736287649),
    (5.5, 1000, 7.0, 0.9319065984028668),
    (0.01, 3, 0.5, 0.6882100737531166),
    (1.96, 100_000, 2.8, 0.7995449188145105),
  )
  expect noncentral_tail(t, degrees, noncentrality).is_near(expected, 1e-13)
}

test "with no effect, the power is the level" {
  alpha = each(0.4, 0.025, 1e-6)
  expect power(0.0, each(2, 3, 17, 81, 5000, 1_000_000_000_000), alpha).is_near(alpha, 1e-13)
}

test "a huge study has the power of a z test" {
  expect power(1.959963984540054 + 0.8416212335729143, 1_000_000_000_000, 0.025).is_near(0.8, 1e-11)
}

test "a steep drop matches the closed form for 2 degrees of freedom" {
  // When Z is negligible, T > t just when S < noncentrality / t, and S² is exponential.
  expect noncentral_tail(1e30, 2, 1.5e30).is_near(1.0 - F64(-2.25).exp(), 1e-13)
}

test "an error that's estimated from one degree of freedom matches the closed form" {
  // S is then a normal's size. With no effect, Z / S is Cauchy, and this test's t is 4.30265.
  expected = F64(1.0 / 4.302652729749464).atan() / pi
  expect uneven_power(0.0, 2, 1.0, 0.025).is_near(expected, 1e-13)
}

test "an error is never steadier than its test's own degrees make it" {
  expect uneven_power(3.0, 4, each(4.0, 4.5, F64.infinity()), 0.025) == power(3.0, 4, 0.025)
}

test "an overwhelming effect is always detected" {
  expect power(each(1e3, F64.infinity()), each(2, 500), 0.025) == 1.0
}

// These were integrated over the normal variable, where the package integrates over the other one.
test "the power of two tests at once matches the reference" {
  (a, b, degrees, alpha, expected) = each(
    (3.0, 3.0, 2, 0.025, 0.2392289080507509),
    (2.5, 2.5, 4, 0.05, 0.40283312698183),
    (3.3, 3.3, 170, 0.025, 0.8136108677357982),
    (4.0, 1.0, 10, 0.05, 0.2208121250737321),
    (-0.5, 6.0, 30, 0.025, 0.007195797345437607),
    (2.0, 2.0, 1000, 0.025, 0.03414970024834917),
    (30.0, 35.0, 2, 0.0005, 0.5935635126620132),
    (0.4, 0.3, 3, 0.4, 0.08576483798933175),
    (12.0, 40.0, 5, 1e-5, 0.2999417219972293),
  )
  expect joint_power(a, b, degrees, alpha).is_near(expected, 1e-12)
}

test "a boundary that's far away costs nothing" {
  near = each(-F64.infinity(), -1.0, 2.8, F64.infinity())
  expect joint_power(near, each(1e3, F64.infinity()), 20, 0.025) == power(min(near, 1e3), 20, 0.025)
}

type Tenths = Int where -20 <= it <= 80
type Degrees = Int where 2 <= it <= 40

test "a bound is above the joint power at all the degrees that it covers" (
  a: Tenths,
  b: Tenths,
  fewest: Degrees,
  more: Degrees,
) {
  (x, y, alpha) = (F64(a) / 10.0, F64(b) / 10.0, each(0.4, 0.025, 1e-4))
  most = fewest + more - 2
  bound = joint_bound(x, y, fewest, most, alpha)
  for degrees in [fewest, (fewest + most) / 2, most] {
    expect joint_power(x, y, degrees, alpha) <= bound + 1e-15
  }
}
