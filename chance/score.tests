import ./plain { plain_score, plain_score_error }

fn arm(size: Size, mean: F64) -> Arm { Arm { size, mean } }

table Shape | has_lower: Bool | has_upper: Bool {
  lower     | true            | false
  upper     | false           | true
  both      | true            | true
}

fn Shape.at(self, margin: F64, can_recur: Bool) -> Hypothesis {
  Hypothesis { can_recur, margin, has_lower: @has_lower, has_upper: @has_upper }
}

fn Hypothesis.boundaries(self) -> List<F64> {
  [-@margin, @margin].filter(boundary => if boundary < 0.0 { @has_lower } else { @has_upper })
}

table Level | alpha: F64 {
  half      | 0.025
  usual     | 0.05
  loose     | 0.4
  strict    | 1e-6
}

type Few = Int where 1 <= it <= 60
type Percent = Int where 0 <= it <= 100

data Case {
  shape: Shape,
  can_recur: Bool,
  margin_percent: Int where 1 <= it <= 99,
  m: Few,
  n: Few,
  p: Percent,
  q: Percent,
  level: Level,
}

fn Case.null(self) -> Hypothesis { @shape.at(F64(@margin_percent) / 100.0, @can_recur) }
fn Case.control(self) -> Arm { arm(@m, F64(@p) / 100.0) }
fn Case.treatment(self) -> Arm { arm(@n, F64(@q) / 100.0) }

fn expect_plain_power(null: Hypothesis, control: Arm, treatment: Arm, alpha: F64) {
  expected = plain_score(control, treatment, null.boundaries(), alpha, null.can_recur)
  expect power(null, control, treatment, alpha).is_near(expected, 1e-10)
}

test "the score test's power agrees with trying every pair of counts" (case: Case) {
  expect_plain_power(case.null(), case.control(), case.treatment(), case.level.alpha)
}

test "the score test's power is right for groups whose tables leave out both tails" {
  null = each(Shape.all).at(0.12, can_recur: each(false, true))
  expect_plain_power(null, arm(300, 0.45), arm(400, 0.48), 0.025)
}

test "the error at the expected counts is the largest of the boundaries'" (case: Case) {
  (null, a, b) = (case.null(), case.control(), case.treatment())
  var expected = 0.0
  for boundary in null.boundaries() {
    error = plain_score_error(a.size, a.mean, b.size, b.mean, boundary, null.can_recur)
    expected = max(expected, error)
  }

  expect expected_error(null, a, b).is_near(expected, 1e-10)
}

test "very rare events, or very rare failures, have the power of a rate" {
  // A power of 2 leaves 1 minus the proportion exact.
  (size, unit) = (1 << 38, F64(2).powi(-38))
  null = Shape.both.at(20.0 * unit, can_recur: false)
  (p, q) = (25.0 * unit, 28.0 * unit)
  expected = plain_score(arm(1, 25.0), arm(2, 28.0), [-20.0, 20.0], 0.025, is_rate: true)
  (control, treatment) = each((p, q), (1.0 - p, 1.0 - q))
  expect power(null, arm(size, control), arm(2 * size, treatment), 0.025).is_near(expected, 1e-8)
}

test "with no events, the least margin is never rejected and the greatest always is" {
  none_seen = arm(1000, 0.0)
  expect power(Shape.upper.at(each(0.0, 5e-324), each(false, true)), none_seen, none_seen, 0.4)
    == 0.0
  expect power(Shape.upper.at(F64.infinity(), true), none_seen, none_seen, 1e-100) == 1.0
}

test "a margin that's nearly 1 has a standard error" {
  null = Shape.lower.at(1.0 - each(1e-7, 1e-9, 1e-12, 1e-16), can_recur: false)
  expect 0.0 < expected_error(null, arm(each(10, 11), 1.0), arm(10, 0.0)) < 1e-3
}

type Extra = Int where 0 <= it <= 3

// A bound is summed apart from the powers that it covers, so they can differ by rounding.
fn expect_bounds(null: Hypothesis, a: Arms, b: Arms, alpha: F64) {
  bound = min(counted_bound(null, a, b, alpha), normal_bound(null, a, b, alpha))
  for m in a.fewest..=a.most {
    for n in b.fewest..=b.most {
      expect power(null, arm(m, a.mean), arm(n, b.mean), alpha) <= bound + 1e-14
    }
  }
}

fn Arm.with_more(self, extra: Int) -> Arms {
  Arms { fewest: @size, most: @size + extra, mean: @mean }
}

test "each bound is above the power of all the groups that it covers" (
  case: Case,
  more_m: Extra,
  more_n: Extra,
) {
  (a, b) = (case.control().with_more(more_m), case.treatment().with_more(more_n))
  expect_bounds(case.null(), a, b, case.level.alpha)
}

// These are where a search uses them: at sizes whose power is neither 0 nor 1.
test "each bound holds in larger studies, with a margin of a few standard errors" (
  case: Case,
  scale: Few,
  errors: Few,
  more: Extra,
) {
  (m, n) = (case.m * scale, case.n * scale)
  mean = if case.can_recur { F64(case.p * case.p + 1) / 500.0 } else { F64(case.p + 1) / 102.0 }
  margin = F64(errors) / 10.0 * (mean * (1.0 / F64(m) + 1.0 / F64(n))).sqrt()
  shifted = mean + margin * F64(case.q - 50) / 51.0
  if margin >= min(mean, if case.can_recur { mean } else { 1.0 - mean }) { return }

  null = case.shape.at(margin, case.can_recur)
  expect_bounds(null, arm(m, mean).with_more(more), arm(n, shifted).with_more(1), case.level.alpha)
}

test "the normal bound gives up where a count can't fall as far as a normal one could" {
  null = Shape.upper.at(0.694, can_recur: true)
  expect_bounds(null, arm(13, 0.1347).with_more(0), arm(17_720, 0.6536).with_more(0), 0.4)
}

test "the counted bound stays close to a high power, over a run of several events" {
  null = each(Shape.all).at(0.006, can_recur: each(false, true))
  (a, b) = (arm(60_000, 0.05), arm(60_000, 0.05))
  bound = counted_bound(null, a.with_more(100), b.with_more(100), 0.025)
  expect 0.99 < power(null, a, b, 0.025) < bound < power(null, a, b, 0.025) + 0.005
}

// Many more observations can have counts that the fewest have no room for.
test "the counted bound covers a long run of sizes" (case: Case, more_m: Few, more_n: Few) {
  (a, b) = (case.control().with_more(more_m), case.treatment().with_more(more_n))
  bound = counted_bound(case.null(), a, b, case.level.alpha)
  for (m, n) in [(a.fewest, b.most), (a.most, b.fewest), (a.most, b.most)] {
    expect power(case.null(), arm(m, a.mean), arm(n, b.mean), case.level.alpha) <= bound + 1e-14
  }
}
