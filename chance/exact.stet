// The power of exact tests on counts of events in two groups.
//
// Such a test takes the total number of events as given, and asks whether too many of them fell in
// one group. Each total has one borderline outcome: the most lopsided that isn't significant. That
// moves by a single event from one total to the next, so following it takes time in proportion to
// the spread of the counts, where trying every pair of counts would take its square.

import ../search/bisection
import ./arms { Arm, Arms }
import ./counts { Counts }

// `ceiling` is the power of the test if it also rejected each borderline outcome at random, just
// often enough to use up alpha. No unbiased test beats that one, not even one that ignores some of
// its data. So no smaller study has more power than this study's ceiling.
pub data Power { actual: F64, ceiling: F64 }

// Returns the power of Fisher's one-sided test, in the direction of the true difference.
pub fn fisher(a: Arm, b: Arm, alpha: F64) -> Power {
  (low, high) = if a.mean <= b.mean { (a, b) } else { (b, a) }
  null = Null { low_size: low.size, high_size: high.size, can_recur: false }
  power(null, counts.binomial(low.size, low.mean), counts.binomial(high.size, high.mean), alpha)
}

// Returns the power of the one-sided conditional test of two Poisson rates, in the direction of the
// true difference.
pub fn poisson(a: Arm, b: Arm, alpha: F64) -> Power {
  (low, high) = if a.mean <= b.mean { (a, b) } else { (b, a) }
  null = Null { low_size: low.size, high_size: high.size, can_recur: true }
  power(
    null,
    counts.poisson(F64(low.size) * low.mean),
    counts.poisson(F64(high.size) * high.mean),
    alpha,
  )
}

// Returns a power that Fisher's test doesn't pass with any of these groups. It takes the counts
// from the sizes that set them furthest apart, and the null from those that make them the most
// surprising. That's close to the true powers while the sizes differ by few expected events.
pub fn fisher_bound(a: Arms, b: Arms, alpha: F64) -> F64 {
  // The test is the same on the observations that have no event, and those may be the rare ones.
  (x, y) = if a.mean + b.mean > 1.0 { (a.opposite(), b.opposite()) } else { (a, b) }
  (low, high) = if x.mean <= y.mean { (x, y) } else { (y, x) }
  high_counts = counts.binomial(high.most, high.mean)
  if low.mean == high.mean or high_counts.last() > high.fewest { return 1.0 }

  null = Null { low_size: low.most, high_size: high.fewest, can_recur: false }
  power(null, counts.binomial(low.fewest, low.mean), high_counts, alpha).actual + rounding
}

// Does the same for the conditional test of two Poisson rates.
pub fn poisson_bound(a: Arms, b: Arms, alpha: F64) -> F64 {
  (low, high) = if a.mean <= b.mean { (a, b) } else { (b, a) }
  null = Null { low_size: low.most, high_size: high.fewest, can_recur: true }
  power(
    null,
    counts.poisson(F64(low.fewest) * low.mean),
    counts.poisson(F64(high.most) * high.mean),
    alpha,
  ).actual + rounding
}

// A bound is summed apart from the powers that it covers, so it leaves this much for rounding.
pub const rounding = 1e-12

// Sums the chances of the significant outcomes, a count of the low group at a time.
fn power(null: Null, low: Counts, high: Counts, alpha: F64) -> Power {
  // A p-value of exactly alpha is significant, and rounding mustn't say otherwise.
  level = alpha * (1.0 + 1e-12)

  var border = null.border_at(low.first + high.first, level)
  var detected = 1.0 - low.at_least(border.low), missed = 0.0, borderline = 0.0
  while border.low <= low.last() and border.high <= high.last() {
    decreases low.last() - border.low + high.last() - border.high

    weight = low.exactly(border.low)
    borderline += weight * high.exactly(border.high) * (level - border.beyond) / border.chance

    next = null.next_border(border, level)
    if next.low > border.low {
      significant = high.at_least(border.high + 1)
      detected += weight * significant
      missed += weight * (1.0 - significant)
    }

    border = next
  }

  // The total is 1 but for rounding. Dividing by it lets a power reach 1, and never pass it.
  total = detected + missed + low.at_least(border.low)
  Power { actual: detected / total, ceiling: (detected + borderline) / total }
}

// How events would be shared out if the groups didn't differ. A group's share of them is binomial
// if an observation's events can recur, and hypergeometric if it has at most one.
data Null { low_size: Size, high_size: Size, can_recur: Bool }

// A borderline outcome, as the events in each group. Under the null and given their total, it has
// the chance `chance`, and the more lopsided outcomes together have the chance `beyond`.
data Border { low: Int, high: Int, chance: F64, beyond: F64 }

// Returns how many observations of each group could have the next event, after these.
fn Null.open(self, low: Int, high: Int) -> (F64, F64) {
  if @can_recur { return (F64(@low_size), F64(@high_size)) }
  (F64(@low_size - low), F64(@high_size - high))
}

fn Null.border_at(self, total: Int, level: F64) -> Border {
  mean = F64(total) * F64(@high_size) / F64(@low_size + @high_size)
  least = if @can_recur { 0 } else { max(0, total - @low_size) }
  most = if @can_recur { total } else { min(total, @high_size) }
  shares = counts.tabulate(least, most, mean, level * counts.negligible, high => {
    (low_open, high_open) = @open(total - high - 1, high)
    F64(total - high) * high_open / (F64(high + 1) * low_open)
  })

  high = bisection.first_int(shares.first, shares.last() + 1, n => shares.at_least(n) <= level) - 1
  Border {
    low: total - high,
    high,
    chance: shares.exactly(high),
    beyond: shares.at_least(high + 1),
  }
}

// Returns the borderline outcome for a total that's one higher.
fn Null.next_border(self, border: Border, level: F64) -> Border {
  Border { low, high, chance, beyond } = border
  (low_open, high_open) = @open(low, high)
  if high_open == 0.0 and low_open == 0.0 { return Border { ..border, low: low + 1 } }

  // These are the chances of this outcome and then an event in each group.
  then_low = chance * (low_open / (low_open + high_open))
  then_high = chance * (high_open / (low_open + high_open))
  total = F64(low + high + 1)
  if beyond + then_high <= level {
    Border {
      low: low + 1,
      high,
      chance: then_low * (total / F64(low + 1)),
      beyond: beyond + then_high,
    }
  } else {
    Border {
      low,
      high: high + 1,
      chance: then_high * (total / F64(high + 1)),
      beyond: beyond - then_high * (F64(low) / F64(high + 1)),
    }
  }
}
