// The distribution of a count, as a table over the counts that could plausibly occur.

// Item i of `tails` is the chance of at least `first + i`.
pub type Counts { pub readonly first: Size, tails: List<F64> }

// Leaving out counts that are this much rarer than the likeliest changes no F64 near 1.
pub const negligible = 1e-17

pub fn binomial(trials: Size, chance: F64) -> Counts {
  odds = chance / (1.0 - chance)
  tabulate(0, trials, F64(trials) * chance, negligible, k => F64(trials - k) / F64(k + 1) * odds)
}

pub fn poisson(mean: F64) -> Counts {
  tabulate(0, 1 << 53, mean, negligible, k => mean / F64(k + 1))
}

// Builds the table outward from the mean, until the counts are `cutoff` times as likely as it is.
// `growth(k)` is the chance of k + 1 over the chance of k. Using only those ratios avoids
// factorials, and their rounding.
pub fn tabulate(least: Size, most: Size, mean: F64, cutoff: F64, growth: fn(Int) -> F64) -> Counts {
  require least <= most

  center = mean.round().to_int(least, most) else panic("a mean lies among the possible counts")

  var tails: List<F64> = [1.0], weight = 1.0
  for k in reverse least..center {
    weight /= growth(k)
    if weight < cutoff { break }
    tails.push(weight)
  }

  first = center + 1 - tails.size
  tails.reverse()
  weight = 1.0
  for k in center..most {
    weight *= growth(k)
    if weight < cutoff { break }
    tails.push(weight)
  }

  // Summing from the top keeps a small upper tail accurate.
  var total = 0.0
  for i in reverse 0..tails.size {
    total += tails[i]
    tails[i] = total
  }

  for edit tail in tails { tail /= total }

  Counts { first, tails }
}

pub fn Counts.last(self) -> Int { @first + @tails.size - 1 }

pub fn Counts.at_least(self, count: Int) -> F64 {
  if count < @first { 1.0 } else if count > @last() { 0.0 } else { @tails[count - @first] }
}

pub fn Counts.exactly(self, count: Int) -> F64 { @at_least(count) - @at_least(count + 1) }
