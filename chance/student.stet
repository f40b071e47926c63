// The power of a t test, from the central and noncentral t distributions.

import math { pi }
import ../search/bisection

// Returns the chance that a t statistic is significant in the upper tail, at the level `alpha`.
pub fn power(noncentrality: F64, degrees: Int, alpha: F64) -> F64 {
  noncentral_tail(critical_value(alpha, degrees), degrees, noncentrality)
}

// Does the same for a test whose estimate of its error is only as steady as one with `effective`
// degrees of freedom, or its own if those are fewer. Between whole degrees, it's interpolated.
pub fn uneven_power(noncentrality: F64, degrees: Int, effective: F64, alpha: F64) -> F64 {
  require effective >= 1.0

  t = critical_value(alpha, degrees)
  steadiness = min(effective, F64(degrees))
  whole = steadiness.floor().to_int() else panic("it's from 1 to the test's own degrees")
  below = noncentral_tail(t, whole, noncentrality)
  below + (steadiness - F64(whole)) * (noncentral_tail(t, whole + 1, noncentrality) - below)
}

// Returns the chance that two tests of opposite boundaries are both significant, when they share
// one estimate of the difference and one of its error. Each noncentrality is how many standard
// errors the true difference is inside that boundary.
pub fn joint_power(a: F64, b: F64, degrees: Int, alpha: F64) -> F64 {
  noncentral_tail(critical_value(alpha, degrees), degrees, min(a, b), max(a, b))
}

// Returns a chance that `joint_power` doesn't pass with any degrees of freedom from `fewest`
// through `most`. More degrees only add to the sum of squares, so this takes that sum from the
// fewest, and both its divisor and the critical value from the most.
pub fn joint_bound(a: F64, b: F64, fewest: Int, most: Int, alpha: F64) -> F64 {
  t = critical_value(alpha, most) * (F64(fewest) / F64(most)).sqrt()
  noncentral_tail(t, fewest, min(a, b), max(a, b))
}

// Returns the value that a central t exceeds with the chance `alpha`, which is under one half.
fn critical_value(alpha: F64, degrees: Int) -> F64 {
  bisection.first_float(1.0, F64.max_value(), t => central_tail(t, degrees) <= alpha)
    else panic("the tail falls to 0")
}

// Returns P(T > t) for a positive t, with a small relative error even far out in the tail.
//
// This is Craig's formula for the normal tail, averaged over the chi-squared denominator: the
// integral from 0 to infinity of (1 + t² cosh² u / v)^(-v / 2) / (π cosh u). That's smooth and
// even, so the trapezoid rule converges exponentially.
fn central_tail(t: F64, degrees: Int) -> F64 {
  v = F64(degrees)
  step = 0.5 / (4.0 + t / (1.0 + t * t / v).sqrt())  // It's a fraction of the peak's width.

  // The terms fall at least as fast as 1 / cosh u does, so there's nothing left by u = 40.
  var sum = 0.0
  for i in 0..(40.0 / step).to_int_clamped() {
    cosh = ((F64(i) + 0.5) * step).cosh()
    term = (-v / 2.0 * ((t * cosh).powi(2) / v).log1p()).exp() / cosh
    sum += term
    if term <= sum * 1e-17 { break }
  }

  sum * step / pi
}

// A normal variable is this many standard deviations from its mean with a chance of 2e-19.
const normal_reach = 9.0

// Returns P(T > t) for a positive t and a noncentral T. If there's an `opposite` noncentrality,
// which can't be the smaller, then (opposite - Z) / S has to pass t too.
//
// T is (Z + noncentrality) / S, where S is the estimated standard deviation over the true one, so
// this averages a normal tail over the distribution of S. That tail can drop from 1 to 0 in a tiny
// part of the range of S, so the drop is integrated as a piece of its own.
fn noncentral_tail(t: F64, degrees: Int, noncentrality: F64, opposite: F64? = none) -> F64 {
  v = F64(degrees)
  low = max(0.0, 1.0 - normal_reach / v.sqrt())
  high = 1.0 + normal_reach / v.sqrt()
  drop_start = ((noncentrality - normal_reach) / t).clamp(low, high)

  // The drop ends early, at a corner, if S gets so large that no Z passes both tests.
  reach = if opposite is some(far) and far < noncentrality + 2.0 * normal_reach {
    (far - noncentrality) / 2.0
  } else {
    normal_reach
  }

  drop_end = ((noncentrality + reach) / t).clamp(low, high)

  // Dividing by the total weight supplies the density's constant, and keeps the result in 0..=1.
  var beyond = 0.0, total = 0.0
  for (from, to) in [(low, drop_start), (drop_start, drop_end), (drop_end, high)] {
    if from == to { continue }

    for node in gauss_legendre {
      s = from + (to - from) * node.position
      density = ((v - 1.0) * s.ln() - v * (s - 1.0) * (s + 1.0) / 2.0).exp()
      weight = (to - from) * node.weight * density
      var passes = normal_tail(t * s - noncentrality)
      if opposite is some(far) { passes = max(0.0, passes - normal_tail(far - t * s)) }
      beyond += weight * passes
      total += weight
    }
  }

  beyond / total
}

pub fn normal_tail(z: F64) -> F64 { (z / F64(2).sqrt()).erfc() / 2.0 }

// One point of a rule for integrating from 0 to 1.
data Node { position: F64, weight: F64 }

const node_count = 80
const gauss_legendre: List<Node> = List.filled_by(node_count, gauss_legendre_node)

// Finds a root of the Legendre polynomial by Newton's method.
fn gauss_legendre_node(index: Int) -> Node {
  var x = (pi * (F64(index) + 0.75) / (F64(node_count) + 0.5)).cos()
  for _ in 0..6 {
    (value, slope) = legendre(x)
    x -= value / slope
  }

  (_, slope) = legendre(x)
  Node { position: (1.0 + x) / 2.0, weight: 1.0 / ((1.0 - x * x) * slope * slope) }
}

// Returns the value and the slope of the Legendre polynomial whose degree is `node_count`.
fn legendre(x: F64) -> (F64, F64) {
  var previous = 1.0, value = x
  for degree in 2..=node_count {
    n = F64(degree)
    next = ((2.0 * n - 1.0) * x * value - (n - 1.0) * previous) / n
    previous = value
    value = next
  }

  (value, F64(node_count) * (x * value - previous) / (x * x - 1.0))
}
