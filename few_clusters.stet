// A more cautious power to detect a difference in clustered proportions or rates. The usual one
// takes the groups to vary alike and their counts to be smooth, and with few clusters that
// overstates it. The two constants here come from simulating the test.

part of samplesize

// A group of this many clusters has few at any level.
const max_few_clusters = 6

// Whole counts cost up to about this much of an event, in the smaller group.
const whole_count_allowance = 0.4

// A stricter level leans harder on the test's estimate of its error, so it takes more clusters.
fn Study.has_few_clusters(self, enrolled: Groups) -> Bool {
  fewest = @units(enrolled).smaller()
  fewest <= max_few_clusters or F64(fewest) <= -2.0 * @tail_alpha().ln()
}

fn Study.few_clusters_chance(self, control: Arm, treatment: Arm, enrolled: Groups) -> F64 {
  largest = max(@variance(control.mean), @variance(treatment.mean))
  if largest == 0.0 { return 1.0 }  // Outcomes that never vary leave nothing to estimate.

  // The variances are shares of the larger, so that tiny ones can be squared.
  (a, b) = (@variance(control.mean) / largest, @variance(treatment.mean) / largest)
  actual = a / F64(control.size) + b / F64(treatment.size)

  // The test pools the groups' variances by their degrees of freedom. Those are kept in the
  // enrolled ratio, or else rounding heavy dropouts could give a larger study less power.
  (fewest, smaller) = (F64(@units(enrolled).smaller()), F64(enrolled.smaller()))
  m = fewest * F64(enrolled.control) / smaller - 1.0
  n = fewest * F64(enrolled.treatment) / smaller - 1.0
  weight = (1.0 / F64(control.size) + 1.0 / F64(treatment.size)) / (m + n)
  pooled = max(m * a + n * b, actual / weight)

  // A group that varies less does less to steady that estimate, as in Satterthwaite's formula.
  effective_degrees = pooled * pooled / (m * a * a + n * b * b)

  one_event = @design_effect() / F64(min(control.size, treatment.size))
  effect = max(0.0, (treatment.mean - control.mean).abs() - whole_count_allowance * one_event)
  error = (pooled * weight * @design_effect()).sqrt() * largest.sqrt()
  student.uneven_power(effect / error, @degrees(enrolled), effective_degrees, @tail_alpha())
}
