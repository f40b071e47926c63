// The power at the sizes around an answer.

part of samplesize

// A dip can be billions of sizes wide. So only this many sizes after the answer are tried one by
// one, then every second size for as far again, then every third, and so on.
const close_sizes = 10_000

// Returns points in order of size, from near 0 to about twice `steps`. They're a tenth of `steps`
// apart, except where the power might dip below the target again. There, they're close together.
fn Study.curve(self, difference: F64, steps: Int, last: Int) -> List<Point> {
  require steps >= 1
  proved require has_design(self)

  claim every point in result { is_true_point(self, difference, point) }
  claim is_in_order(result)
  claim if steps <= last {
    any point in result { point.groups == @groups_at(steps) }
  }

  spacing = steps.ceil_div(10)
  var curve = List<Point>()
  for below in reverse 1..(steps - 1) / spacing + 1 {
    invariant every point in curve { is_true_point(self, difference, point) }
    invariant every point in curve {
      point.groups.control <= @step().control * (steps - below * spacing)
    }

    invariant is_in_order(curve)

    curve.push(@point_at(difference, steps - below * spacing))
  }

  look_ahead = @look_ahead(difference, steps)

  // A score test can reach a low target by the luck of whole counts, and then miss it at every size
  // up to the last. So its dips are followed only so far.
  farthest = if @has_score_test() { min(last, 2 * steps + close_sizes) } else { last }
  var size = steps, checked_through = steps + look_ahead
  while size <= farthest and size <= max(2 * steps, checked_through) {
    invariant size >= steps
    invariant every point in curve { point.groups.control < @step().control * size }

    // Each point is larger than all those before it.
    invariant is_in_order(curve)
    invariant size == steps or any point in curve { point.groups == @groups_at(steps) }
    decreases last - size

    point = @point_at(difference, size)
    curve.push(point)
    close_spacing = 1 + (size - steps) / close_sizes
    if point.power < @target_power { checked_through = size + max(look_ahead, close_spacing) }
    size += if size < checked_through { close_spacing } else { spacing }
  }

  curve
}

// Returns how many sizes in a row have to reach the target before the rest are only sampled.
fn Study.look_ahead(self, difference: F64, steps: Int) -> Int {
  require steps >= 1

  match @test() {
    :student_t | :cluster_t => 0
    // Its significant outcomes depend only on the ratio, which rounded dropouts move a little. Very
    // unequal groups also have wide dips further on, which are left to the samples.
    :conditional_poisson => 20
    // The widest dips are for proportions near one half. At the usual powers, they last about half
    // the square root of the size.
    :fisher_exact => 20 + steps.isqrt()
    // Whole counts move the border by about an event. So the dips end once the smaller group
    // expects to clear the boundary by a couple of events more.
    :proportion_score | :rate_score => {
      added = F64(@step().smaller()) * (1.0 - @dropout)
      20 + (2.0 / (added * @clearance(difference))).to_int_clamped(0, min(steps, close_sizes))
    }
  }
}
