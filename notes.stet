// What a plan says about how it was reached. Each note prints as a sentence or two.

part of samplesize

pub type Note =
  // Part of the total that was given doesn't fit the ratio and the clusters.
  | rounded_down(unused: Int)
  // The groups are a multiple of this ratio, which is in its lowest terms.
  | unequal_groups(Ratio)
  // Each group is this many whole clusters. They raise the variance by the design effect.
  | clustered(size: Int, counts: Groups, design_effect: F64)
  // Clustered proportions or rates were treated as normal, since their counts have no exact test.
  | approximated(Warnings)
  // The power is for the observations that are expected to be left.
  | dropouts(lost: Groups, analyzed: Groups)
  // Over random dropouts, the plan's `average_power` is under the target.
  | low_average
  // There are dropouts, but the plan has no `average_power`.
  | unchecked_average
  // Some larger sizes fall short of the target. The plan's `shortfalls` lists them.
  | zigzag(count: Int, largest: Groups, lowest_power: F64)
  // This is a score test of over 10,000 observations. The next smaller size falls short, but the
  // plan may be up to 2% above the smallest.
  | maybe_not_smallest
  // The groups were raised to leave this minimum to analyze in each. `without` is what would have
  // been enrolled otherwise.
  | raised(minimum: Int, without: Groups)

// How the approximation for clustered proportions and rates can mislead.
pub data Warnings {
  // With a margin, false passes can be several times as likely as the level.
  may_pass_falsely: Bool = false,
  // With a margin, even a high power can be too high.
  may_overstate: Bool = false,
  // With unequal groups, the plan can be much larger than it needs to be.
  may_be_too_large: Bool = false,
}

// How a plan got its size.
type Sizing =
  // No smaller size reaches the target.
  | smallest
  // It's a large score test, which may be up to 2% above the smallest.
  | nearly_smallest
  // The groups `without` reach the target, but they leave fewer than the minimum.
  | raised(minimum: Int, without: Groups)
  // It's the largest that fits in a given total, and leaves this much of that over.
  | within_total(unused: Int)

fn Study.notes(
  self,
  groups: Groups,
  sizing: Sizing,
  average: F64?,
  shortfalls: [Point],
) -> List<Note> {
  proved require has_design(self), follows_design(self, groups), is_in_order(shortfalls)
  proved require every point in shortfalls { point.power < @target_power }

  claim notes_adjustments(self, result)
  claim notes_average(self, average, result)
  claim result.any(note => note is :zigzag(_, _, _)) == (shortfalls.size > 0)
  claim notes_sizing(sizing, result)
  claim every note in result {
    is_true_note(note, self, groups, left_over(sizing), shortfalls)
  }

  var notes = List<Note>()
  if sizing is :raised(minimum, without) { notes.push(:raised(minimum, without)) }
  if sizing is :within_total(unused) and unused > 0 { notes.push(:rounded_down(unused)) }
  if @ratio.control != @ratio.treatment {
    reduced = @ratio.in_lowest_terms()
    prove reduced.control * @ratio.treatment == reduced.treatment * @ratio.control
    notes.push(:unequal_groups(reduced))
  }

  if @is_clustered() {
    notes.push(:clustered(@cluster_size(), @cluster_counts(groups), @design_effect()))
  }

  if @is_approximated() {
    warnings = Warnings {
      may_pass_falsely: @aim != :difference,
      may_overstate: @aim != :difference,
      may_be_too_large: groups.control != groups.treatment,
    }

    notes.push(:approximated(warnings))
  }

  if @dropout > 0.0 {
    analyzed = @analyzed(groups)
    lost = Groups {
      control: groups.control - analyzed.control,
      treatment: groups.treatment - analyzed.treatment,
    }

    notes.push(:dropouts(lost, analyzed))
    match average {
      some(power) => if not (power >= @target_power) { notes.push(:low_average) }
      none => notes.push(:unchecked_average)
    }
  }

  if sizing is :nearly_smallest { notes.push(:maybe_not_smallest) }

  if shortfalls.last() is some(largest)
      and shortfalls.min_by(point => point.power) is some(lowest) {
    notes.push(:zigzag(shortfalls.size, largest.groups, lowest.power))
  }

  notes
}

pub Note is Shown {
  fn text(self) -> Text {
    match self {
      :rounded_down(unused) =>
        "The total was rounded down by {unused.with_commas()}, to fit the ratio and any clusters."
      :unequal_groups(ratio) => "The groups are unequal, with exactly {ratio.control} control to every {ratio.treatment} treatment."
      :clustered(size, counts, design_effect) =>
        "The groups are {counts} clusters of {size.with_commas()}. "
          + "Clustering multiplies the variance by {design_effect.to_fixed(2)}."
      :approximated(warnings) => approximation_text(warnings)
      :dropouts(lost, analyzed) =>
        "The sizes allow for {lost} dropouts, which leaves {analyzed} to analyze. "
          + "The power is for exactly that many."
      :low_average => "With random dropouts, the average power is under the target."
      :unchecked_average => "Random dropouts weren't checked, and can lower the power."
      :zigzag(count, largest, lowest_power) => "Power zigzags with size. It falls short at {count.with_commas()} of the larger sizes checked, up to {largest}, "
        + "and drops as low as {power_text(lowest_power)}. Every size checked above that reaches the target."
      :maybe_not_smallest => "The next smaller size falls short, but power zigzags, so a slightly smaller study may exist."
      :raised(minimum, without) => "The groups were raised to leave the minimum of {minimum.with_commas()} to analyze in each. "
        + "Without it, you'd enroll {without}."
    }
  }
}

fn approximation_text(warnings: Warnings) -> Text {
  var text = "Exact tests don't hold for clusters, so the power is a normal approximation. "
    + "With few events it's rough, and a power under 70% can be much too high."
  if warnings.may_pass_falsely {
    text.add(" False passes can be several times as likely as the level.")
  }

  if warnings.may_overstate {
    text.add(" With a margin, the power can be several points too high, and sometimes over 10.")
  }

  if warnings.may_be_too_large {
    text.add(" With unequal groups, the plan can be much larger than it needs to be.")
  }

  text
}
