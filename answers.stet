// What a caller gets back.

part of samplesize

pub data Plan {
  // How many observations to enroll.
  groups: Groups,
  // How many are expected to be left after dropouts.
  analyzed: Groups,
  // The treatment's value minus the control's. With a margin, it's the one that's expected.
  difference: F64,
  aim: Aim,
  // This is none if the aim is a difference.
  margin: F64?,
  // The chance of detecting that difference with those groups, or of showing the aim if there's a
  // margin. It's never below the target.
  power: F64,
  // That chance on average, if each observation drops out at random. It can be below the target.
  // It's none if there are no dropouts, or if the study is clustered or too large to average.
  average_power: F64?,
  // The analysis that the power is for.
  test: Test,
  // The share of alpha that the test has for one side, or for each boundary.
  one_sided_level: F64,
  // The power at smaller and larger sizes, and at this one, in order of size.
  curve: List<Point>,
  // The points of the curve that are larger than this plan, and yet fall short of the target.
  shortfalls: List<Point>,
  notes: List<Note>,
}

pub Plan is Shown {
  fn text(self) -> Text {
    var text = "Enroll {@groups}, {@groups.total().with_commas()} in all.\n{@finding_text()}"
    if @average_power is some(average) {
      text.add("\nAveraged over random dropouts, the power is {power_text(average)}.")
    }

    for note in @notes { text.add("\n- {note}") }

    text
  }
}

fn Plan.finding_text(self) -> Text {
  how = "with {power_text(@power)} power, by {@test.title}"
  margin = margin_text(@margin else 0.0)
  finding = match @aim {
    :difference => return "That detects a difference of {difference_text(@difference)} {how}."
    :non_inferiority(:higher) =>
      "non-inferiority (the treatment is above the control, or less than {margin} below it)"
    :non_inferiority(:lower) =>
      "non-inferiority (the treatment is below the control, or less than {margin} above it)"
    :equivalence => "equivalence (the treatment is less than {margin} from the control, either way)"
  }

  where_tested = if @aim == :equivalence { "each boundary" } else { "the boundary" }
  "With a margin of {margin}, that would show {finding}.\n"
    + "If the true difference is {difference_text(@difference)}, it does so {how} at {where_tested}, "
    + "with a one-sided level of {@one_sided_level}."
}

// The test on clusters weights each one's mean by the inverse of its variance. Those weights only
// differ when dropouts leave the clusters uneven. A score test isn't exact, since it can pass
// falsely more often than its level, but its power is still worked out from exact counts.
pub table Test        | title: Str                            | is_exact: Bool {
  student_t           | "Student's t test"                    | false
  fisher_exact        | "Fisher's exact test"                 | true
  conditional_poisson | "the exact conditional Poisson test"  | true
  cluster_t           | "a weighted t test on the clusters"   | false
  proportion_score    | "Farrington and Manning's score test" | false
  rate_score          | "the score test for Poisson rates"    | false
}

// The power that enrolling some groups gives.
pub data Point { groups: Groups, power: F64 }

// Describes the study of this many steps.
fn Study.plan_at(self, difference: F64, steps: Int, sizing: Sizing) -> Plan {
  proved require has_design(self), steps >= 1

  claim result.groups == @groups_at(steps) and result.analyzed == @analyzed(result.groups)
  claim names_test(self, result.test)
  claim identical(result.difference, difference) and states_aim(self, result)
  claim if result.groups.total() <= max_count and 0.0 <= @dropout < 1.0 {
    allows_for_dropouts(self, result)
  }

  claim reports_average(self, result)
  claim if steps * stride(self) <= @countable_total(difference) { has_true_curve(self, result) }
  claim reports_shortfalls(self, result) and notes_adjustments(self, result.notes)
  claim notes_sizing(sizing, result.notes)
  claim every note in result.notes {
    is_true_note(note, self, result.groups, left_over(sizing), result.shortfalls)
  }

  Point { groups, power } = @point_at(difference, steps)
  curve = @curve(difference, steps, last: @countable_steps(difference))
  shortfalls =
    curve.filter(point => point.groups.control > groups.control and point.power < @target_power)
  average_power = @average_power(difference, groups)
  notes = @notes(groups, sizing, average_power, shortfalls)
  Plan {
    groups,
    analyzed: @analyzed(groups),
    difference,
    aim: @aim,
    margin: @margin,
    power,
    average_power,
    test: @test(),
    one_sided_level: @tail_alpha(),
    curve,
    shortfalls,
    notes,
  }
}

// Rounds down, so that a power which falls short never reads as the target.
fn power_text(power: F64) -> Text {
  nearest = power.round_to(4)
  shown = if nearest > power { nearest - 0.0001 } else { nearest }
  "{(shown * 100.0).to_fixed(2)}%"
}

fn difference_text(difference: F64) -> Text { "{six_digits(difference, rounds_up: false)}" }

// Rounds up, so that the text never promises a tighter margin than the plan has the power for.
fn margin_text(margin: F64) -> Text {
  rounded = six_digits(margin, rounds_up: true)
  "{if rounded.is_finite() { rounded } else { margin }}"
}

// Keeps six significant digits, by rounding away from 0 or else to the nearest.
fn six_digits(number: F64, rounds_up: Bool) -> F64 {
  (digits, exponent) = number.abs().decimal_digits() else return number
  dropped = max(0, "{digits}".size - 6)
  scale = 10.pow(dropped)
  kept = (digits + if rounds_up { scale - 1 } else { scale / 2 }) / scale
  F64.from_decimal(kept, exponent + dropped).copysign(number)
}
