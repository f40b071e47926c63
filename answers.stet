// What a caller gets back.

part of samplesize

pub data Plan {
  // How many observations to enroll.
  groups: Groups,
  // How many are expected to be left after dropouts.
  analyzed: Groups,
  // The treatment's value minus the control's.
  difference: F64,
  // The chance of detecting that difference with those groups. It's never below the target.
  power: F64,
  // That chance on average, if each observation drops out at random. It can be below the target.
  // It's none if there are no dropouts, or if the study is clustered or too large to average.
  average_power: F64?,
  // The analysis that the power is for.
  test: Test,
  // The power at smaller and larger sizes, and at this one, in order of size.
  curve: List<Point>,
  // The points of the curve that are larger than this plan, and yet fall short of the target.
  shortfalls: List<Point>,
  notes: List<Note>,
}

pub Plan is Shown {
  fn text(self) -> Text {
    var text = "Enroll {@groups}, {@groups.total().with_commas()} in all.\n"
      + "That detects a difference of {difference_text(@difference)} with {power_text(@power)} power, by {@test.title}."
    if @average_power is some(average) {
      text.add("\nAveraged over random dropouts, the power is {power_text(average)}.")
    }

    for note in @notes { text.add("\n- {note}") }

    text
  }
}

// The test on clusters weights each one's mean by the inverse of its variance. Those weights only
// differ when dropouts leave the clusters uneven.
pub table Test        | title: Str                           | is_exact: Bool {
  student_t           | "Student's t test"                   | false
  fisher_exact        | "Fisher's exact test"                | true
  conditional_poisson | "the exact conditional Poisson test" | true
  cluster_t           | "a weighted t test on the clusters"  | false
}

// The power that enrolling some groups gives.
pub data Point { groups: Groups, power: F64 }

// Describes the study of this many steps. Its curve stops at `last` steps, and `unused` is
// how much of a given total it leaves over.
fn Study.plan_at(self, difference: F64, steps: Int, last: Int, unused: Int) -> Plan {
  proved require has_design(self), steps >= 1

  claim result.groups == @groups_at(steps)
  claim identical(result.difference, difference)
  claim if result.groups.total() <= max_count and 0.0 <= @dropout < 1.0 {
    allows_for_dropouts(self, result)
  }

  claim reports_average(self, result)
  claim if steps <= last { has_true_curve(self, result) }
  claim reports_shortfalls(self, result) and notes_adjustments(self, result.notes)
  claim result.notes.any(note => note is :rounded_down(_)) == (unused > 0)
  claim every note in result.notes {
    is_true_note(note, self, result.groups, unused, result.shortfalls)
  }

  Point { groups, power } = @point_at(difference, steps)
  curve = @curve(difference, steps, last)
  shortfalls =
    curve.filter(point => point.groups.control > groups.control and point.power < @target_power)
  average_power = @average_power(difference, groups)
  notes = @notes(groups, unused, average_power, shortfalls)
  Plan {
    groups,
    analyzed: @analyzed(groups),
    difference,
    power,
    average_power,
    test: @test(),
    curve,
    shortfalls,
    notes,
  }
}

// Rounds down, so that a power which falls short never reads as the target.
fn power_text(power: F64) -> Text {
  nearest = power.round_to(4)
  shown = if nearest > power { nearest - 0.0001 } else { nearest }
  "{(shown * 100.0).to_fixed(2)}%"
}

// Keeps six significant digits.
fn difference_text(difference: F64) -> Text {
  (digits, exponent) = difference.abs().decimal_digits() else return "{difference}"
  dropped = max(0, "{digits}".size - 6)
  scale = 10.pow(dropped)
  "{F64.from_decimal((digits + scale / 2) / scale, exponent + dropped).copysign(difference)}"
}
