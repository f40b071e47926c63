import samplesize { Direction, Groups, Plan, Study, plan, power, smallest_effect }
import ../chance/plain { plain_binomial }
import ./helpers { Kind, clustered, groups, means, proportions, rates, ratio, scores }

test "enough are enrolled to leave what the test needs" {
  found = plan(Study { ..means, dropout: 0.15 }, 0.5)
  expect found.groups == groups(76, 76) and found.analyzed == groups(64, 64)
  expect found.power == plan(means, 0.5).power
  expect found.notes.map(note => "{note}") == [
    "The sizes allow for 12 control and 12 treatment dropouts, which leaves 64 control and 64 treatment to analyze. "
      + "The power is for exactly that many.",
  ]
}

test "the enrolled groups keep the ratio, even if what's left doesn't" {
  found = plan(Study { ..means, ratio: ratio(2, 3), dropout: 0.1 }, 0.5)
  expect found.groups == groups(60, 90) and found.analyzed == groups(54, 81)

  other = plan(Study { ..means, ratio: ratio(1, 2), dropout: 0.3 }, 0.8)
  expect other.groups == groups(28, 56) and other.analyzed == groups(19, 39)
}

test "a whole percentage loses exactly what whole numbers say" {
  percent = each(0..100)
  study = Study { ..means, dropout: F64(percent) / 100.0 }
  for enrolled in [100, 300, 333] {
    left = enrolled * (100 - percent) / 100
    expect power(study, 0.2, groups(enrolled, enrolled)) == power(means, 0.2, groups(left, left))
  }
}

test "an exact test counts only what's left" {
  found = plan(Study { ..proportions(0.4), dropout: 0.5 }, 0.2)
  expect found.groups == groups(204, 204)
  expect found.shortfalls.map(point => point.groups.control) == List.filled_by(10, i => 206 + i)
  expect plan(Study { ..rates(0.5), dropout: 0.2 }, 0.5).groups == groups(63, 63)
}

test "a group that's lost altogether detects nothing" {
  study = Study { ..each(means, proportions(0.0), rates(9.0)), dropout: 0.9 }
  expect power(study, 1.0, groups(9, each(9, 900))) == 0.0
}

// Averages the power over how many could be left in each group, if they drop out at random.
fn average_power(study: Study, difference: F64, enrolled: Groups) -> F64 {
  complete = Study { ..study, dropout: 0.0 }
  var average = 0.0
  for control in 1..=enrolled.control {
    for treatment in 1..=enrolled.treatment {
      chance = plain_binomial(enrolled.control, control, 1.0 - study.dropout)
        * plain_binomial(enrolled.treatment, treatment, 1.0 - study.dropout)
      if chance > 1e-8 {
        average += chance * power(complete, difference, groups(control, treatment))
      }
    }
  }

  average
}

test "where power is smooth, random dropouts move it by under a point on average" {
  (base, difference) = each((means, 0.8), (rates(0.5), 0.5))
  study = Study { ..base, dropout: each(0.1, 0.3) }
  found = plan(study, difference)
  expect average_power(study, difference, found.groups).is_near(found.power, 0.01)
}

// The next three are README.md's examples of where the promise stops.
test "random dropouts can miss a peak in the zigzag, unless the size is past its shortfalls" {
  study = Study { ..proportions(0.4), dropout: 0.1 }
  found = plan(study, 0.2)
  expect found.groups == groups(114, 114) and found.power == plan(proportions(0.4), 0.2).power
  expect average_power(study, 0.2, groups(114, 114)).is_near(0.784, 0.0005)
  expect found.shortfalls.last()?.groups == groups(119, 119)
  expect average_power(study, 0.2, groups(120, 120)).is_near(0.8075, 0.0005)
}

test "heavy random dropouts cost a tiny study more than the expected ones do" {
  study = Study { ..means, dropout: 0.6 }
  found = plan(study, 2.4)
  expect found.groups == groups(10, 10) and found.analyzed == groups(4, 4)
  expect average_power(study, 2.4, groups(10, 10)).is_near(0.692, 0.0005)
}

test "random dropouts can spoil a ratio at which one event is only just significant" {
  study = Study { ..rates(0.0), sides: :one, ratio: ratio(19, 1), dropout: 0.1 }
  found = plan(study, 0.1)
  expect found.groups == groups(361, 19) and found.shortfalls.is_empty()
  expect average_power(study, 0.1, found.groups).is_near(0.665, 0.0005)
}

fn expect_average(found: Plan, expected: F64) {
  expect found.average_power is some(average) and average.is_near(expected, 1e-5)
}

test "a plan whose average over random dropouts is under the target says so" {
  (study, difference, sizes, average, shown) = each(
    (
      Study { ..rates(0.0), sides: :one, ratio: ratio(19, 1), dropout: 0.1 },
      0.1,
      groups(361, 19),
      0.66514,
      "66.51%",
    ),
    (Study { ..proportions(0.4), dropout: 0.1 }, 0.2, groups(114, 114), 0.78435, "78.43%"),
    (Study { ..means, dropout: 0.6 }, 2.4, groups(10, 10), 0.69214, "69.21%"),
  )
  found = plan(study, difference)
  expect found.groups == sizes and found.notes.has(:low_average)
  expect_average(found, average)
  expect "{found}".contains("\nAveraged over random dropouts, the power is {shown}.\n")
  expect "{found}".contains("\n- With random dropouts, the average power is under the target.")
}

test "an average that reaches the target is given with no warning" {
  found = plan(Study { ..scores, dropout: 0.1 }, 5.0)
  expect found.groups == groups(72, 72) and found.notes is [:dropouts(_, _)]
  expect_average(found, 0.8058)
  expect "{found}".contains("the power is 80.5")
}

test "a large plan says that random dropouts weren't checked" {
  found = plan(Study { ..scores, dropout: 0.1 }, 1.0)
  expect found.groups == groups(1746, 1746) and found.average_power is none
  expect "{found}".ends_with("\n- Random dropouts weren't checked, and can lower the power.")
}

test "a plan with no dropouts has no average, and says nothing of one" {
  found = plan(means, 0.5)
  expect found.average_power is none and not "{found}".contains("dropouts")
}

test "the average is worked out up to 1,000 observations and 10,000 events, without clusters" {
  (base, total, direction, is_averaged) = each(
    (means, 1000, Direction.increase, true),
    (Study { ..means, ratio: ratio(3, 4) }, 1001, Direction.increase, false),
    (proportions(0.5), 1000, Direction.increase, true),
    (rates(5.0, exposure: 2.0), 1000, Direction.decrease, true),
    (rates(5.0, exposure: 2.0), 1000, Direction.increase, false),
    (rates(5.0001, exposure: 2.0), 1000, Direction.decrease, false),
    (rates(1e7, exposure: 1e-5), 100, Direction.decrease, true),  // As floats, that's a hair over.
    (clustered(means, 1, 0.5), 100, Direction.increase, true),
    (clustered(means, 2, 0.0), 100, Direction.increase, false),
    (clustered(rates(2.0), 1, 0.5), 100, Direction.increase, false),
  )
  found = smallest_effect(Study { ..base, dropout: 0.01 }, total, direction)
  expect (found.average_power is not none) == is_averaged
  expect found.notes.has(:unchecked_average) == not is_averaged
}

data Case {
  kind: Kind,
  control_tenths: Int where 0 <= it <= 10,
  control_share: Int where 1 <= it <= 19,
  treatment_share: Int where 1 <= it <= 3,
  dropout_percent: Int where 1 <= it <= 70,
  target_percent: Int where 10 <= it <= 95,
  is_one_sided: Bool,
  total: Int where 22 <= it <= 70,
}

fn Case.study(self) -> Study {
  control = F64(@control_tenths) / 10.0
  Study {
    ..match @kind {
      :mean => means
      :proportion => proportions(control)
      :rate => rates(control, exposure: 3.0)
    },
    ratio: ratio(@control_share, @treatment_share),
    dropout: F64(@dropout_percent) / 100.0,
    target_power: F64(@target_percent) / 100.0,
    sides: if @is_one_sided { :one } else { :two },
  }
}

test "any small plan has the plain average, and says so just when it's under the target" (
  case: Case,
  direction: Direction,
) {
  study = case.study()
  given = smallest_effect(study, case.total, direction) catch :unreachable(_) { return }
  for found in [given, plan(study, given.difference)] {
    average = average_power(study, found.difference, found.groups)
    expect_average(found, average)
    if not average.is_near(study.target_power, 1e-5) {
      expect "{found}".contains("under the target") == (average < study.target_power)
    }
  }
}
