// Turns a valid study into the chance that its test detects a difference.

part of samplesize

fn Study.test(self) -> Test {
  match @outcome {
    :means(_) => :student_t
    :proportions(_) => :fisher_exact
    :rates(_, _) => :conditional_poisson
  }
}

fn Study.point_at(self, difference: F64, steps: Int) -> Point {
  groups = @groups_at(steps)
  Point { groups, power: @chance(difference, groups).actual }
}

// Only a significant result in the direction of the difference counts as detecting it.
fn Study.chance(self, difference: F64, enrolled: Groups) -> Power {
  groups = @analyzed(enrolled)
  if groups.control == 0 or groups.treatment == 0 { return steady(0.0) }

  match @outcome {
    :means(deviation) => steady(@t_test_chance(difference.abs() / deviation, groups))
    :proportions(control) => exact.fisher(
      Arm { size: groups.control, mean: control },
      Arm { size: groups.treatment, mean: control + difference },
      @tail_alpha(),
    )
    :rates(control, exposure) => exact.poisson(
      Arm { size: groups.control, mean: control * exposure },
      Arm { size: groups.treatment, mean: (control + difference) * exposure },
      @tail_alpha(),
    )
  }
}

// A power that never falls as a study grows is its own ceiling.
fn steady(power: F64) -> Power { Power { actual: power, ceiling: power } }

fn Study.tail_alpha(self) -> F64 {
  match @sides {
    :one => @alpha
    :two => @alpha / 2.0
  }
}

fn Study.t_test_chance(self, effect: F64, groups: Groups) -> F64 {
  // A group of one shows nothing of its own spread.
  if groups.control < 2 or groups.treatment < 2 { return 0.0 }

  standard_error = (1.0 / F64(groups.control) + 1.0 / F64(groups.treatment)).sqrt()
  student.power(effect / standard_error, groups.total() - 2, @tail_alpha())
}
