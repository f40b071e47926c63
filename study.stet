// How a caller describes a study, and which descriptions make sense.

part of samplesize

// A comparison of a treatment group with a control group.
pub data Study {
  outcome: Outcome,
  aim: Aim = :difference,
  // How far the treatment may be from the control, in the difference's units. It's for every aim
  // but a difference, and `smallest_margin` finds it for you.
  margin: F64? = none,
  // The chance of detection that's wanted, or of showing the aim if there's a margin.
  target_power: F64 = 0.8,
  // The significance level of the test.
  alpha: F64 = 0.05,
  sides: Sides = :two,
  ratio: Ratio = Ratio { control: 1, treatment: 1 },
  // Give this if whole clusters, such as schools or clinics, are assigned to the groups.
  clusters: Clusters? = none,
  // The share of the enrolled observations that's expected to be lost, as in 0.1 for a tenth.
  dropout: F64 = 0.0,
}

// What's measured on each observation.
pub type Outcome =
  // A number, which varies as much in one group as in the other.
  | means(standard_deviation: F64)
  // Whether something happens. `control` is its chance in the control group.
  | proportions(control: F64)
  // How many times something happens. `control` is the control group's events per unit of time,
  // and `exposure` is how many of those units each observation is watched for.
  | rates(control: F64, exposure: F64)

// What a study sets out to show.
pub type Aim =
  // The groups differ.
  | difference
  // The treatment is better than the control, or worse by less than the margin.
  | non_inferiority(better: Better)
  // The treatment is within the margin of the control, either way.
  | equivalence

// Which values of the outcome are the good ones.
pub type Better = higher | lower

// A two-sided test spends half of alpha on each direction. A one-sided test spends it all on the
// direction of the difference. With a margin, each boundary is tested at that same share of alpha.
pub type Sides = one | two

// Whether the treatment's value is above or below the control's.
pub table Direction | sign: F64 {
  increase          | 1.0
  decrease          | -1.0
}

// The relative sizes of the groups. For half as many again on the treatment, write 2 and 3.
pub data Ratio { control: Int, treatment: Int }

// `size` is how many observations each cluster enrolls. `correlation` is the intracluster
// correlation: the share of an observation's variance that comes from its cluster.
pub data Clusters { size: Int, correlation: F64 }

// How many observations are in each group.
pub data Groups { control: Int, treatment: Int }

pub fn Groups.total(self) -> Int { @control + @treatment }

fn Groups.smaller(self) -> Int { min(@control, @treatment) }

pub Groups is Shown {
  fn text(self) -> Text {
    "{@control.with_commas()} control and {@treatment.with_commas()} treatment"
  }
}

// The most observations that a study can have, and the most events that it can expect. Beyond it,
// the tables of exact counts would take gigabytes.
pub const max_count = 1_000_000_000_000

// Below this level, the square of a critical value would come close to overflowing.
const min_alpha = 1e-100

// Each test here is written so that a NaN fails it.
fn Study.check(self) fails Problem {
  match @outcome {
    :means(deviation) => demand(deviation > 0.0 and deviation.is_finite(), :standard_deviation)
    :proportions(control) => demand(0.0 <= control <= 1.0, :control_proportion)
    :rates(control, exposure) => {
      demand(control >= 0.0 and control.is_finite(), :control_rate)
      demand(exposure > 0.0 and exposure.is_finite(), :exposure)
    }
  }

  demand(min_alpha <= @alpha < 0.5, :alpha)
  demand(@alpha < @target_power < 1.0, :target_power)
  demand(is_valid_pair(@ratio.control, @ratio.treatment), :ratio)
  demand(0.0 <= @dropout < 1.0, :dropout)
  if @clusters is some(clusters) {
    demand(1 <= clusters.size <= max_count / @ratio.in_lowest_terms().total(), :cluster_size)
    demand(0.0 <= clusters.correlation < 1.0, :correlation)
  }

  if @margin is some(margin) { demand(@allows_margin(margin), :margin) }
}

fn Study.check_has_margin(self) fails Problem {
  demand(@aim == :difference or @margin is not none, :margin)
}

// With few events, an approximate power under this can be much too high.
const min_approximate_target = 0.7

// At a one-sided level over this, so can a higher one.
const max_approximate_level = 0.1

// Checks what only the calls that give a plan have to, with the most that it may enroll.
fn Study.check_plannable(self, total: Int) fails Problem {
  demand(1 <= total <= max_count, :total)
  demand(not @is_approximated() or @tail_alpha() <= max_approximate_level, :alpha)
  demand(not @is_approximated() or @target_power >= min_approximate_target, :target_power)
}

fn Study.check_difference(self, difference: F64) fails Problem {
  match @outcome {
    :means(_) => demand(difference.is_finite(), :difference)
    :proportions(control) => demand(0.0 <= control + difference <= 1.0, :treatment_proportion)
    :rates(control, _) =>
      demand(control + difference >= 0.0 and (control + difference).is_finite(), :treatment_rate)
  }
}

// Returns how far the treatment's value can be from the control's.
fn Study.largest_effect(self, direction: Direction) -> F64 {
  match (@outcome, direction) {
    (:means(_), _) => F64.max_value()
    (:proportions(control), :increase) => 1.0 - control
    (:rates(control, _), :increase) => F64.max_value() - control
    (:proportions(control) | :rates(control, _), :decrease) => control
  }
}

// Returns an effect or a margin on the outcome's own scale, for a search to start from.
fn Study.first_guess(self, groups: Groups) -> F64 {
  match @outcome {
    :means(deviation) => deviation
    :proportions(_) => 1.0
    :rates(_, exposure) => 1.0 / exposure / F64(groups.total())  // This adds one event at most.
  }
}

// Returns the largest total that can be worked out, for its observations and for their events.
fn Study.countable_total(self, difference: F64) -> Int {
  claim every total in 1..=max_count {
    if total > result { has_too_many_events(self, difference, total) }
  }

  :rates(control, exposure) = @outcome else return max_count
  events_each = max(control, control + difference) * exposure
  if events_each <= 1.0 {
    max_count
  } else {
    (F64(max_count) / events_each).to_int_clamped(0, max_count)
  }
}

fn Study.is_uncountable(self, difference: F64, groups: Groups) -> Bool {
  groups.total() > @countable_total(difference)
}

fn Study.check_groups(self, groups: Groups) fails Problem {
  demand(is_valid_pair(groups.control, groups.treatment), :groups)
  size = @cluster_size()
  demand(groups.control % size == 0 and groups.treatment % size == 0, :whole_clusters)
}

fn is_valid_pair(control: Int, treatment: Int) -> Bool {
  control >= 1 and 1 <= treatment <= max_count - control
}

fn demand(is_valid: Bool, input: Input) fails Problem {
  if not is_valid { fail :invalid(input) }
}
