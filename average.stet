// The power on average, if each observation drops out at random.

part of samplesize

// Within these limits, the average takes about a second at most.
const max_averaged_total = 1000
const max_averaged_events = 10_000

// Groups that are less likely than this to be left count as detecting nothing. So the average errs
// low, by under 0.000003, since there are at most 501 * 501 of them.
const negligible_groups = 1e-11

// Returns none if there are no dropouts, or if the study is clustered or too large.
fn Study.average_power(self, difference: F64, enrolled: Groups) -> F64? {
  if not (@dropout > 0.0 and @can_average(difference, enrolled)) { return none }

  complete = Study { ..self, dropout: 0.0 }
  control_losses = counts.binomial(enrolled.control, @dropout)
  treatment_losses = counts.binomial(enrolled.treatment, @dropout)

  // The total is 1 but for rounding. Dividing by it keeps the average from passing 1.
  var detected = 0.0, total = 0.0
  for control in control_losses.first..=control_losses.last() {
    for treatment in treatment_losses.first..=treatment_losses.last() {
      weight = control_losses.exactly(control) * treatment_losses.exactly(treatment)
      total += weight
      if weight < negligible_groups { continue }

      left = Groups {
        control: enrolled.control - control,
        treatment: enrolled.treatment - treatment,
      }

      detected += weight * complete.chance(difference, left).actual
    }
  }

  detected / total
}

fn Study.can_average(self, difference: F64, enrolled: Groups) -> Bool {
  if @is_clustered() or enrolled.total() > max_averaged_total { return false }
  if @outcome is not :rates(_, _) { return true }

  // A study that's just at the limit mustn't be put over it by a float's rounding.
  events = F64(enrolled.total()) * max(@mean_at(0.0), @mean_at(difference))
  events <= F64(max_averaged_events) * (1.0 + 1e-14)
}
