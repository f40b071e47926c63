// What the note on the approximation warns of, for clustered proportions and rates.

import samplesize { Study, plan }
import ./helpers { aimed, clustered, groups, lower, proportions, ratio }

const false_passes = "False passes can be several times as likely as the level."

const infections = aimed(clustered(proportions(0.02), 10, 0.0), lower, 0.05)

test "a trial that passes falsely at three times its level is warned" {
  found = plan(Study { ..infections, ratio: ratio(3, 1) }, 0.0)
  expect found.groups == groups(660, 220) and found.power.is_near(0.80885, 5e-6)
  expect "{found}".contains(false_passes)
}
