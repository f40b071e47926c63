// What a test's power is worked out from. Several types in the package describe a study's groups:
// - `Groups`, which callers see, is the two groups' sizes and nothing else.
// - An `Arm` is one group before the study is run: its size after dropouts, and what's expected.
// - `Arms` is that same group over a run of sizes, for a bound on the power. It isn't a pair.
// - The score test's `Sample` is one group after the study is run, with the events that were seen.
// - Its `Extreme` is the lowest or the highest counts that `Arms` can have.

// A group, with the expected value of each of its observations.
pub data Arm { size: Size, mean: F64 }

// A group at every size from `fewest` through `most`, whose observations have this expected value.
pub data Arms { fewest: Size, most: Size, mean: F64 }

// Counts the observations that have no event, for a proportion.
pub fn Arms.opposite(self) -> Arms { Arms { ..self, mean: 1.0 - @mean } }
