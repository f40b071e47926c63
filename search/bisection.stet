// Finds where a test turns from false to true.

// Returns a number above `low` that passes, and whose predecessor doesn't. It's the first that
// passes if the test only turns once. The caller knows that `low` fails and `high` passes, so
// neither is tested.
pub fn first_int(low: Int, high: Int, passes: pure fn(Int) -> Bool uses nothing) -> Int {
  require 0 <= low < high

  claim low < result <= high
  claim result == high or passes(result)
  claim result - 1 == low or not passes(result - 1)

  var failing = low, passing = high
  while passing - failing > 1 {
    invariant low <= failing < passing <= high
    invariant passing == high or passes(passing)
    invariant failing == low or not passes(failing)
    decreases passing - failing

    middle = failing + (passing - failing) / 2
    if passes(middle) { passing = middle } else { failing = middle }
  }

  passing
}

// Does the same for the floats from 0 to `high`, down to the last bit. Positive floats are in the
// order of their bits, so that takes at most 63 tests at any scale.
pub fn first_float(high: F64, passes: pure fn(F64) -> Bool uses nothing) -> F64 {
  require high > 0.0

  claim identical(result, high) or passes(result)

  from_bits(first_int(0, Int(high.bits()), bits => passes(from_bits(bits))))
}

fn from_bits(bits: Int) -> F64 { F64.from_bits(u64(bits)) }
