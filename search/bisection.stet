// Finds where a test turns from false to true.

// Returns a number above `low` that passes, and whose predecessor doesn't. It's the first that
// passes if the test only turns once. The caller knows that `low` fails and `high` passes, so
// neither is tested.
pub fn first_int(low: Int, high: Int, passes: pure fn(Int) -> Bool uses nothing) -> Int {
  require 0 <= low < high

  claim low < result <= high
  claim result == high or passes(result)
  claim result - 1 == low or not passes(result - 1)

  var failing = low, passing = high
  while passing - failing > 1 {
    // The answer is always above `failing`, and at most `passing`.
    invariant low <= failing < passing <= high
    decreases passing - failing

    middle = failing + (passing - failing) / 2
    if passes(middle) { passing = middle } else { failing = middle }
  }

  passing
}

// Returns the first float above 0 that passes, down to the last bit, or none if `limit` doesn't. It
// starts by doubling `guess`, so it never tests a number that's far above both that and the answer.
pub fn first_float(guess: F64, limit: F64, passes: pure fn(F64) -> Bool uses nothing) -> F64? {
  require guess > 0.0, limit > 0.0

  claim if result is some(found) { passes(found) }
  claim if result is some(found) { 0.0 < found <= limit }
  claim if result is some(found) { just_below(found) == 0.0 or not passes(just_below(found)) }
  claim if result is none { not passes(limit) }

  // Positive floats are in the order of their bits, and adding this to those doubles one.
  doubling = 1 << 52
  last = to_bits(limit)
  var low = 0, high = min(to_bits(guess), last)
  while not passes(from_bits(high)) {
    invariant 0 <= low < high <= last
    invariant low == 0 or not passes(from_bits(low))
    decreases last - high

    if high == last { return none }
    low = high
    high += min(doubling, last - high)
  }

  first = first_int(low, high, bits => passes(from_bits(bits)))

  // The float just below the answer is the one that the bisection saw fail.
  prove identical(just_below(from_bits(first)), from_bits(first - 1))

  from_bits(first)
}

// The float before a positive one.
pub spec fn just_below(number: F64) -> F64 { F64.from_bits(number.bits() -% 1) }

fn to_bits(number: F64) -> Int { Int(number.bits()) }
fn from_bits(bits: Int) -> F64 { F64.from_bits(u64(bits)) }
