// What a caller gets back.

part of samplesize

pub data Plan {
  // How many observations to enroll.
  groups: Groups,
  // The treatment's value minus the control's.
  difference: F64,
  // The chance of detecting that difference with those groups. It's never below the target.
  power: F64,
}

// The power that some group sizes give.
pub data Point { groups: Groups, power: F64 }

// Rounds down, so that a power which falls short never reads as the target.
fn power_text(power: F64) -> Text { "{((power * 10_000.0).floor() / 100.0).to_fixed(2)}%" }
