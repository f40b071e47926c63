// What a plan says about how it was reached. Each note prints as a sentence or two.

part of samplesize

pub type Note =
  // The groups are a multiple of this ratio, which is in its lowest terms.
  | unequal_groups(Ratio)
  // Some larger sizes fall short of the target. The plan's `shortfalls` lists them.
  | zigzag(count: Int, largest: Groups, lowest_power: F64)

fn Study.notes(self, shortfalls: [Point]) -> List<Note> {
  var notes = List<Note>()
  if @ratio.control != @ratio.treatment { notes.push(:unequal_groups(@ratio.in_lowest_terms())) }

  if shortfalls.last() is some(largest)
      and shortfalls.min_by(point => point.power) is some(lowest) {
    notes.push(:zigzag(shortfalls.size, largest.groups, lowest.power))
  }

  notes
}

pub Note is Shown {
  fn text(self) -> Text {
    match self {
      :unequal_groups(ratio) => "The groups are unequal, with exactly {ratio.control} control to every {ratio.treatment} treatment."
      :zigzag(count, largest, lowest_power) => "Power zigzags with size. It falls short at {count.with_noun("larger size")}, up to {largest}, "
        + "and drops as low as {power_text(lowest_power)}. Every size checked above that reaches the target."
    }
  }
}
