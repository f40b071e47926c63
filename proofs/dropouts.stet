// Shows that enrolling more never takes a group under a minimum.

part of samplesize

proof fn one_more_can_spare(enrolled: Int, dropout: F64, minimum: Int) {
  require enrolled < max_count, 0.0 <= dropout <= max_steady_dropout
  require can_spare_dropouts(enrolled, dropout, minimum)

  claim can_spare_dropouts(enrolled + 1, dropout, minimum)

  lost = F64(enrolled) * dropout * (1.0 - 1e-14)
  next = F64(enrolled + 1) * dropout * (1.0 - 1e-14)

  // One more observation adds less than one dropout, so the count that's lost grows by one at most.
  prove next - lost <= 0.9999
  prove 0.0 <= next.ceil() < F64(enrolled - minimum + 2)
  count = next.ceil().to_int() else 0
  prove F64(count) == next.ceil()
  prove count <= enrolled + 1 - minimum
}

proof fn more_can_spare(fewer: Int, more: Int, dropout: F64, minimum: Int) {
  require fewer <= more <= max_count, 0.0 <= dropout <= max_steady_dropout
  require can_spare_dropouts(fewer, dropout, minimum)
  decreases more

  claim can_spare_dropouts(more, dropout, minimum)

  if fewer < more {
    more_can_spare(fewer, more - 1, dropout, minimum)
    one_more_can_spare(more - 1, dropout, minimum)
  }
}
