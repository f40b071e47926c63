// Studies of rare events, which have few counts to sum but a great many sizes to search.

import samplesize { Study, max_count, plan }
import ./helpers { rates }

test "a rate of one in a billion is planned without trying every size" {
  // The power depends only on the events, and a rate of one in a million takes 24,895,959.
  size = plan(rates(1e-9), 1e-9, max_total: max_count).groups.control
  expect 24_895_958_000 < size <= 24_895_959_000
}
