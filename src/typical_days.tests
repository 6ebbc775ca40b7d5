import ./occupancy { Unattributed }

// One hour's cell, given the cars that were there and those that had gone on each day.
fn cell(days: [(Int, Int)]) -> Text {
  empty = Bounds.exactly(0)
  unattributed(days.map(((there, gone)) => Snapshot {
    tenants: [],
    visitors: empty,
    unattributed: Unattributed { to_lower: there, to_upper: -gone },
    garage: empty,
  }))
}

test "the unattributed column is blank only if there are no cars of either kind" {
  expect cell([(0, 0), (0, 0)]) == ""
  expect cell([(1, 0), (0, 0)]) == "+0.5 / -0.0"
  expect cell([(0, 0), (0, 1)]) == "+0.0 / -0.5"
  expect cell([(3, 0), (0, 3)]) == "+1.5 / -1.5"

  // One car in a month of weekdays rounds to nothing, but isn't none.
  expect cell(List.filled_by(22, day => (Int(day == 0), 0))) == "+0.0 / -0.0"
}
