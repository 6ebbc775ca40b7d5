// The records reach these counts, so they have their full force.
pub fn reached(written: Count) -> MarkedCount { MarkedCount { written, is_reached: true } }

pub fn counted(at: Second, cars: Int) -> MarkedCount {
  reached(Count { at, cars: Bounds.exactly(cars) })
}

test "a count that the records don't reach is taken only as a cap" {
  written = Count { at: 7, cars: Bounds { lower: 2, upper: 4 } }
  expect reached(written).taken() == written
  expect MarkedCount { written, is_reached: false }.taken()
    == Count { at: 7, cars: Bounds { lower: 0, upper: 4 } }
}
