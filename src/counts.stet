// Hand counts, and what each is taken to show.
import ./bounds { Bounds }
import ./period { Second }

// How many cars were there at one moment.
pub data Count { at: Second, cars: Bounds }

// A hand count, marked with whether the gate's records reach it. See reach.stet.
pub data MarkedCount { written: Count, is_reached: Bool }

// What it's taken to show about the cars that have a record. If the records don't reach it, any of
// the cars that were counted may have none.
pub fn MarkedCount.taken(self) -> Count {
  if @is_reached {
    @written
  } else {
    Count { ..@written, cars: Bounds { ..@written.cars, lower: 0 } }
  }
}
