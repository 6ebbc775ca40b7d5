// Hand counts, and what each is taken to show.
//
// A count is used or set aside "as written", but tightens the figures only "as taken", which may
// say less. In claims, either form "holds" for some stays, as below, or "is true" of the garage's
// real visits, as in rules.stet.
import ./bounds { Bounds, is_within }
import ./period { Second }
import ./stays { Stay, real_cars }

// How many cars were there at one moment.
pub data Count { at: Second, cars: Bounds }

// A hand count, marked with whether the gate's records reach it. See reach.stet.
pub data MarkedCount { written: Count, is_reached: Bool }

// What it's taken to show about the cars that have a record. If the records don't reach it, any of
// the cars that were counted may have none.
pub fn MarkedCount.taken(self) -> Count {
  if @is_reached {
    @written
  } else {
    Count { ..@written, cars: Bounds { ..@written.cars, lower: 0 } }
  }
}

pub spec fn Count.holds_for(self, all_stays: [Stay]) -> Bool {
  is_within(real_cars(all_stays, @at), @cars)
}

pub spec fn hold_as_written(counts: [MarkedCount], all_stays: [Stay]) -> Bool {
  every count in counts { count.written.holds_for(all_stays) }
}

pub spec fn hold_as_taken(counts: [MarkedCount], all_stays: [Stay]) -> Bool {
  every count in counts { count.taken().holds_for(all_stays) }
}
