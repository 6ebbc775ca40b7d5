// Counts the cars whose entry and exit are both on record.
import ./bounds { Bounds, is_within }
import ./period { Period, Second }
import ./stays { Stay, real_cars }
import ./times { Times }

pub type Parked { pub readonly entries: Times, pub readonly exits: Times }

pub spec fn Parked.cars(self, second: Second) -> Int {
  @entries.through(second) - @exits.through(second)
}

pub fn Parked.of(all_stays: [Stay]) -> Parked {
  claim every second: Second {
    result.cars(second) == real_cars(all_stays.filter(stay => stay.kind == :complete), second)
  }

  complete = all_stays.filter(stay => stay.kind == :complete)
  Parked {
    entries: Times.of(complete.map(stay => stay.window.from)),
    exits: Times.of(complete.map(stay => stay.window.until)),
  }
}

// The bounds are equal if none of these cars comes or goes after the period's first second.
pub fn Parked.cars_during(self, period: Period) -> Bounds {
  claim every second in period.from..period.until { is_within(@cars(second), result) }

  last = period.until - 1
  Bounds {
    lower: @entries.count_through(period.from) - @exits.count_through(last),
    upper: @entries.count_through(last) - @exits.count_through(period.from),
  }
}
