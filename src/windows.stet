// Says quickly how many stays' windows are open. For complete stays, that's the number of cars.
import ./bounds { Bounds, is_within }
import ./period { Period, Second }
import ./stays { Stay }
import ./times { Times }

pub type Windows { pub readonly starts: Times, pub readonly ends: Times }

pub spec fn Windows.open_at(self, second: Second) -> Int {
  @starts.through(second) - @ends.through(second)
}

pub fn Windows.of(stays: [Stay]) -> Windows {
  claim every second: Second {
    result.open_at(second) == stays.count(stay => stay.window.has(second))
  }

  Windows {
    starts: Times.of(stays.map(stay => stay.window.from)),
    ends: Times.of(stays.map(stay => stay.window.until)),
  }
}

pub fn Windows.count_at(self, second: Second) -> Int {
  claim result == @open_at(second)

  @starts.count_through(second) - @ends.count_through(second)
}

// The bounds are equal if no window opens or closes after the period's first second.
pub fn Windows.count_during(self, period: Period) -> Bounds {
  claim every second in period.from..period.until { is_within(@open_at(second), result) }

  last = period.until - 1
  Bounds {
    lower: @starts.count_through(period.from) - @ends.count_through(last),
    upper: @starts.count_through(last) - @ends.count_through(period.from),
  }
}

// The times in the period, after its first second, at which a window opens or closes.
pub fn Windows.changes_in(self, period: Period) -> List<Second> {
  @starts.inside(period) + @ends.inside(period)
}
