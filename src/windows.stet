// Says quickly how many stays' windows are open. For complete stays, that's the number of cars.
import ./bounds { Bounds, is_within }
import ./period { Period, Second }
import ./stays { Stay, open_stays }
import ./times { Times }

pub type Windows { pub readonly starts: Times, pub readonly ends: Times }

pub spec fn Windows.open_at(self, second: Second) -> Int {
  @starts.through(second) - @ends.through(second)
}

// No window opens or closes after the period's first second.
pub spec fn Windows.is_steady(self, period: Period) -> Bool {
  every time in @starts.seconds { not period.is_cut_by(time) }
    and every time in @ends.seconds { not period.is_cut_by(time) }
}

pub fn Windows.of(stays: [Stay]) -> Windows {
  claim every second: Second { result.open_at(second) == open_stays(stays, second) }

  Windows {
    starts: Times.of(stays.map(stay => stay.window.from)),
    ends: Times.of(stays.map(stay => stay.window.until)),
  }
}

pub fn Windows.count_at(self, second: Second) -> Int {
  claim result == @open_at(second)

  @starts.count_through(second) - @ends.count_through(second)
}

pub fn Windows.count_during(self, period: Period) -> Bounds {
  claim every second in period.from..period.until { is_within(@open_at(second), result) }
  claim if period.from < period.until and @is_steady(period) { result.lower == result.upper }

  last = period.until - 1
  Bounds {
    lower: @starts.count_through(period.from) - @ends.count_through(last),
    upper: @starts.count_through(last) - @ends.count_through(period.from),
  }
}

// The times in the period, after its first second, at which a window opens or closes.
pub fn Windows.changes_in(self, period: Period) -> List<Second> {
  claim every piece: Period {
    if period.contains(piece) and every time in result { not piece.is_cut_by(time) } {
      @is_steady(piece)
    }
  }

  @starts.inside(period) + @ends.inside(period)
}
