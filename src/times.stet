// A sorted list of times, which says quickly how many of them have passed.
import ./period { Period, Second }

pub type Times { pub readonly seconds: List<Second> }
  claim @seconds.is_sorted()

pub fn Times.of(take seconds: List<Second>) -> Times {
  claim every last: Second {
    result.through(last) == (old seconds).count(second => second <= last)
  }

  claim is_permutation(result.seconds, old seconds)

  seconds.sort()
  Times { seconds }
}

pub spec fn Times.through(self, last: Second) -> Int { @seconds.count(second => second <= last) }

// Returns how many of the times are at or before `last`.
pub fn Times.count_through(self, last: Second) -> Size {
  claim result == @through(last)

  @seconds.partition_point(second => second <= last)
}

pub fn Times.has_any_in(self, period: Period) -> Bool {
  claim result == any second in @seconds { period.has(second) }

  @count_through(period.from - 1) < @count_through(period.until - 1)
}

// The times that are in the period, after its first second.
pub fn Times.inside(self, period: Period) -> [Second] {
  require period.from < period.until
  claim every second in @seconds {
    if period.is_cut_by(second) { result.has(second) }
  }

  @seconds[@count_through(period.from)..@count_through(period.until - 1)]
}

expect Times.of([5, 1, 5, 9]).count_through(5) == 3
expect Times.of([5, 1]).count_through(0) == 0
