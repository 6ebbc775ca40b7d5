// How a lower and an upper figure change over a period.
import ./bounds { Bounds }
import ./period { Period, Second, shared_seconds, tiles }
import ./stays { Stay, holds_during }

pub data Span { period: Period, cars: Bounds }

// The spans are in order of time, and never overlap.
pub data Timeline { spans: List<Span> }

// Each second of the period is in exactly one span, and no other second is in any.
pub spec fn Timeline.covers(self, whole: Period) -> Bool {
  tiles(@spans.map(span => span.period), whole.from, whole.until)
}

pub proof fn each_second_has_a_span(spans: [Span], from: Second, until: Second) {
  require tiles(spans.map(span => span.period), from, until)
  claim every second in from..until {
    any span in spans { span.period.has(second) }
  }

  if spans.last() is some(last) {
    each_second_has_a_span(spans[..spans.size - 1], from, last.period.from)
  }
}

pub proof fn picked_spans_are_in_order(
  spans: [Span],
  from: Second,
  until: Second,
  is_picked: fn(Span) -> Bool,
) {
  require tiles(spans.map(span => span.period), from, until)

  spec picked = spans.filter(is_picked)
  claim every span in picked { span.period.until <= until }
  claim every later in 0..picked.size {
    every earlier in 0..later { picked[earlier].period.until <= picked[later].period.from }
  }

  if spans.last() is some(last) {
    picked_spans_are_in_order(spans[..spans.size - 1], from, last.period.from, is_picked)
  }
}

// At every second, the number of cars that were really there is within the figures.
pub spec fn Timeline.holds_for(self, all_stays: [Stay]) -> Bool {
  every span in @spans { holds_during(all_stays, span.period, span.cars) }
}

// Bounds on the most cars that were there at once.
pub fn Timeline.peak(self) -> Bounds { Bounds.highest(@spans.map(span => span.cars)) }

// The spans in which even the lower figure exceeds the allotment.
pub fn Timeline.over(self, allotment: Int) -> Timeline {
  claim every span in result.spans { span.cars.lower > allotment }
  claim every span in @spans { span.cars.lower <= allotment or result.spans.has(span) }

  Timeline { spans: @spans.filter(span => span.cars.lower > allotment) }
}

pub fn Timeline.not_over(self, allotment: Int) -> Timeline {
  Timeline { spans: @spans.filter(span => span.cars.lower <= allotment) }
}

// The spans in which even the lower figure takes every space.
pub fn Timeline.surely_full(self, capacity: Int) -> Timeline {
  Timeline { spans: @spans.filter(span => span.cars.lower >= capacity) }
}

pub fn Timeline.seconds_full(self, capacity: Int) -> Bounds {
  possibly_full = Timeline { spans: @spans.filter(span => span.cars.upper >= capacity) }
  Bounds { lower: @surely_full(capacity).seconds(), upper: possibly_full.seconds() }
}

pub fn Timeline.seconds(self) -> Int { @spans.sum(span => span.period.seconds()) }

pub fn Timeline.seconds_in(self, period: Period) -> Int {
  claim result == @spans.sum(span => shared_seconds(span.period, period))

  @spans.sum(span => span.period.seconds_shared_with(period))
}

// The number of seconds that are in both timelines.
pub fn Timeline.seconds_shared_with(self, other: Timeline) -> Int {
  var seconds = 0, own_index = 0, other_index = 0
  while own_index < @spans.size and other_index < other.spans.size {
    own = @spans[own_index].period
    others = other.spans[other_index].period
    seconds += own.seconds_shared_with(others)
    if own.until <= others.until { own_index += 1 } else { other_index += 1 }
  }

  seconds
}
