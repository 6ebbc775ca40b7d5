// The time over and the time full, for an hour and for the month. Each is proved to be a count of
// seconds, so none is lost or counted twice.
import ./bounds { Bounds, is_within }
import ./month { Garage, Month, ReportedHour }
import ./period { Period, Second, tiles }
import ./rules { meets_conditions }
import ./timeline { Span }
import ./visits { cars_inside }

pub spec fn seconds_where(period: Period, holds: fn(Second) -> Bool) -> Int {
  range_list(period.from, period.until).count(holds)
}

// The seconds of the hour at which the tenant's lower figure exceeds that day's allotment.
pub spec fn surely_over(garage: Garage, month: Month, hour: ReportedHour, index: Size) -> Int {
  tenant = garage.tenants.get(index) else return 0
  cars = month.occupancy.tenants.get(index) else return 0
  spaces = tenant.spaces_on(hour.clock.date)
  seconds_where(hour.clock.period, second => cars.figures_at(second).lower > spaces)
}

// Those at which it really had more cars there than that.
pub spec fn really_over(garage: Garage, hour: ReportedHour, index: Size) -> Int {
  tenant = garage.tenants.get(index) else return 0
  spaces = tenant.spaces_on(hour.clock.date)
  seconds_where(
    hour.clock.period,
    second => cars_inside(garage.gate.cards(), :tenant(index), second) > spaces,
  )
}

// Rule 2, for the hour at this position and the tenant at that one.
pub fn hour_over(garage: Garage, month: Month, hour_index: Size, index: Size) -> Int {
  proved require month.is_made_from(garage),
    hour_index < month.hours.size,
    index < garage.tenants.size
  claim result == surely_over(garage, month, month.hours[hour_index], index)
  claim if meets_conditions(garage, month) {
    result <= really_over(garage, month.hours[hour_index], index)
  }

  hour = month.hours[hour_index]
  spec cars = month.occupancy.tenants[index]
  spec spaces = garage.tenants[index].spaces_on(hour.clock.date)
  prove cars.is_followed_by(hour.during.tenants[index], hour.clock.period)
  proof spans_count_seconds(
    hour.during.tenants[index].spans,
    hour.clock.period,
    span => span.cars.lower > spaces,
    second => cars.figures_at(second).lower > spaces,
  )
  prove if meets_conditions(garage, month) {
    surely_over(garage, month, hour, index) <= really_over(garage, hour, index)
  } by {
    rules.every_second_holds(garage, month, hour_index, :tenant(index))
    fewer_seconds(
      hour.clock.period,
      second => cars.figures_at(second).lower > spaces,
      second => cars_inside(garage.gate.cards(), :tenant(index), second) > spaces,
    )
  }

  hour.overrun(garage.tenants, index).seconds()
}

pub fn month_over(garage: Garage, month: Month, index: Size) -> Int {
  proved require month.is_made_from(garage), index < garage.tenants.size
  claim result == month.hours.sum(hour => surely_over(garage, month, hour, index))
  claim if meets_conditions(garage, month) {
    result <= month.hours.sum(hour => really_over(garage, hour, index))
  }

  var seconds = 0
  for hour_index in 0..month.hours.size { seconds += hour_over(garage, month, hour_index, index) }

  seconds
}

// The seconds at which the garage's lower figure reaches its capacity, and those at which its upper
// one does. The real time full is between the two.
pub spec fn is_time_full(seconds: Bounds, garage: Garage, month: Month, period: Period) -> Bool {
  cars = month.occupancy.garage
  really_full = seconds_where(
    period,
    second => cars_inside(garage.gate.cards(), none, second) >= garage.capacity,
  )
  seconds.lower == seconds_where(period, second => cars.figures_at(second).lower >= garage.capacity)
    and seconds.upper
      == seconds_where(period, second => cars.figures_at(second).upper >= garage.capacity)
    and if meets_conditions(garage, month) { is_within(really_full, seconds) }
}

pub fn hour_full(garage: Garage, month: Month, hour_index: Size) -> Bounds {
  proved require month.is_made_from(garage), hour_index < month.hours.size
  claim is_time_full(result, garage, month, month.hours[hour_index].clock.period)

  hour = month.hours[hour_index]
  spec (cars, capacity, period) = (month.occupancy.garage, garage.capacity, hour.clock.period)
  prove cars.is_followed_by(hour.during.garage, period)
  proof spans_count_seconds(
    hour.during.garage.spans,
    period,
    span => span.cars.lower >= capacity,
    second => cars.figures_at(second).lower >= capacity,
  )
  proof spans_count_seconds(
    hour.during.garage.spans,
    period,
    span => span.cars.upper >= capacity,
    second => cars.figures_at(second).upper >= capacity,
  )
  seconds = hour.during.garage.seconds_full(garage.capacity)
  prove if meets_conditions(garage, month) {
    is_within(
      seconds_where(period, second => cars_inside(garage.gate.cards(), none, second) >= capacity),
      seconds,
    )
  } by {
    rules.every_second_holds(garage, month, hour_index, none)
    fewer_seconds(
      period,
      second => cars.figures_at(second).lower >= capacity,
      second => cars_inside(garage.gate.cards(), none, second) >= capacity,
    )
    fewer_seconds(
      period,
      second => cars_inside(garage.gate.cards(), none, second) >= capacity,
      second => cars.figures_at(second).upper >= capacity,
    )
  }

  seconds
}

pub fn month_full(garage: Garage, month: Month) -> Bounds {
  proved require month.is_made_from(garage)
  claim is_time_full(result, garage, month, month.period)

  spec periods = month.hours.map(hour => hour.clock.period)
  spec var done = Period { from: month.period.from, until: month.period.from }
  var seconds = Bounds.exactly(0)
  for hour_index in 0..month.hours.size {
    invariant done.from == month.period.from
      and done.until == period.end_of(periods[..hour_index], done.from)
    invariant is_time_full(seconds, garage, month, done)

    proof period.tiles_in_turn(periods, month.period.from, month.period.until, hour_index)
    proof range_list_join(done.from, done.until, periods[hour_index].until)
    seconds = seconds.plus(hour_full(garage, month, hour_index))
    spec done = Period { from: done.from, until: periods[hour_index].until }
  }

  seconds
}

// If spans cover a period, then the lengths of those that are picked add up to a count of seconds.
pub proof fn spans_count_seconds(
  spans: [Span],
  whole: Period,
  is_picked: fn(Span) -> Bool,
  holds: fn(Second) -> Bool,
) {
  require tiles(spans.map(span => span.period), whole.from, whole.until)
  require every span in spans {
    every second in span.period.from..span.period.until { holds(second) == is_picked(span) }
  }

  claim spans.filter(is_picked).sum(span => span.period.until - span.period.from)
    == seconds_where(whole, holds)

  if spans.last() is some(last) {
    period.tiles_are_inside(spans.map(span => span.period), whole.from, whole.until)
    spans_count_seconds(
      spans[..spans.size - 1],
      Period { from: whole.from, until: last.period.from },
      is_picked,
      holds,
    )
    range_list_join(whole.from, last.period.from, whole.until)
    prove seconds_where(last.period, holds)
      == if is_picked(last) { last.period.until - last.period.from } else { 0 }
  }
}

// The same, for the seconds that they share with a part of that period.
pub proof fn spans_count_seconds_in(
  spans: [Span],
  whole: Period,
  part: Period,
  is_picked: fn(Span) -> Bool,
  holds: fn(Second) -> Bool,
) {
  require tiles(spans.map(span => span.period), whole.from, whole.until), whole.from <= part.from
  require every span in spans {
    every second in span.period.from..span.period.until { holds(second) == is_picked(span) }
  }

  spec until = max(part.from, min(part.until, whole.until))
  claim spans.filter(is_picked).sum(span => period.shared_seconds(span.period, part))
    == seconds_where(Period { from: part.from, until }, holds)

  if spans.last() is some(last) {
    period.tiles_are_inside(spans.map(span => span.period), whole.from, whole.until)
    spans_count_seconds_in(
      spans[..spans.size - 1],
      Period { from: whole.from, until: last.period.from },
      part,
      is_picked,
      holds,
    )
    spec middle = max(part.from, min(part.until, last.period.from))
    range_list_join(part.from, middle, until)
    prove seconds_where(Period { from: middle, until }, holds)
      == if is_picked(last) { until - middle } else { 0 }
  }
}

proof fn fewer_seconds(whole: Period, holds: fn(Second) -> Bool, also_holds: fn(Second) -> Bool) {
  require every second in whole.from..whole.until {
    if holds(second) { also_holds(second) }
  }

  claim seconds_where(whole, holds) <= seconds_where(whole, also_holds)
}
