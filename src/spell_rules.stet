// What a tenant's spells have to be, second by second. Only proofs use this module.
import ./calendar { ClockHour }
import ./crowd { Crowd, recorded_figures }
import ./month { Garage, Month }
import ./period { Period, Second, shared_seconds }
import ./rules
import ./spells { Spell }
import ./stays { Stay }
import ./timeline { Timeline }
import ./totals { seconds_where, surely_over }
import ./visits

// The tenant at this position had that many spaces on the reported day that has this second.
pub spec fn has_spaces(
  garage: Garage,
  month: Month,
  index: Size,
  second: Second,
  spaces: Int,
) -> Bool {
  tenant = garage.tenants.get(index) else return false
  any hour in month.hours {
    hour.clock.period.has(second) and tenant.spaces_on(hour.clock.date) == spaces
  }
}

// The tenant is over at every second of the spell, and the spell's figures are exact.
pub spec fn is_right(spell: Spell, garage: Garage, month: Month, index: Size) -> Bool {
  cars = month.occupancy.tenants.get(index) else return false
  spell.period.from < spell.period.until
    and every second in spell.period.from..spell.period.until {
      has_spaces(garage, month, index, second, spell.allotment)
        and spell.allotment < cars.figures_at(second).lower <= spell.most_cars
    }
    and any second in spell.period.from..spell.period.until {
      cars.figures_at(second).lower == spell.most_cars
    }
    and spell.seconds_while_full
      == seconds_full(spell.period, month.occupancy.garage, garage.capacity)
    and spell.seconds_by_hand_count == seconds_not_over(spell.period, cars.stays, spell.allotment)
}

pub spec fn seconds_full(period: Period, cars: Crowd, capacity: Int) -> Int {
  seconds_where(period, second => cars.figures_at(second).lower >= capacity)
}

// The seconds at which no more of these stays are complete and under way than the allotment.
pub spec fn seconds_not_over(period: Period, all_stays: [Stay], allotment: Int) -> Int {
  seconds_where(period, second => recorded_figures(all_stays, second).lower <= allotment)
}

pub spec fn are_in_order(over: [Spell]) -> Bool {
  every later in 0..over.size {
    every earlier in 0..later { over[earlier].period.until <= over[later].period.from }
  }
}

// No spell is cut in two, unless the number of spaces changes there.
pub spec fn are_unbroken(over: [Spell]) -> Bool {
  every later in 1..over.size {
    over[later - 1].period.until < over[later].period.from
      or over[later - 1].allotment != over[later].allotment
  }
}

pub spec fn have(over: [Spell], second: Second) -> Bool {
  any spell in over { spell.period.has(second) }
}

pub spec fn share_a_second(over: [Spell], period: Period) -> Bool {
  any spell in over { shared_seconds(spell.period, period) > 0 }
}

pub spec fn length_of(over: [Spell]) -> Int {
  over.sum(spell => spell.period.until - spell.period.from)
}

// The spells have every second of the hour at which the tenant is over.
pub spec fn cover(
  over: [Spell],
  garage: Garage,
  month: Month,
  index: Size,
  clock_hour: ClockHour,
) -> Bool {
  tenant = garage.tenants.get(index) else return false
  cars = month.occupancy.tenants.get(index) else return false
  every second in clock_hour.period.from..clock_hour.period.until {
    if cars.figures_at(second).lower > tenant.spaces_on(clock_hour.date) { have(over, second) }
  }
}

// Rule 9. The last sum is what `totals.month_over` gives the report.
pub spec fn are_time_over(over: [Spell], garage: Garage, month: Month, index: Size) -> Bool {
  are_in_order(over)
    and every spell in over { is_right(spell, garage, month, index) }
    and every hour in month.hours { cover(over, garage, month, index, hour.clock) }
    and length_of(over) == month.hours.sum(hour => surely_over(garage, month, hour, index))
}

// No tenant is shown a second at which it really kept to its allotment.
pub proof fn spells_are_real(spell: Spell, garage: Garage, month: Month, index: Size) {
  require month.is_made_from(garage),
    index < garage.tenants.size,
    rules.meets_conditions(garage, month)
  require is_right(spell, garage, month, index)
  claim every second in spell.period.from..spell.period.until {
    visits.cars_inside(garage.gate.cards(), :tenant(index), second) > spell.allotment
  }

  prove every hour_index in 0..month.hours.size {
    whole = month.hours[hour_index].clock.period
    every second in whole.from..whole.until {
      month.occupancy.tenants[index].figures_at(second).lower
        <= visits.cars_inside(garage.gate.cards(), :tenant(index), second)
    }
  } by {
    rules.every_second_holds(garage, month, hour_index, :tenant(index))
  }
}

// During a spell, the stays that meet the spells are all the complete ones that are under way.
pub proof fn listed_stays_are_enough(over: [Spell], spell: Spell, own: [Stay], listed: [Stay]) {
  require over.has(spell)
  require is_permutation(
    listed,
    own.filter(stay => stay.kind == :complete and share_a_second(over, stay.window)),
  )
  claim seconds_not_over(spell.period, listed, spell.allotment)
    == seconds_not_over(spell.period, own, spell.allotment)

  prove every second in spell.period.from..spell.period.until {
    recorded_figures(listed, second).lower == recorded_figures(own, second).lower
  }
}

// The spans that are over have just the seconds at which the lower figure is.
pub proof fn spans_over(cars: Crowd, line: Timeline, whole: Period, allotment: Int) {
  require cars.is_followed_by(line, whole)

  spec over = line.spans.filter(span => span.cars.lower > allotment)
  claim every span in over {
    whole.contains(span.period) and span.period.from < span.period.until and cars.is_given_by(span)
  }

  claim every later in 0..over.size {
    every earlier in 0..later { over[earlier].period.until <= over[later].period.from }
  }

  claim every second in whole.from..whole.until {
    if cars.figures_at(second).lower > allotment {
      any span in over { span.period.has(second) }
    }
  }

  claim over.sum(span => span.period.until - span.period.from)
    == seconds_where(whole, second => cars.figures_at(second).lower > allotment)

  period.tiles_are_inside(line.spans.map(span => span.period), whole.from, whole.until)
  timeline.each_second_has_a_span(line.spans, whole.from, whole.until)
  timeline.picked_spans_are_in_order(
    line.spans,
    whole.from,
    whole.until,
    span => span.cars.lower > allotment,
  )
  totals.spans_count_seconds(
    line.spans,
    whole,
    span => span.cars.lower > allotment,
    second => cars.figures_at(second).lower > allotment,
  )
}

pub proof fn spans_full(cars: Crowd, line: Timeline, whole: Period, part: Period, capacity: Int) {
  require cars.is_followed_by(line, whole), whole.contains(part)
  claim line.surely_full(capacity).spans.sum(span => shared_seconds(span.period, part))
    == seconds_full(part, cars, capacity)

  totals.spans_count_seconds_in(
    line.spans,
    whole,
    part,
    span => span.cars.lower >= capacity,
    second => cars.figures_at(second).lower >= capacity,
  )
}

pub proof fn spans_not_over(
  complete: Crowd,
  own: [Stay],
  line: Timeline,
  whole: Period,
  part: Period,
  allotment: Int,
) {
  require complete.is_followed_by(line, whole), whole.contains(part)
  require every second: Second {
    complete.figures_at(second).lower == recorded_figures(own, second).lower
  }

  claim line.not_over(allotment).spans.sum(span => shared_seconds(span.period, part))
    == seconds_not_over(part, own, allotment)

  totals.spans_count_seconds_in(
    line.spans,
    whole,
    part,
    span => span.cars.lower <= allotment,
    second => recorded_figures(own, second).lower <= allotment,
  )
}
