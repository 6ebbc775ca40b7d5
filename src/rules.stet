// The rules in NOTES.md, proved of any month that's made from a garage's records. `Month.of` claims
// to make such a month, and the report, the hourly table and the statement accept no other. Only
// proofs use this module.
import time { YearMonth }
import ./bounds { Bounds, is_within }
import ./counts { Count }
import ./crowd { Crowd }
import ./lapse { Hours }
import ./lapse_rules
import ./month { Garage, Month, ReportedHour }
import ./occupancy { Occupancy }
import ./parked { parked_cars }
import ./period { Second }
import ./reach
import ./stays { Party, Stay, Whose, real_cars }
import ./timeline { Timeline }
import ./visits { cars_inside }

// The six conditions in README.md, on which the figures say something about the real cars.
pub spec fn meets_conditions(garage: Garage, month: Month) -> Bool {
  has_faithful_cards(garage) and every count in month.occupancy.counts.used {
    if month.recorded.has(count.written.at) { is_true_as_taken(count.written, garage) }
  }
}

// All of them but the one on hand counts.
pub spec fn has_faithful_cards(garage: Garage) -> Bool {
  every passages in garage.gate.cards() {
    visits.is_faithful(passages) and lapse_rules.keeps_to(passages, garage.visitor_limit)
  }
}

pub spec fn is_true_as_written(count: Count, garage: Garage) -> Bool {
  is_within(cars_inside(garage.gate.cards(), none, count.at), count.cars)
}

// Rule 14. Where the gate's records don't reach, a true count may include any number of cars that
// they know nothing of.
pub spec fn is_true_as_taken(count: Count, garage: Garage) -> Bool {
  if reach.is_reached(count.at, garage.gate.cards(), garage.local) {
    return is_true_as_written(count, garage)
  }

  cars_inside(garage.gate.cards(), none, count.at) <= count.cars.upper
}

// The whole garage, the visitors or one of its tenants.
pub spec fn is_reported(whose: Whose, garage: Garage) -> Bool {
  if whose is some(:tenant(index)) { index < garage.tenants.size } else { true }
}

// One party's figures for the start of the hour.
pub spec fn at_start(hour: ReportedHour, whose: Whose) -> Bounds {
  match whose {
    none => hour.at_start.garage
    some(:tenant(index)) if index < hour.at_start.tenants.size => hour.at_start.tenants[index]
    else => hour.at_start.visitors
  }
}

// One party's figures throughout the hour.
pub spec fn during(hour: ReportedHour, whose: Whose) -> Timeline {
  match whose {
    none => hour.during.garage
    some(:tenant(index)) if index < hour.during.tenants.size => hour.during.tenants[index]
    else => hour.during.visitors
  }
}

pub spec fn crowd_of(cars: Occupancy, whose: Whose) -> Crowd {
  match whose {
    none => cars.garage
    some(:tenant(index)) if index < cars.tenants.size => cars.tenants[index]
    else => cars.visitors
  }
}

// Rule 1.
pub proof fn real_cars_are_within_the_figures(
  garage: Garage,
  month: Month,
  hour_index: Size,
  whose: Whose,
) {
  require month.is_made_from(garage), hour_index < month.hours.size, is_reported(whose, garage)
  require meets_conditions(garage, month)

  spec hour = month.hours[hour_index]
  spec cards = garage.gate.cards()
  claim is_within(cars_inside(cards, whose, hour.clock.period.from), at_start(hour, whose))
  claim every span in during(hour, whose).spans {
    every second in span.period.from..span.period.until {
      is_within(cars_inside(cards, whose, second), span.cars)
    }
  }

  used_counts_hold_as_taken(garage, month)
  hour_is_recorded(garage, month, hour_index, whose)
  stays_are_the_real_cars(garage, month, whose)
  prove during(hour, whose).holds_for(crowd_of(month.occupancy, whose).stays)
}

// The same, for each second of the hour in turn.
pub proof fn every_second_holds(garage: Garage, month: Month, hour_index: Size, whose: Whose) {
  require month.is_made_from(garage), hour_index < month.hours.size, is_reported(whose, garage)
  require meets_conditions(garage, month)

  spec whole = month.hours[hour_index].clock.period
  spec cars = crowd_of(month.occupancy, whose)
  claim every second in whole.from..whole.until {
    cars.figures_at(second).lower
      <= cars_inside(garage.gate.cards(), whose, second)
      <= cars.figures_at(second).upper
  }

  real_cars_are_within_the_figures(garage, month, hour_index, whose)
  hour_is_recorded(garage, month, hour_index, whose)
  timeline.each_second_has_a_span(
    during(month.hours[hour_index], whose).spans,
    whole.from,
    whole.until,
  )
}

// Rule 3, for the real cars. For the figures, it's part of `Month.is_made_from`.
pub proof fn real_cars_add_up(garage: Garage, month: Month, second: Second) {
  require month.is_made_from(garage), month.recorded.has(second), meets_conditions(garage, month)

  spec cards = garage.gate.cards()
  claim range_list(0, garage.tenants.size).sum(index => tenant_cars(garage, index, second))
      + cars_inside(cards, :visitors, second)
    == cars_inside(cards, none, second)

  occupancy.real_cars_add_up(month.occupancy, second)
  stays_are_the_real_cars(garage, month, none)
  stays_are_the_real_cars(garage, month, :visitors)
  prove every index in 0..garage.tenants.size {
    tenant_cars(garage, index, second) == real_cars(month.occupancy.tenants[index].stays, second)
  } by {
    stays_are_the_real_cars(garage, month, :tenant(index))
  }
}

pub spec fn tenant_cars(garage: Garage, index: Int, second: Second) -> Int {
  if 0 <= index < garage.tenants.size {
    cars_inside(garage.gate.cards(), :tenant(index), second)
  } else {
    0
  }
}

// Rule 4. A car is in the lower figure from its entry to the exit that follows it, whatever the
// day, the month or the hand counts. Without hand counts, no other car is.
pub proof fn parked_cars_are_counted(garage: Garage, month: Month, hour_index: Size, whose: Whose) {
  require month.is_made_from(garage), hour_index < month.hours.size, is_reported(whose, garage)
  require every passages in garage.gate.cards() { parked.repeats_agree(passages) }

  spec hour = month.hours[hour_index]
  claim has_parked_cars(garage, month, whose, hour.clock.period.from, at_start(hour, whose).lower)
  claim every span in during(hour, whose).spans {
    every second in span.period.from..span.period.until {
      has_parked_cars(garage, month, whose, second, span.cars.lower)
    }
  }

  spec cars = crowd_of(month.occupancy, whose)
  hour_is_recorded(garage, month, hour_index, whose)
  prove every second: Second {
    has_parked_cars(garage, month, whose, second, cars.figures_at(second).lower)
  } by {
    crowd.counts_only_tighten(cars, second)
    crowd_has_its_own(month.occupancy, whose, stay => stays.is_complete_at(stay, second))
  }
}

pub spec fn has_parked_cars(
  garage: Garage,
  month: Month,
  whose: Whose,
  second: Second,
  lower: Int,
) -> Bool {
  cars = parked_cars(garage.gate.cards(), whose, second)
  if month.occupancy.counts.used.is_empty() { lower == cars } else { lower >= cars }
}

pub proof fn each_count_has_a_verdict(garage: Garage, month: Month) {
  require month.is_made_from(garage)

  spec verdicts = month.occupancy.counts
  claim every count in garage.counts {
    any used in verdicts.used { used.written == count }
      or any conflict in verdicts.set_aside { conflict.count.written == count }
  }

  prove every count in garage.counts {
    any marked in verdicts.all() { marked.written == count }
  }
}

// If all the hand counts are true, none is set aside, unless the gate's records don't cover its
// day.
pub proof fn true_counts_are_used(garage: Garage, month: Month) {
  require month.is_made_from(garage)
  require has_faithful_cards(garage)
  require every count in garage.counts { is_true_as_written(count, garage) }
  claim every count in garage.counts {
    if month.recorded.has(count.at) {
      any used in month.occupancy.counts.used { used.written == count }
    }
  }

  claim every conflict in month.occupancy.counts.set_aside {
    not month.recorded.has(conflict.count.written.at)
  }

  prove every conflict in month.occupancy.counts.set_aside {
    garage.counts.has(conflict.count.written)
  }

  each_count_has_a_verdict(garage, month)
  used_counts_hold_as_taken(garage, month)
  stays_are_the_real_cars(garage, month, none)
}

// The second half of rule 13. The garage's lower figure stays too, and with it a tenant's time over
// while full.
pub proof fn limit_changes_no_tenant(
  garage: Garage,
  name: YearMonth,
  whose: Whose,
  second: Second,
) {
  require garage.counts.is_empty(), is_reported(whose, garage)

  spec unlimited = Garage { ..garage, visitor_limit: none }
  claim if Month.of(garage, name) returns limited and Month.of(unlimited, name) returns plain {
    are_alike(plain.occupancy, limited.occupancy, whose, second)
  }

  if Month.of(garage, name) returns limited and Month.of(unlimited, name) returns plain {
    prove limited.recorded == plain.recorded
    prove identical(plain.occupancy.garage.stays, garage.gate.stays(plain.recorded))
    limited_cars_are_alike(plain.occupancy, garage.visitor_limit, limited.occupancy, whose, second)
  }
}

// The lower figure is the same in both, and for a tenant so is the upper one.
pub spec fn are_alike(one: Occupancy, other: Occupancy, whose: Whose, second: Second) -> Bool {
  ones = crowd_of(one, whose).figures_at(second)
  others = crowd_of(other, whose).figures_at(second)
  if whose is some(:tenant(_)) { ones == others } else { ones.lower == others.lower }
}

proof fn limited_cars_are_alike(
  plain: Occupancy,
  limit: Hours?,
  limited: Occupancy,
  whose: Whose,
  second: Second,
) {
  require lapse_rules.are_limited(plain.garage.stays, limit, limited.garage.stays)
  require plain.counts.used.is_empty(), limited.counts.used.is_empty()
  require if whose is some(:tenant(index)) {
    index < plain.tenants.size and index < limited.tenants.size
  }

  claim are_alike(plain, limited, whose, second)

  crowd.counts_only_tighten(crowd_of(plain, whose), second)
  crowd.counts_only_tighten(crowd_of(limited, whose), second)
  crowd_has_its_own(plain, whose, stay => stays.is_complete_at(stay, second))
  crowd_has_its_own(limited, whose, stay => stays.is_complete_at(stay, second))
  crowd_has_its_own(plain, whose, stay => stay.window.has(second))
  crowd_has_its_own(limited, whose, stay => stay.window.has(second))
  lapse_rules.only_visitors_doubt_is_cut(
    plain.garage.stays, limit, limited.garage.stays, whose, second,
  )
}

proof fn stays_are_the_real_cars(garage: Garage, month: Month, whose: Whose) {
  require month.is_made_from(garage), is_reported(whose, garage)
  require has_faithful_cards(garage)
  claim every second in month.recorded.from..month.recorded.until {
    real_cars(crowd_of(month.occupancy, whose).stays, second)
      == cars_inside(garage.gate.cards(), whose, second)
  }

  prove every second: Second {
    real_cars(crowd_of(month.occupancy, whose).stays, second)
      == visits.cars_there(month.occupancy.garage.stays, whose, second)
  } by {
    crowd_has_its_own(month.occupancy, whose, stay => stays.was_there(stay, second))
  }
}

proof fn crowd_has_its_own(cars: Occupancy, whose: Whose, is_counted: fn(Stay) -> Bool) {
  require if whose is some(:tenant(index)) { index < cars.tenants.size }
  claim crowd_of(cars, whose).stays.count(is_counted)
    == cars.garage.stays.count(stay => stays.is_among(stay.party, whose) and is_counted(stay))

  if whose is some(party) {
    prove identical(crowd_of(cars, whose).stays, stays.stays_of_party(cars.garage.stays, party))
  }
}

// Outside the recorded days there are no stays, and a count is only used if it allows for no cars.
proof fn used_counts_hold_as_taken(garage: Garage, month: Month) {
  require month.is_made_from(garage), meets_conditions(garage, month)
  claim month.occupancy.used_counts_hold_as_taken()

  stays_are_the_real_cars(garage, month, none)
}

proof fn hour_is_recorded(garage: Garage, month: Month, hour_index: Size, whose: Whose) {
  require month.is_made_from(garage), hour_index < month.hours.size, is_reported(whose, garage)

  spec hour = month.hours[hour_index]
  spec cars = crowd_of(month.occupancy, whose)
  claim month.recorded.has(hour.clock.period.from) and month.recorded.contains(hour.clock.period)
  claim every span in during(hour, whose).spans { month.recorded.contains(span.period) }
  claim at_start(hour, whose).equal(cars.figures_at(hour.clock.period.from))
  claim cars.is_followed_by(during(hour, whose), hour.clock.period)

  period.tiles_are_inside(
    month.hours.map(each_hour => each_hour.clock.period),
    month.period.from,
    month.period.until,
  )
  period.tiles_are_inside(
    during(hour, whose).spans.map(span => span.period),
    hour.clock.period.from,
    hour.clock.period.until,
  )
}
