// Works out one month's figures, hour by hour. The report, the hourly table and the statement all
// start from here.
import parallel
import time { YearMonth }
import ./calendar { Calendar, ClockHour }
import ./counts { Count }
import ./gate { Gate }
import ./lapse { Hours }
import ./lapse_rules
import ./leases { Tenant }
import ./occupancy { Occupancy, Snapshot, Timelines }
import ./parked
import ./period { Period, tiles }
import ./reach { Reach }
import ./stays { Stay }
import ./timeline { Timeline }
import ./visits

// All that's known about the garage.
pub data Garage {
  capacity: Int,
  local: Calendar,
  tenants: List<Tenant>,
  gate: Gate,
  counts: List<Count>,
  visitor_limit: Hours?,
}

// An hour of the garage's clocks, with everyone's figures for it.
pub data ReportedHour { clock: ClockHour, at_start: Snapshot, during: Timelines }

pub data Month {
  name: YearMonth,
  // The whole days from the first gate record to the last, in any month.
  recorded: Period,
  // Those of them that are in this month.
  period: Period,
  reach: Reach,
  occupancy: Occupancy,
  hours: List<ReportedHour>,
} where recorded.contains(period)

pub data NoRecords { month: YearMonth }

pub spec fn Garage.has_record_in(self, name: YearMonth) -> Bool {
  any passages in @gate.cards() {
    any passage in passages { @local.is_in_month(passage.at, name) }
  }
}

// All that rules.stet needs in order to prove the rules of this garage's month.
pub spec fn Month.is_made_from(self, garage: Garage) -> Bool {
  garage.has_record_in(@name)
    and @has_stays_of(garage.gate, garage.visitor_limit)
    and identical(@reach.cards, garage.gate.cards())
    and reach.are_marked(garage.counts, @occupancy.counts.all(), garage.gate.cards(), garage.local)
    and @occupancy.counts.are_fair(@occupancy.garage.stays)
    and @occupancy.tenants.size == garage.tenants.size
    and @has_hours_of(garage.local)
    and every hour in @hours { hour.follows(@occupancy) }
}

pub spec fn Month.has_stays_of(self, gate: Gate, limit: Hours?) -> Bool {
  all_stays = @occupancy.garage.stays
  parked.are_carried(gate.cards(), all_stays)
    and lapse_rules.leave_no_longer_doubt(all_stays, limit)
    and if every passages in gate.cards() { lapse_rules.keeps_to(passages, limit) } {
      visits.are_matched(gate.cards(), @recorded, all_stays)
    }
    and every stay in all_stays { @recorded.contains(stay.window) }
}

// Each second of the days that are reported is in exactly one hour, of its own day.
pub spec fn Month.has_hours_of(self, local: Calendar) -> Bool {
  tiles(@hours.map(hour => hour.clock.period), @period.from, @period.until)
    and every hour in @hours {
      @name.first_day() <= hour.clock.date <= @name.last_day() and local.is_on_its_day(hour.clock)
    }
}

// The hour has every party's figures for its start, and for each of its seconds.
pub spec fn ReportedHour.follows(self, cars: Occupancy) -> Bool {
  @at_start.follows(cars, @clock.period.from)
    and @at_start.adds_up(cars)
    and @during.follows(cars, @clock.period)
    and if cars.used_counts_hold_as_taken() {
      @at_start.holds_for(cars, @clock.period.from) and @during.holds_for(cars)
    }
}

pub fn Month.of(garage: Garage, name: YearMonth) -> Month {
  claim succeeds == garage.has_record_in(name)
  claim if succeeds { result.name == name and result.is_made_from(garage) }
  claim if succeeds {
    lapse_rules.are_limited(
      garage.gate.stays(result.recorded),
      garage.visitor_limit,
      result.occupancy.garage.stays,
    )
  }

  times = garage.gate.times()
  if not times.any(second => garage.local.is_in_month(second, name)) {
    fail NoRecords { month: name }
  }

  first = garage.local.date_of(times.min() else panic("the month has a record"))
  last = garage.local.date_of(times.max() else panic("the month has a record"))
  (first_reported, last_reported) = (max(first, name.first_day()), min(last, name.last_day()))

  // Records and counts from other months matter too, since stays cross the month's ends.
  recorded = garage.local.whole_days(first, last)
  paired = garage.gate.stays(recorded)
  spec (cards, before) = (garage.gate.cards(), paired)
  all_stays = lapse.limited(paired, garage.visitor_limit)
  proof lapse_rules.parked_cars_are_kept(cards, before, garage.visitor_limit, all_stays)
  proof lapse_rules.real_cars_are_kept(cards, recorded, before, garage.visitor_limit, all_stays)
  reach = Reach.of(garage.gate, times)
  counts = reach.mark(garage.counts, garage.local)
  cars = Occupancy.of(all_stays, counts, garage.tenants.size)
  proof permutation_map(cars.counts.all(), counts, count => count.written)
  clock_hours = garage.local.hours_through(first_reported, last_reported)
  hours = parallel.map(clock_hours, clock_hour => ReportedHour {
    clock: clock_hour,
    at_start: cars.at(clock_hour.period.from),
    during: cars.during(clock_hour.period),
  })

  proof periods_are_kept(hours, clock_hours)
  period = garage.local.whole_days(first_reported, last_reported)
  Month { name, recorded, period, reach, occupancy: cars, hours }
}

proof fn periods_are_kept(hours: [ReportedHour], clock_hours: [ClockHour]) {
  require hours.size == clock_hours.size,
    every index, hour in hours { hour.clock == clock_hours[index] }
  claim identical(
    hours.map(hour => hour.clock.period),
    clock_hours.map(clock_hour => clock_hour.period),
  )
}

// The parts of the hour in which the tenant at this position was over its allotment.
pub fn ReportedHour.overrun(self, tenants: [Tenant], index: Size) -> Timeline {
  @during.tenants[index].over(tenants[index].spaces_on(@clock.date))
}

pub fn Month.days(self) -> List<[ReportedHour]> { @hours.chunks_by(hour => hour.clock.date) }

// The stays whose first record is in the month.
pub fn Month.stays(self) -> List<Stay> {
  @occupancy.garage.stays.filter(stay => @period.has(stay.first_record()))
}
