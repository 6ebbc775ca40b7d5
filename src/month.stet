// Works out one month's figures, hour by hour. The report and the hourly table both start from
// here.
import time { Date, YearMonth }
import ./calendar { Calendar, Hour }
import ./doubtful { Count }
import ./gate { Gate }
import ./leases { Tenant }
import ./occupancy { Occupancy, Snapshot, Timelines }
import ./period { Period }
import ./stays { Stay }
import ./timeline { Timeline }

// All that's known about the garage.
pub data Garage {
  capacity: Int,
  local: Calendar,
  tenants: List<Tenant>,
  gate: Gate,
  counts: List<Count>,
}

pub data HourFigures { hour: Hour, at_start: Snapshot, during: Timelines }

pub data Month {
  name: YearMonth,
  // The whole days from the first gate record to the last, in any month.
  recorded: Period,
  // Those of them that are in this month.
  period: Period,
  occupancy: Occupancy,
  hours: List<HourFigures>,
}

pub data NoRecords { month: YearMonth }

pub fn Month.of(garage: Garage, name: YearMonth) -> Month {
  claim if succeeds and result.occupancy.has_true_counts() {
    every figures in result.hours {
      figures.at_start.holds_for(result.occupancy, figures.hour.period.from)
        and figures.during.holds_for(result.occupancy)
    }
  }

  times = garage.gate.times()
  first = garage.local.date_of(times.min() else fail NoRecords { month: name })
  last = garage.local.date_of(times.max() else fail NoRecords { month: name })
  days = max(first, name.first_day()).through(min(last, name.last_day()))
  if days.is_empty() { fail NoRecords { month: name } }

  // Records and counts from other months matter too, since stays cross the month's ends.
  recorded = whole_days(garage.local, first, last)
  cars = Occupancy.of(garage.gate.stays(recorded), garage.counts, garage.tenants.size)
  hours = days.flat_map(date => garage.local.hours(date)).map(hour => HourFigures {
    hour,
    at_start: cars.at(hour.period.from),
    during: cars.during(hour.period),
  })

  period = whole_days(garage.local, days[0], days[days.size - 1])
  Month { name, recorded, period, occupancy: cars, hours }
}

fn whole_days(local: Calendar, first: Date, last: Date) -> Period {
  Period { from: local.day(first).from, until: local.day(last).until }
}

// The parts of the hour in which the tenant at this position was over its allotment.
pub fn HourFigures.overrun(self, tenants: [Tenant], index: Size) -> Timeline {
  @during.tenants[index].over(tenants[index].spaces_on(@hour.date))
}

// Whenever a tenant is reported over, more of its cars were really there than it had spaces that
// day.
pub proof fn overruns_are_real(
  figures: HourFigures,
  cars: Occupancy,
  tenants: [Tenant],
  index: Size,
) {
  require figures.during.holds_for(cars), index < tenants.size, index < cars.tenants.size
  claim every span in figures.overrun(tenants, index).spans {
    every second in span.period.from..span.period.until {
      stays.real_cars(cars.tenants[index].stays, second)
        > tenants[index].spaces_on(figures.hour.date)
    }
  }
}

pub fn Month.days(self) -> List<[HourFigures]> { @hours.chunks_by(figures => figures.hour.date) }

// The stays whose first record is in the month.
pub fn Month.stays(self) -> List<Stay> {
  @occupancy.garage.stays.filter(stay => {
    @period.has(if stay.kind == :missed_entry { stay.window.until } else { stay.window.from })
  })
}
