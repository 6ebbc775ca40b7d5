// The report's section on each tenant's time over its allotment.
import ./bounds { Bounds }
import ./month { Garage, Month }
import ./wording { duration, whole_range }

// One tenant's month.
data Overrun {
  seconds: Int = 0,
  seconds_while_full: Int = 0,
  days: Int = 0,
  most_extra_cars: Int = 0,
}

fn overrun_of(garage: Garage, figures: Month, index: Size) -> Overrun {
  var overrun = Overrun {}
  for hours in figures.days() {
    allotment = garage.tenants[index].spaces_on(hours[0].hour.date)
    seconds_before = overrun.seconds
    for hour in hours {
      over = hour.overrun(garage.tenants, index)
      if over.spans.is_empty() { continue }

      overrun.seconds += over.seconds()
      overrun.seconds_while_full += over.seconds_shared_with(
        hour.during.garage.surely_full(garage.capacity)
      )
      overrun.most_extra_cars = max(overrun.most_extra_cars, over.peak().lower - allotment)
    }

    if overrun.seconds > seconds_before { overrun.days += 1 }
  }

  overrun
}

// Each allotment that the tenant had, in order.
fn allotments_of(garage: Garage, figures: Month, index: Size) -> Text {
  var spaces = figures.days().map(hours => "{garage.tenants[index].spaces_on(hours[0].hour.date)}")
  spaces.dedup()
  spaces.join(" then ")
}

pub fn section(garage: Garage, figures: Month) -> Text {
  var rows: List<List<Text>> = [
    ["Tenant", "Allotment", "Most cars", "Time over", "While full", "Days", "By up to"],
  ]
  for index, tenant in garage.tenants {
    peak = Bounds.highest(figures.hours.map(hour => hour.during.tenants[index].peak()))
    var row: List<Text> = [tenant.name, allotments_of(garage, figures, index), whole_range(peak)]
    overrun = overrun_of(garage, figures, index)
    if overrun.seconds == 0 {
      row.push("none")
    } else {
      row.extend([
        duration(overrun.seconds),
        duration(overrun.seconds_while_full),
        "{overrun.days}",
        "{overrun.most_extra_cars}",
      ])
    }

    rows.push(row)
  }

  """
    TIME OVER ALLOTMENT
    A tenant is over only when even its lower figure exceeds its allotment.
    "While full" is the part of that time for which the garage was surely full.

    {wording.table_of(rows)}
    """
}
