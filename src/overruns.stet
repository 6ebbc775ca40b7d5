// The report's section on each tenant's time over its allotment.
import ./bounds { Bounds }
import ./month { Garage, Month }
import ./totals
import ./wording { duration, whole_range }

// One tenant's month.
data Overrun { seconds: Int, seconds_while_full: Int = 0, days: Int = 0, most_extra_cars: Int = 0 }

fn overrun_of(garage: Garage, month: Month, index: Size) -> Overrun {
  proved require month.is_made_from(garage), index < garage.tenants.size

  var overrun = Overrun { seconds: totals.month_over(garage, month, index) }
  for hours in month.days() {
    allotment = garage.tenants[index].spaces_on(hours[0].clock.date)
    var was_over = false
    for hour in hours {
      over = hour.overrun(garage.tenants, index)
      if over.spans.is_empty() { continue }

      was_over = true
      overrun.seconds_while_full += over.seconds_shared_with(
        hour.during.garage.surely_full(garage.capacity)
      )
      overrun.most_extra_cars = max(overrun.most_extra_cars, over.peak().lower - allotment)
    }

    if was_over { overrun.days += 1 }
  }

  overrun
}

// Each allotment that the tenant had, in order.
fn allotments_of(garage: Garage, month: Month, index: Size) -> Text {
  var spaces = month.days().map(hours => "{garage.tenants[index].spaces_on(hours[0].clock.date)}")
  spaces.dedup()
  spaces.join(" then ")
}

pub fn section(garage: Garage, month: Month) -> Text {
  proved require month.is_made_from(garage)

  var rows: List<List<Text>> = [
    ["Tenant", "Allotment", "Most cars", "Time over", "While full", "Days", "By up to"],
  ]
  for index, tenant in garage.tenants {
    peak = Bounds.highest(month.hours.map(hour => hour.during.tenants[index].peak()))
    var row: List<Text> = [tenant.name, allotments_of(garage, month, index), whole_range(peak)]
    overrun = overrun_of(garage, month, index)
    if overrun.seconds == 0 {
      row.push("none")
    } else {
      row.extend([
        duration(overrun.seconds),
        duration(overrun.seconds_while_full),
        "{overrun.days}",
        "{overrun.most_extra_cars}",
      ])
    }

    rows.push(row)
  }

  """
    TIME OVER ALLOTMENT
    A tenant is over only when even its lower figure exceeds its allotment.
    "While full" is the part of that time for which the garage was surely full.

    {wording.table_of(rows)}
    """
}
