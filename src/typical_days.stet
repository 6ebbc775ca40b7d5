// The report's sections on a typical weekday and a typical weekend day.
import ./bounds { Bounds }
import ./calendar
import ./month { Garage, Month, ReportedHour }
import ./occupancy { Snapshot }
import ./wording

const bar_width = 20

// The numbers of the hours for which each tenant has a column. The hourly table has the rest.
const tenant_columns = [0, 8, 10, 12, 14, 16, 18]

pub table DayKind | heading: Str {
  weekday         | "TYPICAL WEEKDAY"
  weekend         | "TYPICAL WEEKEND DAY"
}

fn kind_of(hour: ReportedHour) -> DayKind {
  if calendar.is_weekday(hour.clock.date) { :weekday } else { :weekend }
}

// Returns none if the records cover no such day of the month.
pub fn section(garage: Garage, month: Month, kind: DayKind) -> Text? {
  day_count = month.days().count(hours => kind_of(hours[0]) == kind)
  if day_count == 0 { return none }

  // For each hour of the clock, the figures on each day that had that hour.
  var by_hour = List.filled(24, List<Snapshot>())
  for hour in month.hours {
    if kind_of(hour) == kind { by_hour[hour.clock.number].push(hour.at_start) }
  }

  """
    {kind.heading}
    Cars on the hour, averaged over {day_count.with_noun("day", "days")}.
    Unattributed cars are those that hand counts show were there (+) or gone (-), but not whose.

    {garage_table(by_hour, garage.capacity)}
    {tenant_table(by_hour, garage)}
    """
}

fn garage_table(by_hour: [List<Snapshot>], capacity: Int) -> Text {
  var rows: List<List<Text>> = [
    ["Hour", "Tenants", "Visitors", "Unattributed", "Garage", "# surely, . possibly"],
  ]
  for number, snapshots in by_hour {
    if snapshots.is_empty() { continue }

    cars = snapshots.map(snapshot => snapshot.garage)
    rows.push([
      hour_label(number),
      average_range(snapshots.map(snapshot => Bounds.total(snapshot.tenants))),
      average_range(snapshots.map(snapshot => snapshot.visitors)),
      unattributed(snapshots),
      average_range(cars),
      bar(cars, capacity),
    ])
  }

  wording.table_of(rows)
}

fn tenant_table(by_hour: [List<Snapshot>], garage: Garage) -> Text {
  numbers = tenant_columns.filter(number => not by_hour[number].is_empty())
  var rows: List<List<Text>> = [["Tenant"]]
  rows[0].append(numbers.map(hour_label))
  for index, tenant in garage.tenants {
    var row: List<Text> = [tenant.name]
    row.append(
      numbers.map(number => average_range(by_hour[number].map(snapshot => snapshot.tenants[index])))
    )
    rows.push(row)
  }

  wording.table_of(rows)
}

fn hour_label(number: Int) -> Text { "{number.zero_pad(2)}:00" }

// An average that isn't negative, to the nearest tenth.
fn average(total: Int, count: Int) -> Text {
  tenths = (total * 20 + count) / (count * 2)
  "{tenths / 10}.{tenths % 10}"
}

fn average_range(cars: [Bounds]) -> Text {
  wording.range(Bounds.total(cars), total => average(total, cars.size))
}

fn unattributed(snapshots: [Snapshot]) -> Text {
  added = snapshots.sum(snapshot => snapshot.unattributed.to_lower)
  removed = -snapshots.sum(snapshot => snapshot.unattributed.to_upper)
  if added == 0 and removed == 0 { return "" }
  "+{average(added, snapshots.size)} / -{average(removed, snapshots.size)}"
}

// The bar's frame stands for the capacity, and the bar stops there even if there are more cars.
fn bar(cars: [Bounds], capacity: Int) -> Text {
  total = Bounds.total(cars)
  sure = min(total.lower * bar_width / cars.size / capacity, bar_width)
  possible = min(total.upper * bar_width / cars.size / capacity, bar_width)
  "|{("#".repeat(sure) + ".".repeat(possible - sure)).pad_end(bar_width)}|"
}

expect average(1, 4) == "0.3" and average(2, 3) == "0.7" and average(249, 25) == "10.0"
expect bar([Bounds { lower: 5, upper: 30 }], 10) == "|##########..........|"
