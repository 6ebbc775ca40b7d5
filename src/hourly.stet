// The month as CSV, with a row for each tenant in each hour.
import csv
import ./bounds { Bounds }
import ./month { Garage, Month, ReportedHour }
import ./totals

// `lower` and `upper` are the figures at the start of the hour, so they add up. Peaks don't.
data Row {
  hour: Text,
  group: Group,
  tenant: Text? = none,
  lower: Int,
  upper: Int,
  peak_lower: Int? = none,
  peak_upper: Int? = none,
  allotment: Int? = none,
  seconds_over: Int? = none,
  seconds_full_lower: Int? = none,
  seconds_full_upper: Int? = none,
}

Row is csv.Csv

type Group = tenant | visitors | unattributed | garage

pub fn table_of(garage: Garage, month: Month) -> Text {
  proved require month.is_made_from(garage)

  // `for_people` would quote every cell of a row that has a negative number, which hides those rows
  // from a search by hour. The only free text is the names in the user's own allotments.
  var out = csv.Writer.for_programs(',', line_ending: :lf)
  out.write_header<Row>()
  for hour_index in 0..month.hours.size {
    for row in rows_of(garage, month, hour_index) {
      out.write_record(row) catch e { panic("a row always fits its own header: {e}") }
    }
  }

  out.take_text()
}

fn rows_of(garage: Garage, month: Month, hour_index: Size) -> List<Row> {
  proved require month.is_made_from(garage), hour_index < month.hours.size

  hour = month.hours[hour_index]
  ReportedHour { at_start, during, .. } = hour
  label = garage.local.show(hour.clock.period.from)
  seconds_full = totals.hour_full(garage, month, hour_index)
  var rows = List<Row>()
  for index, tenant in garage.tenants {
    rows.push(Row {
      ..row_of(label, :tenant, at_start.tenants[index], during.tenants[index].peak()),
      tenant: tenant.name,
      allotment: tenant.spaces_on(hour.clock.date),
      seconds_over: totals.hour_over(garage, month, hour_index, index),
    })
  }

  rows.push(row_of(label, :visitors, at_start.visitors, during.visitors.peak()))
  rows.push(Row {
    hour: label,
    group: :unattributed,
    lower: at_start.unattributed.to_lower,
    upper: at_start.unattributed.to_upper,
  })

  rows.push(Row {
    ..row_of(label, :garage, at_start.garage, during.garage.peak()),
    seconds_full_lower: seconds_full.lower,
    seconds_full_upper: seconds_full.upper,
  })

  rows
}

fn row_of(label: Str, group: Group, cars: Bounds, peak: Bounds) -> Row {
  Row {
    hour: label,
    group,
    lower: cars.lower,
    upper: cars.upper,
    peak_lower: peak.lower,
    peak_upper: peak.upper,
  }
}
