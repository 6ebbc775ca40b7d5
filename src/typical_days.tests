import server/scenarios { run_command, write_file }
import ./occupancy { Unattributed }
import ./tool { has_row, hourly_rows, march, report_section, with_sample }

// One hour's cell, given the cars that were there and those that had gone on each day.
fn cell(days: [(Int, Int)]) -> Text {
  empty = Bounds.exactly(0)
  unattributed(days.map(((there, gone)) => Snapshot {
    tenants: [],
    visitors: empty,
    unattributed: Unattributed { to_lower: there, to_upper: -gone },
    garage: empty,
  }))
}

test "the unattributed column is blank only if there are no cars of either kind" {
  expect cell([(0, 0), (0, 0)]) == ""
  expect cell([(1, 0), (0, 0)]) == "+0.5 / -0.0"
  expect cell([(0, 0), (0, 1)]) == "+0.0 / -0.5"
  expect cell([(3, 0), (0, 3)]) == "+1.5 / -1.5"

  // One car in a month of weekdays rounds to nothing, but isn't none.
  expect cell(List.filled_by(22, day => (Int(day == 0), 0))) == "+0.0 / -0.0"
}

test "typical days average the weekdays and the weekend apart" with scenarios {
  with_sample(() => {
    weekday = report_section(march(), "TYPICAL WEEKDAY")
    expect weekday.starts_with("Cars on the hour, averaged over 2 days.")
    expect has_row(weekday, "09:00 2.0 to 2.5 0.0 2.0 to 2.5 |########.. |")
    expect has_row(weekday, "Acme 1.0 0.5 1.0 0.5 0.5 0.5 0.5")
    expect has_row(
      weekday,
      "Birch 0.0 to 0.5 0.5 to 1.0 1.0 to 1.5 0.5 to 1.0 0.5 to 1.0 0.5 to 1.0 0.0 to 0.5",
    )

    weekend = report_section(march(), "TYPICAL WEEKEND DAY")
    expect weekend.starts_with("Cars on the hour, averaged over 1 day.")
    expect has_row(weekend, "09:00 1.0 0.0 1.0 |#### |")
  })
}

test "a typical day shows the cars that a count can't attribute" with scenarios {
  with_sample(() => {
    write_file("gate", "time,direction,card\n2026-03-02 08:00,in,A1\n2026-03-02 08:00,in,T1\n")
    write_file("later", "time,direction,card\n2026-03-02 10:00,in,T2\n")
    write_file("counts", "time,cars\n2026-03-02 09:00,1\n")
    arguments = "{march()} later --counts counts"
    expect has_row(
      report_section(arguments, "TYPICAL WEEKDAY"),
      "09:00 0.0 to 1.0 0.0 to 1.0 +1.0 / -1.0 1.0 |#### |",
    )
    expect hourly_rows(arguments, "2026-03-02 09:00")[3] == "unattributed,,1,-1,,,,,,"
    expect not run_command(arguments).stdout.contains("WEEKEND")
  })
}

test "unattributed cars that were there and that had gone are averaged apart" with scenarios {
  with_sample(() => {
    write_file(
      "gate",
      """
        time,direction,card
        2026-03-02 08:00,in,A1
        2026-03-02 08:00,in,T1
        2026-03-02 08:00,in,T2
        2026-03-03 10:00,in,A2
        2026-03-03 11:00,out,A2
        """,
    )
    write_file("counts", "time,cars,margin\n2026-03-02 09:00,1,0\n")
    weekday = report_section("{march()} --counts counts", "TYPICAL WEEKDAY")
    expect has_row(weekday, "00:00 0.0 to 0.5 0.0 to 0.5 +0.0 / -0.5 0.0 to 0.5 |.. |")
    expect has_row(weekday, "09:00 0.0 to 1.0 0.0 to 1.0 +0.5 / -1.0 0.5 to 1.0 |##.. |")
  })
}
