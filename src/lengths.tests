import server/scenarios
import ./tool { command_line, has_row, march, report_section, with_sample }

test "lengths of stay cover the stays that began in the month" with scenarios {
  with_sample(() => {
    expect report_section(march(), "LENGTHS OF STAY").ends_with("""
      Length                   Tenants    Visitors
      Under 30 minutes               0           0
      30 minutes to 1 hour           0           1
      1 to 2 hours                   1           0
      2 to 4 hours                   0           0
      4 to 8 hours                   1           0
      8 to 12 hours                  1           0
      12 to 24 hours                 0           0
      24 hours or more               0           0
      Unknown                        1           0
      Median of the known   4h 00m 00s  0h 30m 00s
      """)
    february = report_section(command_line("2026-02"), "LENGTHS OF STAY")
    expect has_row(february, "24 hours or more 1 0")
    expect has_row(february, "Median of the known 57h 00m 00s none")
  })
}
