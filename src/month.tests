import server/scenarios { run_command, write_file }
import ./tool { command_line, has_row, hourly_rows, march, refusal, report_section, with_sample }

test "a car that's parked overnight carries into the next day and the next month" with scenarios {
  with_sample(() => {
    for hour in ["2026-03-01 00:00", "2026-03-02 00:00", "2026-03-03 06:00"] {
      expect hourly_rows(march(), hour)[0] == "tenant,Acme,1,1,1,1,1,0,,"
    }

    expect hourly_rows(march(), "2026-03-03 07:00")[0] == "tenant,Acme,0,0,0,0,1,0,,"
  })
}

test "a month inside the records is reported whole, however long it is" with scenarios {
  (name, hours, weekdays, weekend_days) = each(
    ("2026-03", 31 * 24 - 1, 22, 9),
    ("2026-11", 30 * 24 + 1, 21, 9),
    ("2026-12", 31 * 24, 23, 8),
    ("2028-02", 29 * 24, 21, 8),
  )
  with_sample(() => {
    write_file(
      "gate",
      """
        time,direction,card
        2026-01-05 08:00,in,A1
        {name}-15 08:00,in,T1
        2028-06-05 08:00,out,A1
        """,
    )
    write_file("allotments", "tenant,spaces\nAcme,0\nBirch,1\n")
    arguments = "{command_line(name)} --zone America/Chicago"
    expect has_row(
      report_section(arguments, "TIME OVER"),
      "Acme 0 1 {hours}h 00m 00s 0h 00m 00s {weekdays + weekend_days} 1",
    )
    expect report_section(arguments, "TYPICAL WEEKDAY").contains("over {weekdays} days.")
    expect report_section(arguments, "TYPICAL WEEKEND").contains("over {weekend_days} days.")
  })
}

test "the last record may be in an hour that repeats across midnight" with scenarios {
  with_sample(() => {
    // These clocks went back from 00:01 on the 7th to 23:01 on the 6th.
    write_file("gate", "time,direction,card\n2010-11-06T23:30-03:30,in,A1\n")
    arguments = "{command_line("2010-11")} --zone America/St_Johns"
    expect report_section(arguments, "TIME FULL")
      == "The garage was never full. Most cars at once: 0 to 1."
  })
}

test "a month with no gate record of its own is refused" with scenarios {
  (rows, in_zone) = each(
    (
      """
        2026-02-27 08:00,in,A1
        2026-02-27 17:00,out,A1
        2026-04-01 08:00,in,A1
        2026-04-01 17:00,out,A1
        """,
      "",
    ),
    // The first of these is on 28 February in Chicago.
    (
      """
        2026-03-01T04:00:00Z,in,A1
        2026-02-28 22:00,in,A2
        2026-04-01 06:00,out,A1
        2026-04-01 06:00,out,A2
        """,
      " --zone America/Chicago",
    ),
  )
  form = each("", " --hourly")
  with_sample(() => {
    write_file("gate", "time,direction,card\n{rows}")
    expect run_command("{march()}{in_zone}{form}")
      == refusal("the gate records don't cover any of 2026-03")
  })
}

test "one record at either end of the local month is enough for a report" with scenarios {
  time = each("2026-03-01 00:00", "2026-03-31 23:59:59")
  in_zone = each("", " --zone America/Chicago", " --zone Asia/Tokyo")
  with_sample(() => {
    write_file(
      "gate",
      "time,direction,card\n2026-01-30 18:00,in,A1\n{time},in,T1\n2026-04-01 06:00,out,A1\n",
    )
    expect has_row(report_section("{march()}{in_zone}", "TIME OVER"), "Acme 1 1 none")
  })
}
