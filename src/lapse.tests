// These tests run the real main, with `--visitor-limit`.
import random
import server/scenarios { run_command, write_file }
import ./tool { march, output, with_records, with_tool }
import ./worlds { World, names, random_world }

// One group's rows of the hourly table, leaving out each that has the figures of the hour before.
fn changes(arguments: Str, group: Str) -> List<Text> {
  table = output("{arguments} --hourly")
  rows = table.lines().filter(line => line.contains(",{group},"))
  rows.chunks_by(row => "{row.cut(',').1 else ""}").map(same => same[0].replace(",{group},", " "))
}

const one_lost_ticket = """
  2026-03-02 09:00,in,T1
  2026-03-02 08:00,in,A1
  2026-03-02 17:00,out,A1
  2026-03-02 14:00,in,T2
  2026-03-02 15:30,out,T2
  2026-03-03 08:00,in,A1
  2026-03-03 17:00,out,A1
  """

test "the report gives the limit, and still counts the missed record" with scenarios {
  with_records(one_lost_ticket, () => {
    report = output("{march(capacity: 2)} --visitor-limit 4")
    expect report.contains("""
      The garage was full for 1h 30m 00s to 5h 30m 00s.
      Days on which it filled: 1 of 2. Most cars at once: 2.
      """)
    expect report.contains("""
      12:00      1.0  0.0 to 0.5                1.0 to 1.5  |##########.....     |
      13:00      1.0         0.0                       1.0  |##########          |
      """)
    expect report.ends_with("""
      Unknown                        0           1
      Median of the known   9h 00m 00s  1h 30m 00s

      THE RECORDS
      Entries with no exit on record: 1
      Exits with no entry on record: 0
      Visitors' limit in hours: 4
      Days with no gate records: none
      Hand counts used, from any month: 0
      Hand counts set aside, from any month: 0

      """)
  })
}

test "a visitor's missed exit lapses to the second, unless its doubt ends sooner" with scenarios {
  rows = """
    2026-03-02 06:00:30,in,T1
    2026-03-02 12:00,in,T2
    2026-03-02 13:30,in,T2
    2026-03-02 14:00,out,T2
    2026-03-02 17:00,in,A1
    """
  with_records(rows, () => {
    expect changes("{march(capacity: 1)} --visitor-limit 4", "garage,") == [
      "2026-03-02 00:00 0,0,0,0,,,0,0",
      "2026-03-02 06:00 0,0,0,1,,,0,3570",
      "2026-03-02 07:00 0,1,0,1,,,0,3600",
      "2026-03-02 10:00 0,1,0,1,,,0,30",
      "2026-03-02 11:00 0,0,0,0,,,0,0",
      "2026-03-02 12:00 0,1,0,1,,,0,3600",
      "2026-03-02 13:00 0,1,1,1,,,1800,3600",
      "2026-03-02 14:00 0,0,0,0,,,0,0",
      "2026-03-02 17:00 0,1,0,1,,,0,3600",
    ]
  })
}

test "a visitor's exit with no entry is in doubt for at most the limit before it" with scenarios {
  rows = """
    2026-03-02 15:00,out,T1
    2026-03-02 17:00,in,T2
    2026-03-02 18:00,out,T2
    2026-03-02 20:15,out,T2
    2026-03-02 07:00,out,A1
    """
  with_records(rows, () => {
    expect changes("{march(capacity: 1)} --visitor-limit 4", "garage,") == [
      "2026-03-02 00:00 0,1,0,1,,,0,3600",
      "2026-03-02 07:00 0,0,0,0,,,0,0",
      "2026-03-02 11:00 0,1,0,1,,,0,3600",
      "2026-03-02 15:00 0,0,0,0,,,0,0",
      "2026-03-02 17:00 1,1,1,1,,,3600,3600",
      "2026-03-02 18:00 0,1,0,1,,,0,3600",
      "2026-03-02 20:00 0,1,0,1,,,0,900",
      "2026-03-02 21:00 0,0,0,0,,,0,0",
    ]
  })
}

test "the limit runs into the next month, and goes by the holder at the entry" with scenarios {
  rows = """
    2026-02-28 20:30,in,C1
    2026-02-28 19:00,in,C2
    2026-03-01 10:00,in,T1
    2026-03-01 11:00,out,T1
    """
  with_records(rows, () => {
    write_file("permits", "card,tenant,from,to\nC1,Acme,2026-03-01,\nC2,Acme,,2026-02-28\n")
    arguments = "{march(capacity: 2)} --visitor-limit 6"
    expect changes(arguments, "tenant,Acme") == ["2026-03-01 00:00 0,1,0,1,1,0,,"]
    expect changes(arguments, "garage,") == [
      "2026-03-01 00:00 0,2,0,2,,,0,3600",
      "2026-03-01 02:00 0,2,0,2,,,0,1800",
      "2026-03-01 03:00 0,1,0,1,,,0,0",
      "2026-03-01 10:00 1,2,1,2,,,0,3600",
      "2026-03-01 11:00 0,1,0,1,,,0,0",
    ]
  })
}

test "the limit is time that really passed when the clocks change" with scenarios {
  with_records("2026-03-08 00:30,in,T1\n", () => {
    expect changes("{march(capacity: 1)} --visitor-limit 3 --zone America/Chicago", "garage,") == [
      "2026-03-08 00:00-06:00 0,0,0,1,,,0,1800",
      "2026-03-08 01:00-06:00 0,1,0,1,,,0,3600",
      "2026-03-08 04:00-05:00 0,1,0,1,,,0,1800",
      "2026-03-08 05:00-05:00 0,0,0,0,,,0,0",
    ]
  })
}

test "a hand count is weighed against what the limit leaves" with scenarios {
  with_records("2026-03-02 08:00,in,A1\n2026-03-02 09:00,in,T1\n", () => {
    arguments = "{march(capacity: 2)} --counts counts --visitor-limit 4"

    // This count is after the last record, so it doesn't show that A1 was there.
    write_file("counts", "time,cars\n2026-03-02 20:00,1\n")
    expect changes(arguments, "tenant,Acme")
      == ["2026-03-02 00:00 0,0,0,0,1,0,,", "2026-03-02 08:00 0,1,0,1,1,0,,"]

    write_file("later", "time,direction,card\n2026-03-02 22:00,in,T2\n")
    expect changes("{arguments} later", "tenant,Acme") == [
      "2026-03-02 00:00 0,0,0,0,1,0,,",
      "2026-03-02 08:00 1,1,1,1,1,0,,",
      "2026-03-02 21:00 0,1,0,1,1,0,,",
    ]
    for files in ["", "later"] {
      expect changes("{arguments} {files}", "unattributed,") == ["2026-03-02 00:00 0,0,,,,,,"]
    }

    write_file("counts", "time,cars\n2026-03-02 12:59:59,2\n2026-03-02 13:00,2\n")
    expect output(arguments).ends_with("""
      Hand counts used, from any month: 1
      Hand counts set aside, from any month: 1
        2026-03-02 13:00: counted 2, but the records and earlier counts allow 0 to 1

      """)
  })
}

test "a tenant's own missed record has no limit in its statement" with scenarios {
  rows = """
    2026-03-02 07:00,in,T1
    2026-03-02 08:00,in,A1
    2026-03-02 17:00,out,A1
    2026-03-02 09:00,in,A2
    2026-03-02 16:00,out,A2
    2026-03-02 10:00,in,A3
    """
  with_records(rows, () => {
    expect output("{march(capacity: 3)} --visitor-limit 2 --statement Acme") == """
      STATEMENT FOR Acme, March 2026
      2026-03-02 to 2026-03-02
      Visitors' limit in hours: 2

      TIME OVER ALLOTMENT: 7h 00m 00s
      From                               Until      Length  Allotment  By up to  While full  By hand count
      2026-03-02 09:00:00  2026-03-02 16:00:00  7h 00m 00s          1         1  0h 00m 00s     0h 00m 00s

      STAYS IN THAT TIME: 2
      Card                   In                  Out      Length
      A1    2026-03-02 08:00:00  2026-03-02 17:00:00  9h 00m 00s
      A2    2026-03-02 09:00:00  2026-03-02 16:00:00  7h 00m 00s

      MISSED RECORDS: 1
      Card             Recorded  Missing
      A3    2026-03-02 10:00:00     exit

      """

    // T1 has lapsed by noon, so the third car is A3.
    write_file("counts", "time,cars\n2026-03-02 12:00,3\n")
    expect output("{march(capacity: 3)} --counts counts --visitor-limit 2 --statement Acme")
      .contains("7h 00m 00s          1         2  2h 00m 01s     0h 00m 00s\n")
  })
}

test "a statement that rests on the limit says so, ahead of its warnings" with scenarios {
  // A1 left unrecorded before A2 came. The two cars that were counted are A2 and T1.
  rows = """
    2026-03-02 08:00,in,A1
    2026-03-02 09:00,in,A2
    2026-03-02 18:00,out,A2
    2026-03-02 09:00,in,T1
    2026-03-04 09:00,in,T2
    2026-03-04 10:00,out,T2
    """
  with_records(rows, () => {
    write_file("counts", "time,cars\n2026-03-02 15:00,2\n")
    expect output("{march(capacity: 5)} --counts counts --visitor-limit 4 --statement Acme")
      .starts_with("""
        STATEMENT FOR Acme, March 2026
        2026-03-02 to 2026-03-04
        Visitors' limit in hours: 4
        Warning: an export may be missing. Weekdays with no gate records: 1.

        TIME OVER ALLOTMENT: 6h 00m 01s
        """)
  })
}

test "a visitor with both records is counted overnight, and puts no tenant over" with scenarios {
  // A2 left in the morning and the gate missed it. The two cars that were counted are A1 and T1.
  rows = """
    2026-03-02 08:00,in,A1
    2026-03-02 08:00,in,A2
    2026-03-02 09:00,in,T1
    2026-03-02 17:00,out,A1
    2026-03-03 07:00,out,T1
    """
  with_records(rows, () => {
    write_file("counts", "time,cars\n2026-03-02 16:00,2\n")
    arguments = "{march(capacity: 2)} --counts counts --visitor-limit 4"
    expect changes(arguments, "visitors,") == [
      "2026-03-02 00:00 0,0,0,0,,,,",
      "2026-03-02 09:00 1,1,1,1,,,,",
      "2026-03-03 07:00 0,0,0,0,,,,",
    ]
    expect output("{arguments} --statement Acme").contains("TIME OVER ALLOTMENT: none\n")
    expect output(arguments).contains("12 to 24 hours                 0            1\n")
  })
}

test "leaving and coming straight back doesn't start the limit again" with scenarios {
  rows = """
    2026-03-02 06:00,in,T1
    2026-03-02 09:00,out,T1
    2026-03-02 09:00,in,T1
    2026-03-02 20:00,out,T1
    2026-03-02 20:00,in,T1
    2026-03-02 22:00,out,T1
    """
  with_records(rows, () => {
    expect changes("{march(capacity: 1)} --visitor-limit 4", "visitors,") == [
      "2026-03-02 00:00 0,0,0,0,,,,",
      "2026-03-02 06:00 0,1,0,1,,,,",
      "2026-03-02 10:00 0,0,0,0,,,,",
      "2026-03-02 20:00 0,1,0,1,,,,",
      "2026-03-02 22:00 0,0,0,0,,,,",
    ]
  })
}

test "a limit that's longer than the records only adds its line" with scenarios {
  hours = each(48, Int.max_value() / 3600, Int.max_value())
  with_records("{one_lost_ticket}\n2026-03-03 12:00,out,T3\n", () => {
    expect output("{march(capacity: 2)} --visitor-limit {hours}")
      == output(march(capacity: 2))
        .replace("Days with no gate", "Visitors' limit in hours: {hours}\nDays with no gate")
  })
}

test "a limit that isn't one whole number from 1 up is a wrong command line" with scenarios {
  hours = each("0", "-1", "1.5", "4h", "four", "''", "", "4 --visitor-limit 4")
  with_records(one_lost_ticket, () => {
    result = run_command("{march(capacity: 2)} --visitor-limit {hours}")
    expect result.exit_code == 2 and result.stdout == ""
    expect result.stderr.lines()[0].contains("--visitor-limit")
  })
}

// Each tenant's rows of the hourly table, and its statement without the line that gives the limit.
fn World.tenants_figures(self) -> List<Text> {
  table = run_command("{@arguments()} --hourly").stdout
  rows = table.lines().filter(line => line.contains(",tenant,")).map(line => "{line}")
  expect rows.size > 3 * 24
  rows + names.map(name => {
    statement = run_command("{@arguments()} --statement {name}").stdout
    hours = @visitor_limit else return statement
    statement.replace("Visitors' limit in hours: {hours}\n", "")
  })
}

test "without hand counts, the limit changes no tenant's figures" (seed: u64) with scenarios {
  var rng = random.new(seed)
  world = random_world(edit rng)
  with_tool(() => {
    world.write_files(edit rng)
    expect World { ..world, visitor_limit: 1 + rng.below(12) }.tenants_figures()
      == World { ..world, visitor_limit: none }.tenants_figures()
  })
}
