// These tests run the real main, and compare the statement that it prints.
import server/scenarios { run_command, write_file }
import ./tool {
  allotments, command_line, expect_output, january, march, permits, refusal, with_records,
}

test "a spell goes on across hours, and when one car leaves as another comes" with scenarios {
  rows = """
    2026-03-02 06:00,in,A3
    2026-03-02 07:00,out,A3
    2026-03-02 08:00,in,a1
    2026-03-02 17:00,out,A1
    2026-03-02 09:00,in,A2
    2026-03-02 12:00,out,A2
    2026-03-02 09:00,in,A10
    2026-03-02 10:30:15,out,A10
    2026-03-02 12:00,in,A3
    2026-03-02 13:00,out,A3
    2026-03-02 12:30,in,A2
    2026-03-02 12:30,out,A2
    2026-03-02 15:00,in,A2
    2026-03-02 17:30,out,A2
    2026-03-02 17:00,in,A10
    2026-03-02 17:10,out,A10
    2026-03-02 17:10,in,A3
    2026-03-02 17:10,out,A3
    2026-03-02 10:00,in,B1
    2026-03-02 16:00,out,B1
    2026-03-02 11:00,in,T1
    2026-03-02 11:30,out,T1
    """
  with_records(rows, () => {
    expect_output(
      "{march(capacity: 4)} --statement Acme",
      """
        STATEMENT FOR Acme, March 2026
        2026-03-02 to 2026-03-02

        TIME OVER ALLOTMENT: 6h 10m 00s
        From                               Until      Length  Allotment  By up to  While full  By hand count
        2026-03-02 09:00:00  2026-03-02 13:00:00  4h 00m 00s          1         2  1h 00m 15s     0h 00m 00s
        2026-03-02 15:00:00  2026-03-02 17:10:00  2h 10m 00s          1         1  0h 00m 00s     0h 00m 00s

        STAYS IN THAT TIME: 6
        Card                   In                  Out      Length
        A1    2026-03-02 08:00:00  2026-03-02 17:00:00  9h 00m 00s
        A10   2026-03-02 09:00:00  2026-03-02 10:30:15  1h 30m 15s
        A2    2026-03-02 09:00:00  2026-03-02 12:00:00  3h 00m 00s
        A3    2026-03-02 12:00:00  2026-03-02 13:00:00  1h 00m 00s
        A2    2026-03-02 15:00:00  2026-03-02 17:30:00  2h 30m 00s
        A10   2026-03-02 17:00:00  2026-03-02 17:10:00  0h 10m 00s

        MISSED RECORDS: none
        """,
    )
  })
}

test "a spell goes on across midnights, until the number of spaces changes" with scenarios {
  rows = """
    2026-02-28 18:00,in,A1
    2026-02-28 19:00,in,A2
    2026-03-01 20:00,in,A3
    2026-03-03 07:00,out,A1
    2026-03-03 08:00,out,A2
    2026-03-03 09:00,out,A3
    2026-02-28 10:00,in,A10
    """
  with_records(rows, () => {
    write_file(
      "allotments",
      """
        tenant,spaces,from,to
        Acme,1,,2026-03-01
        Acme,1,2026-03-02,2026-03-02
        Acme,2,2026-03-03,
        Birch,1,,
        """,
    )
    expect_output(
      "{march(capacity: 3)} --statement Acme",
      """
        STATEMENT FOR Acme, March 2026
        2026-03-01 to 2026-03-03
        Warning: an export may be missing. Weekdays with no gate records: 1.

        TIME OVER ALLOTMENT: 55h 00m 00s
        From                               Until       Length  Allotment  By up to   While full  By hand count
        2026-03-01 00:00:00  2026-03-03 00:00:00  48h 00m 00s          1         2  28h 00m 00s     0h 00m 00s
        2026-03-03 00:00:00  2026-03-03 07:00:00   7h 00m 00s          2         1   7h 00m 00s     0h 00m 00s

        STAYS IN THAT TIME: 3
        Card                   In                  Out       Length
        A1    2026-02-28 18:00:00  2026-03-03 07:00:00  61h 00m 00s
        A2    2026-02-28 19:00:00  2026-03-03 08:00:00  61h 00m 00s
        A3    2026-03-01 20:00:00  2026-03-03 09:00:00  37h 00m 00s

        MISSED RECORDS: none
        """,
    )
  })
}

test "a stay on a card that changed hands is its holder's at the entry" with scenarios {
  rows = """
    2026-03-31 08:00,in,B1
    2026-03-31 17:00,out,B1
    2026-03-30 18:00,in,X1
    2026-03-31 10:00,out,X1
    2026-03-31 15:00,in,X1
    2026-04-01 09:00,out,X1
    2026-03-31 20:00,in,B1
    2026-04-01 08:00,out,B1
    2026-03-31 09:00,in,A1
    2026-03-31 09:30,out,T1
    2026-04-01 10:00,in,B2
    """
  with_records(rows, () => {
    write_file("allotments", "tenant,spaces\nAcme,1\nBirch Dental,1\n")
    write_file(
      "permits",
      """
        card,tenant,from,to
        A1,Acme,,
        B1,Birch Dental,,
        B2,Birch Dental,,
        X1,Acme,,2026-03-30
        X1,Birch Dental,2026-03-31,
        """,
    )
    expect_output(
      "{march(capacity: 10)} --statement 'Birch Dental'",
      """
        STATEMENT FOR Birch Dental, March 2026
        2026-03-30 to 2026-03-31

        TIME OVER ALLOTMENT: 6h 00m 00s
        From                               Until      Length  Allotment  By up to  While full  By hand count
        2026-03-31 15:00:00  2026-03-31 17:00:00  2h 00m 00s          1         1  0h 00m 00s     0h 00m 00s
        2026-03-31 20:00:00  2026-04-01 00:00:00  4h 00m 00s          1         1  0h 00m 00s     0h 00m 00s

        STAYS IN THAT TIME: 3
        Card                   In                  Out       Length
        B1    2026-03-31 08:00:00  2026-03-31 17:00:00   9h 00m 00s
        X1    2026-03-31 15:00:00  2026-04-01 09:00:00  18h 00m 00s
        B1    2026-03-31 20:00:00  2026-04-01 08:00:00  12h 00m 00s

        MISSED RECORDS: none
        """,
    )
  })
}

test "the time that only a hand count shows is set apart, and names no card" with scenarios {
  rows = """
    2026-03-02 08:00,in,A1
    2026-03-02 17:00,out,A1
    2026-03-02 09:00,in,A2
    2026-03-02 11:00,in,A3
    2026-03-02 14:00,out,A3
    """
  with_records(rows, () => {
    write_file("counts", "time,cars\n2026-03-02 10:00,2\n")
    expect_output(
      "{march(capacity: 3)} --counts counts --statement Acme",
      """
        STATEMENT FOR Acme, March 2026
        2026-03-02 to 2026-03-02

        TIME OVER ALLOTMENT: 4h 00m 01s
        From                               Until      Length  Allotment  By up to  While full  By hand count
        2026-03-02 09:00:00  2026-03-02 10:00:01  1h 00m 01s          1         1  0h 00m 00s     1h 00m 01s
        2026-03-02 11:00:00  2026-03-02 14:00:00  3h 00m 00s          1         1  0h 00m 00s     0h 00m 00s

        STAYS IN THAT TIME: 2
        Card                   In                  Out      Length
        A1    2026-03-02 08:00:00  2026-03-02 17:00:00  9h 00m 00s
        A3    2026-03-02 11:00:00  2026-03-02 14:00:00  3h 00m 00s

        MISSED RECORDS: 1
        Card             Recorded  Missing
        A2    2026-03-02 09:00:00     exit
        """,
    )
  })
}

test "lengths are time that really passed when the clocks change" with scenarios {
  rows = """
    2026-03-07 22:00,in,A1
    2026-03-08 09:00,out,A1
    2026-03-08 01:30,in,A2
    2026-03-08 03:30,out,A2
    """
  with_records(rows, () => {
    expect_output(
      "{march(capacity: 2)} --zone America/Chicago --statement Acme",
      """
        STATEMENT FOR Acme, March 2026
        2026-03-07 to 2026-03-08, America/Chicago time

        TIME OVER ALLOTMENT: 1h 00m 00s
        From                                           Until      Length  Allotment  By up to  While full  By hand count
        2026-03-08 01:30:00-06:00  2026-03-08 03:30:00-05:00  1h 00m 00s          1         1  1h 00m 00s     0h 00m 00s

        STAYS IN THAT TIME: 2
        Card                         In                        Out       Length
        A1    2026-03-07 22:00:00-06:00  2026-03-08 09:00:00-05:00  10h 00m 00s
        A2    2026-03-08 01:30:00-06:00  2026-03-08 03:30:00-05:00   1h 00m 00s

        MISSED RECORDS: none
        """,
    )
  })
}

test "a stay is listed for one second in a spell, even in the hour that repeats" with scenarios {
  rows = """
    2026-11-01T00:00-05:00,in,A10
    2026-11-01T01:00-05:00,out,A10
    2026-11-01T01:00-05:00,in,A1
    2026-11-01T01:50-05:00,in,A3
    2026-11-01T01:10-06:00,in,A2
    2026-11-01T01:10:01-06:00,out,A1
    2026-11-01T01:10:01-06:00,out,A3
    2026-11-01T01:20-06:00,out,A2
    """
  with_records(rows, () => {
    november = command_line("2026-11", capacity: 3)
    expect run_command("{november} --zone America/Chicago --statement Acme").stdout == """
      STATEMENT FOR Acme, November 2026
      2026-11-01 to 2026-11-01, America/Chicago time

      TIME OVER ALLOTMENT: 0h 20m 01s
      From                                           Until      Length  Allotment  By up to  While full  By hand count
      2026-11-01 01:50:00-05:00  2026-11-01 01:10:01-06:00  0h 20m 01s          1         2  0h 00m 01s     0h 00m 00s

      STAYS IN THAT TIME: 3
      Card                         In                        Out      Length
      A1    2026-11-01 01:00:00-05:00  2026-11-01 01:10:01-06:00  1h 10m 01s
      A3    2026-11-01 01:50:00-05:00  2026-11-01 01:10:01-06:00  0h 20m 01s
      A2    2026-11-01 01:10:00-06:00  2026-11-01 01:20:00-06:00  0h 10m 00s

      MISSED RECORDS: none

      """
  })
}

test "the warnings and the missed records are given, though the tenant wasn't over" with scenarios {
  rows = """
    2026-03-02 08:00,in,A2
    2026-03-02 08:00,in,A1
    2026-03-02 16:00,out,A3
    2026-03-04 08:00,in,A1
    2026-03-04 17:00,out,A1
    2026-03-04 09:00,in,B1
    """
  with_records(rows, () => {
    write_file("counts", "time,cars\n2026-03-04 12:00,0\n")
    expect_output(
      "{march(capacity: 5)} --counts counts --statement Acme",
      """
        STATEMENT FOR Acme, March 2026
        2026-03-02 to 2026-03-04
        Warning: an export may be missing. Weekdays with no gate records: 1.
        Warning: a time over may be too high. Hand counts below the lower figure: 1.

        TIME OVER ALLOTMENT: none

        STAYS IN THAT TIME: none

        MISSED RECORDS: 3
        Card             Recorded  Missing
        A1    2026-03-02 08:00:00     exit
        A2    2026-03-02 08:00:00     exit
        A3    2026-03-02 16:00:00    entry
        """,
    )
  })
}

test "a missed record is listed by its own local day, and with its offset" with scenarios {
  rows = """
    2026-02-28 23:59:59,in,A1
    2026-02-28 23:59:59,out,A2
    2026-03-01 00:00,out,A2
    2026-03-31 23:59:59,in,a3
    2026-04-01 00:00,out,A10
    """
  with_records(rows, () => {
    statement = run_command("{march(capacity: 5)} --zone America/Chicago --statement Acme").stdout
    expect statement.lines()[1] == "2026-03-01 to 2026-03-31, America/Chicago time"
    expect statement.ends_with("""
      MISSED RECORDS: 2
      Card                   Recorded  Missing
      A2    2026-03-01 00:00:00-06:00    entry
      A3    2026-03-31 23:59:59-05:00     exit

      """)
  })
}

const one_stay = "2026-03-02 08:00,in,A1\n2026-03-02 17:00,out,A1\n"

test "a name that isn't exactly a tenant's is refused" with scenarios {
  name = each("acme", "Birch", "Acme ", "visitors", "")
  with_records(one_stay, () => {
    write_file("allotments", allotments.replace("Birch", "Birch Dental"))
    write_file("permits", permits.replace("Birch", "Birch Dental"))
    expect run_command("{march(capacity: 5)} --statement '{name}'")
      == refusal("there's no tenant named \"{name}\" in the allotments")
  })
}

test "a statement can't be hourly, or for two tenants" with scenarios {
  other = each("--hourly", "--statement Acme")
  with_records(one_stay, () => {
    result = run_command("{march(capacity: 5)} {other} --statement Acme")
    expect result.exit_code == 2 and result.stdout == ""
    message = result.stderr.lines()[0]
    expect message.contains("--statement") and message.contains(other.cut(' ').0)
  })
}

test "whatever the report refuses, the statement refuses too" with scenarios {
  (file, contents) = each(
    ("gate", "time,direction,card\n2026-02-27 08:00,in,A1\n2026-04-01 08:00,out,A1\n"),
    ("gate", "time,direction,card\n2026-03-02 08:00,up,B1\n"),
    ("allotments", "{allotments}Birch,2\n"),
    ("permits", "{permits}C1,Cobalt\n"),
    ("counts", "time,cars\nnoon,1\n"),
  )
  with_records(one_stay, () => {
    write_file("counts", "time,cars\n")
    write_file(file, contents)
    arguments = "{march(capacity: 5)} --counts counts"
    refused = run_command(arguments)
    expect refused.exit_code == 1 and run_command("{arguments} --statement Acme") == refused
  })
}

test "a count shows that a car that came straight back was there until its exit" with scenarios {
  rows = """
    2026-01-05 08:00,in,A1
    2026-01-05 08:00,in,A2
    2026-01-05 12:00,out,A2
    2026-01-05 12:00,in,A2
    2026-01-05 17:00,out,A1
    2026-01-05 17:00,out,A2
    """
  with_records(rows, () => {
    write_file("counts", "time,cars,margin\n2026-01-05 15:00,2,\n")
    expect_output(
      "{january()} --counts counts --statement Acme",
      """
        STATEMENT FOR Acme, January 2026
        2026-01-05 to 2026-01-05

        TIME OVER ALLOTMENT: 2h 00m 00s
        From                               Until      Length  Allotment  By up to  While full  By hand count
        2026-01-05 15:00:00  2026-01-05 17:00:00  2h 00m 00s          1         1  0h 00m 00s     2h 00m 00s

        STAYS IN THAT TIME: 1
        Card                   In                  Out      Length
        A1    2026-01-05 08:00:00  2026-01-05 17:00:00  9h 00m 00s

        MISSED RECORDS: 2
        Card             Recorded  Missing
        A2    2026-01-05 08:00:00     exit
        A2    2026-01-05 17:00:00    entry
        """,
    )
  })
}

test "a later count settles whose car an earlier one saw" with scenarios {
  rows = """
    2026-01-05 07:00,in,A2
    2026-01-05 08:00,in,A1
    2026-01-05 16:00,out,A2
    2026-01-05 18:00,out,B1
    """
  with_records(rows, () => {
    write_file("counts", "time,cars,margin\n2026-01-05 14:00,1,\n2026-01-05 10:00,2,\n")
    expect_output(
      "{january(capacity: 2)} --counts counts --statement Acme",
      """
        STATEMENT FOR Acme, January 2026
        2026-01-05 to 2026-01-05

        TIME OVER ALLOTMENT: 2h 00m 01s
        From                               Until      Length  Allotment  By up to  While full  By hand count
        2026-01-05 08:00:00  2026-01-05 10:00:01  2h 00m 01s          1         1  2h 00m 01s     2h 00m 01s

        STAYS IN THAT TIME: 1
        Card                   In                  Out      Length
        A2    2026-01-05 07:00:00  2026-01-05 16:00:00  9h 00m 00s

        MISSED RECORDS: 1
        Card             Recorded  Missing
        A1    2026-01-05 08:00:00     exit
        """,
    )
  })
}
