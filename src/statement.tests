// These tests run the real main, and compare the statement that it prints.
import server/scenarios { CommandResult, run_command, write_file }
import ./main

const allotments = "tenant,spaces\nAcme,1\nBirch Dental,1\n"
const permits = "card,tenant\nA1,Acme\nA2,Acme\nA3,Acme\nA10,Acme\nB1,Birch Dental\n"
const march = "gate --allotments allotments --permits permits --month 2026-03"

fn with_records(rows: Str, scene: fn()) {
  scenarios.run(main.main, autostart: false, () => {
    write_file("gate", "time,direction,card\n{rows}")
    write_file("allotments", allotments)
    write_file("permits", permits)
    scene()
  })
}

fn expect_statement(options: Str, lines: Str) {
  expect run_command("{march} {options}") == CommandResult { stdout: "{lines}\n" }
}

test "the warnings and the missed records are given, though the tenant wasn't over" with scenarios {
  rows = """
    2026-03-02 08:00,in,A2
    2026-03-02 08:00,in,A1
    2026-03-02 16:00,out,A3
    2026-03-04 08:00,in,A1
    2026-03-04 17:00,out,A1
    2026-03-04 09:00,in,B1
    """
  with_records(rows, () => {
    write_file("counts", "time,cars\n2026-03-04 12:00,0\n")
    expect_statement(
      "--capacity 5 --counts counts --statement Acme",
      """
        STATEMENT FOR Acme, March 2026
        2026-03-02 to 2026-03-04
        Warning: an export may be missing. Weekdays with no gate records: 1.
        Warning: a time over may be too high. Hand counts below the lower figure: 1.

        MISSED RECORDS: 3
        Card             Recorded  Missing
        A1    2026-03-02 08:00:00     exit
        A2    2026-03-02 08:00:00     exit
        A3    2026-03-02 16:00:00    entry
        """,
    )
  })
}

test "a missed record is listed by its own local day, and with its offset" with scenarios {
  rows = """
    2026-02-28 23:59:59,in,A1
    2026-02-28 23:59:59,out,A2
    2026-03-01 00:00,out,A2
    2026-03-31 23:59:59,in,a3
    2026-04-01 00:00,out,A10
    """
  with_records(rows, () => {
    statement = run_command("{march} --capacity 5 --zone America/Chicago --statement Acme").stdout
    expect statement.lines()[1] == "2026-03-01 to 2026-03-31, America/Chicago time"
    expect statement.ends_with("""
      MISSED RECORDS: 2
      Card                   Recorded  Missing
      A2    2026-03-01 00:00:00-06:00    entry
      A3    2026-03-31 23:59:59-05:00     exit

      """)
  })
}

const one_stay = "2026-03-02 08:00,in,A1\n2026-03-02 17:00,out,A1\n"

test "a name that isn't exactly a tenant's is refused" with scenarios {
  name = each("acme", "Birch", "Acme ", "visitors", "")
  with_records(one_stay, () => {
    expect run_command("{march} --capacity 5 --statement '{name}'") == CommandResult {
      exit_code: 1,
      stderr: "garage: there's no tenant named \"{name}\" in the allotments\n",
    }
  })
}

test "a statement can't be hourly, or for two tenants" with scenarios {
  other = each("--hourly", "--statement Acme")
  with_records(one_stay, () => {
    result = run_command("{march} --capacity 5 {other} --statement Acme")
    expect result.exit_code == 2 and result.stdout == ""
    message = result.stderr.lines()[0]
    expect message.contains("--statement") and message.contains(other.cut(' ').0)
  })
}

test "whatever the report refuses, the statement refuses too" with scenarios {
  (file, contents) = each(
    ("gate", "time,direction,card\n2026-02-27 08:00,in,A1\n2026-04-01 08:00,out,A1\n"),
    ("gate", "time,direction,card\n2026-03-02 08:00,up,B1\n"),
    ("allotments", "{allotments}Birch Dental,2\n"),
    ("permits", "{permits}C1,Cobalt\n"),
    ("counts", "time,cars\nnoon,1\n"),
  )
  with_records(one_stay, () => {
    write_file("counts", "time,cars\n")
    write_file(file, contents)
    arguments = "{march} --capacity 5 --counts counts"
    refusal = run_command(arguments)
    expect refusal.exit_code == 1 and run_command("{arguments} --statement Acme") == refusal
  })
}
