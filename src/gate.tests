import server/scenarios { run_command, write_file }
import ./sheet { BadRow }
import ./tool { has_row, january, refusal, with_sample }

fn gate_with(files: [Str]) -> Gate {
  tenants = leases.read_allotments("tenant,spaces\nAcme,1\n")
  permits = leases.read_permits("card,tenant,to\nP1,Acme,1970-01-01\n", tenants)
  var gate = Gate.new()
  for rows in files {
    gate.read("time,direction,card\n{rows}", permits, Calendar.plain())
  }

  gate
}

test "an entry in one file is paired with an exit in another" {
  gate = gate_with([
    "1970-01-02 00:00,Exit,P1\n1970-01-02 00:01,IN,P1\n",
    "1970-01-01 00:01,in,p1\n1970-01-02 00:00,out,P1\n",
  ])
  found = gate.stays(Period { from: 0, until: 99_999 })
  expect found.map(stay => (stay.party, stay.kind, stay.window.from, stay.window.until))
    == [(:tenant(0), :complete, 60, 86_400), (:visitors, :missed_exit, 86_460, 99_999)]
}

test "each stay knows its card, in capitals, whichever file it came from" {
  gate = gate_with([
    "1970-01-01 00:01,in,p1\n1970-01-01 00:02,out,té\n",
    "1970-01-01 00:03,in,T2\n1970-01-01 00:04,out,P1\n1970-01-01 00:05,in,Té\n",
  ])
  found = gate.stays(Period { from: 0, until: 99_999 })
  expect found.map(stay => ("{gate.card(stay.card).key}", stay.kind))
    == [("P1", :complete), ("Té", :missed_entry), ("Té", :missed_exit), ("T2", :missed_exit)]
}

test "a bad gate record is refused with its line" {
  (row, problem) = each(
    ("1970-01-01 00:01,up,P1", `direction "up" isn't in or out`),
    ("noon,in,P1", `time "noon" isn't a date and time like 2026-03-02 08:15`),
    ("1970-01-01 00:01,in, ", "card is blank"),
  )
  expect gate_with([row]) fails BadRow { line: 2, problem }
}

test "a hand count is exact unless it has a margin" {
  text = "time,cars,margin\n1970-01-01 00:01,7,\n1970-01-01 00:02,7,2\n1970-01-01 00:03,1,2\n"
  expect read_counts(text, Calendar.plain())
      .map(count => (count.at, count.cars.lower, count.cars.upper))
    == [(60, 7, 7), (120, 5, 9), (180, 0, 3)]
}

test "a hand count can't have two margins" {
  expect read_counts("time,cars,margin,Margin\n", Calendar.plain()) fails BadRow {
    line: 1,
    problem: "two columns have the same name",
  }
}

// These days have the clock changes of Chicago and London. A range may end at midnight, which looks
// like UTC.
test "whatever follows a dash, a count is refused or stays at the time before it" {
  name = each("America/Chicago", "America/St_Johns", "Europe/London", "Asia/Tokyo")
  local = Calendar.in_zone(name) else panic("that's a zone")
  date = each("2026-03-08", "2026-03-29", "2026-10-25", "2026-11-01")
  clock_times = List.filled_by(48, half => "{(half / 2).zero_pad(2)}:{["00", "30"][half % 2]}")
  for start in clock_times {
    for end in clock_times {
      for ending in ["-{end}", " -{end}", "-{end.replace(":", "")}", "-{end[..2]}"] {
        counts = read_counts("time,cars\n{date} {start}{ending},1\n", local) catch e {
          expect e.line == 2
          continue
        }

        expect local.show(counts[0].at).starts_with("{date} {start}")
      }
    }
  }
}

test "a count with the garage's own offset is read, all year round" {
  name = each("America/Chicago", "America/St_Johns", "Atlantic/Azores", "Asia/Tokyo")
  local = Calendar.in_zone(name) else panic("that's a zone")
  for second in local.parse("2026-01-01 00:00")..local.parse("2027-01-01 00:00") by 1800 {
    expect read_counts("time,cars\n{local.show(second)},1\n", local)[0].at == second
  }
}

// What the time is read as, if it's read at all, in a gate record and in a hand count.
fn readings_of(time: Str, local: Calendar) -> (List<Second>, List<Count>) {
  var gate = Gate.new()
  gate.read(
    "time,direction,card\n{time},in,T1\n",
    leases.read_permits("card,tenant\n", []),
    local,
  ) catch _ {}
  (gate.times(), read_counts("time,cars\n{time},1\n", local) catch _ { [] })
}

test "an hour of one digit is read, or refused, just as if it had its zero" {
  local = Calendar.in_zone("America/Chicago") else panic("that's a zone")
  date = each("2026-01-05 ", "2026-01-05T", "2026-03-08 ", "2026-11-01 ")
  rest =
    each(":05", ":05:30", ":05:30.5", ":05Z", ":05-06:00", ":05-09:30", ":5", ":05:3", ":05 PM")
  for hour in 0..=9 {
    expect readings_of("{date}{hour}{rest}", local) == readings_of("{date}0{hour}{rest}", local)
  }
}

// A1 leaves unrecorded before A2 comes. The offset of its entry isn't the garage's.
const one_missed_exit = """
  time,direction,card
  2026-01-05 09:00-05:00,in,A1
  2026-01-05 09:00,in,A2
  2026-01-05 18:00,out,A2
  """

test "a count's time that's written as a range is refused" with scenarios {
  with_sample(() => {
    write_file("gate", "{one_missed_exit}\n2026-01-05 09:30,in,T1\n2026-01-05 11:00,out,T1\n")
    write_file("counts", "time,cars\n2026-01-05 07:00-06:00,0\n2026-01-05 10:00-10:30,2\n")
    expect run_command("{january()} --counts counts --zone America/Chicago --statement Acme")
      == refusal(
        `counts: line 3: time "2026-01-05 10:00-10:30" is a range, or has a UTC offset that isn't the garage's`
      )
  })
}

test "a count may have the garage's offset, Z or a plus sign, and a record any offset"
    with scenarios {
  with_sample(() => {
    write_file("gate", one_missed_exit)
    write_file(
      "counts",
      "time,cars\n2026-01-05 10:00-06:00,2\n2026-01-05 17:00Z,2\n2026-01-05 19:00+01:00,2\n",
    )
    expect has_row(
      run_command("{january()} --counts counts --zone America/Chicago --statement Acme").stdout,
      "2026-01-05 09:00:00-06:00 2026-01-05 12:00:01-06:00 3h 00m 01s 1 1 0h 00m 00s 3h 00m 01s",
    )
  })
}
