import server/scenarios { run_command, write_file }
import ./sheet { BadRow }
import ./tool { hourly_rows, january, march, refusal, with_records, with_sample }

fn in_march(day: Int) -> Date { Date.of(2026, 3, day) else panic("that's a date") }

fn two_tenants() -> List<Tenant> { read_allotments("tenant,spaces\nAcme,2\nBirch,1\n") }

test "an allotment holds from its first day through its last" {
  tenants = read_allotments(
    " Tenant ,SPACES,from,to,floor\nAcme, 2,,2026-03-10,4\nAcme,5,2026-03-12,,4\n,,,,\n"
  )
  expect tenants.map(tenant => tenant.name) == ["Acme"]
  expect [1, 10, 11, 12, 31].map(day => tenants[0].spaces_on(in_march(day))) == [2, 2, 0, 5, 5]
}

test "a card is a visitor's except while it has a permit" {
  permits = read_permits(
    "card,tenant,from,to\np1,Acme,2026-03-02,2026-03-10\nP1,Birch,2026-03-11,\n",
    two_tenants(),
  )
  expect [1, 2, 10, 11].map(day => permits.holder(Card { key: "P1" }, in_march(day)))
    == [:visitors, :tenant(0), :tenant(0), :tenant(1)]
  expect permits.holder(Card { key: "T9" }, in_march(2)) == :visitors
}

test "a bad allotment is refused with its line" {
  (row, problem) = each(
    ("Birch,ten,,", `spaces "ten" isn't a whole number`),
    ("Birch,-1,,", `spaces "-1" can't be a number of cars`),
    (",1,,", "tenant is blank"),
    ("Birch,1,March,", `from "March" isn't a date like 2026-03-02`),
    ("Birch,1,2026-03-02,2026-03-01", "from is after to"),
    ("Acme,1,2026-03-10,", `tenant "Acme" already has an allotment on some of those days`),
  )
  expect read_allotments("tenant,spaces,from,to\nAcme,2,,2026-03-10\n{row}\n") fails BadRow {
    line: 3,
    problem,
  }
}

test "a bad permit is refused with its line" {
  (row, problem) = each(
    ("P2,Acne", `tenant "Acne" isn't in the allotments`),
    ("p1,Birch", `card "p1" is another tenant's on some of those days`),
    (",Birch", "card is blank"),
  )
  expect read_permits("card,tenant\nP1,Acme\n{row}\n", two_tenants()) fails BadRow {
    line: 3,
    problem,
  }
}

test "a file that isn't the expected CSV is refused" {
  expect read_allotments(each("", "name,spaces\n")) fails BadRow {
    line: 1,
    problem: "there's no column named tenant",
  }

  expect read_allotments("tenant,spaces\nAcme, Inc.,2\n") fails BadRow { line: 2, .. }
}

test "an optional column can't be there twice" {
  column = each("from", "to")
  twice = BadRow { line: 1, problem: "two columns have the same name" }
  expect read_allotments("tenant,spaces,{column},{column}\n") fails twice
  expect read_permits("card,tenant,{column},{column}\n", two_tenants()) fails twice
}

test "a day's allotment starts at local midnight" with scenarios {
  with_sample(() => {
    write_file("allotments", "tenant,spaces,from,to\nAcme,1,,2026-03-02\nBirch,1,,\n")
    arguments = "{march()} --zone America/Chicago"
    expect hourly_rows(arguments, "2026-03-02 23:00-06:00")[0] == "tenant,Acme,1,1,1,1,1,0,,"
    expect hourly_rows(arguments, "2026-03-03 00:00-06:00")[0] == "tenant,Acme,1,1,1,1,0,3600,,"
  })
}

test "a permit ends at local midnight" with scenarios {
  with_sample(() => {
    write_file("permits", "card,tenant,to\nA1,Acme,2026-03-02\nB1,Birch,2026-03-02\n")
    write_file("gate", "time,direction,card\n2026-03-02 23:59:59,in,A1\n2026-03-03 00:00,in,B1\n")
    rows = hourly_rows("{march()} --zone America/Chicago", "2026-03-03 00:00-06:00")
    expect rows[..3]
      == ["tenant,Acme,0,1,0,1,1,0,,", "tenant,Birch,0,0,0,0,1,0,,", "visitors,,0,1,0,1,,,,"]
  })
}

test "a card with two tenants on one day is refused with its file and line" with scenarios {
  with_records("2026-01-05 08:00,in,A1\n", () => {
    write_file("permits", "card,tenant,from,to\nA1,Acme,,2026-01-15\n\n\"a1\" ,Birch,2026-01-15,\n")
    expect run_command(january())
      == refusal(`permits: line 4: card "a1" is another tenant's on some of those days`)
  })
}
