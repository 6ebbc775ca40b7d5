// Compares whole reports with a plain model's, on made-up gate records, and with two examples.
import random
import server/scenarios { write_file }
import ./tool { expect_output, january, output, with_records, with_tool }
import ./worlds {
  World, between, dates, day_ticks, everyone, hour_ticks, lines_of, names, random_world, ticks_of,
  time_of, visitors,
}

fn World.peak(self, holders: [Int], ticks: [Int]) -> Text {
  cars = ticks.map(tick => @cars(holders, tick))
  span("{cars.map(pair => pair.0).max() else 0}", "{cars.map(pair => pair.1).max() else 0}")
}

fn span(least: Str, most: Str) -> Text {
  if least == most { least } else { "{least} to {most}" }
}

fn World.time_full(self) -> List<Text> {
  var rows = List<Text>(), surely = 0, possibly = 0, sure_days = 0
  for day in 1..4 {
    ticks = ticks_of(day, 1)
    least = ticks.count(tick => @cars(everyone, tick).0 >= @capacity)
    most = ticks.count(tick => @cars(everyone, tick).1 >= @capacity)
    if most > 0 {
      rows.push("{dates[day]} {time_of(least)} {time_of(most)} {@peak(everyone, ticks)}")
    }

    if least > 0 { sure_days += 1 }
    surely += least
    possibly += most
  }

  peak = "Most cars at once: {@peak(everyone, ticks_of(1, 3))}."
  if possibly == 0 { return ["TIME FULL", "The garage was never full. {peak}"] }

  lines: List<Text> = [
    "TIME FULL",
    "The garage was full for {span(time_of(surely), time_of(possibly))}.",
    "Days on which it filled: {span("{sure_days}", "{rows.size}")} of 3. {peak}",
    "Day Surely full Possibly full Most cars",
  ]
  lines + rows
}

fn World.time_over(self, tenant: Int) -> Text {
  var allotments = "{@spaces[tenant][1]}"
  for day in 2..4 {
    spaces = @spaces[tenant][day]
    if spaces != @spaces[tenant][day - 1] { allotments.add(" then {spaces}") }
  }

  start = "{names[tenant]} {allotments} {@peak([tenant], ticks_of(1, 3))}"
  over = ticks_of(1, 3).filter(tick => @extra_cars(tenant, tick) > 0)
  most_extra = over.map(tick => @extra_cars(tenant, tick)).max() else return "{start} none"
  while_full = over.count(tick => @cars(everyone, tick).0 >= @capacity)
  days = Set.of(over.map(tick => tick / day_ticks)).size
  "{start} {time_of(over.size)} {time_of(while_full)} {days} {most_extra}"
}

fn with_report(seed: u64, check: fn(World, [Text])) {
  var rng = random.new(seed)
  world = random_world(edit rng)
  with_tool(() => {
    world.write_files(edit rng)
    check(world, lines_of(output(world.arguments())))
  })
}

test "the time full and the time over are the model's" (seed: u64) with scenarios {
  with_report(seed, (world, lines) => {
    expect between(lines, "TIME FULL", "TIME OVER") == world.time_full()
    expect between(lines, "Acme", "TYPICAL") == [world.time_over(0), world.time_over(1)]
  })
}

// The average of these holders' figures at one hour of the clock, over one day or two.
fn World.average(self, holders: [Int], days: [Int], hour: Int) -> Text {
  cars = days.map(day => @cars(holders, day * day_ticks + hour * hour_ticks))
  (least, most) = (cars.sum(pair => pair.0), cars.sum(pair => pair.1))
  span((F64(least) / F64(days.size)).to_fixed(1), (F64(most) / F64(days.size)).to_fixed(1))
}

// The rows of both tables, without their headings or their bars.
fn World.typical_day(self, days: [Int]) -> List<Text> {
  by_hour = List.filled_by(24, hour => {
    (tenants, others) = (@average([0, 1], days, hour), @average([visitors], days, hour))
    "{hour.zero_pad(2)}:00 {tenants} {others} {@average(everyone, days, hour)}"
  })

  by_hour + List.filled_by(2, tenant => {
    "{names[tenant]} {[0, 8, 10, 12, 14, 16, 18].map(hour => @average([tenant], days, hour)).join(" ")}"
  })
}

fn typical_rows(section: [Text]) -> List<Text> {
  rows = between(section, "00:00", "Tenant") + section.last_items(2)
  rows.map(row => "{row.cut('|').0.trim()}")
}

test "typical days are the model's" (seed: u64) with scenarios {
  with_report(seed, (world, lines) => {
    expect typical_rows(between(lines, "TYPICAL WEEKDAY", "TYPICAL WEEKEND"))
      == world.typical_day([2, 3])
    expect typical_rows(between(lines, "TYPICAL WEEKEND", "LENGTHS")) == world.typical_day([1])
  })
}

// The month's stays. `lengths` are in minutes.
data Visits { lengths: List<Int> = [], missed_exits: Int = 0, missed_entries: Int = 0 }

fn World.visits(self, holders: [Int]) -> Visits {
  var visits = Visits {}
  for card in @cards {
    for index, record in card.records {
      day = record.tick / day_ticks
      if day == 0 or not holders.has(card.holders[day]) { continue }

      if not record.is_in {
        if card.records.get(index - 1)?.is_in != true { visits.missed_entries += 1 }
      } else if card.records.get(index + 1) is some(next) and not next.is_in {
        visits.lengths.push((next.tick - record.tick) * 20)
      } else {
        visits.missed_exits += 1
      }
    }
  }

  visits
}

// The cells of one column of the table of lengths.
fn Visits.column(self) -> List<Text> {
  edges = [0, 30, 60, 2 * 60, 4 * 60, 8 * 60, 12 * 60, 24 * 60, 4 * 24 * 60]
  bands =
    List.filled_by(8, band => "{@lengths.count(length => edges[band] <= length < edges[band + 1])}")
  var middle = @lengths.sorted()
  while middle.size > 2 { middle = copy middle[1..middle.size - 1] }
  median = if middle.is_empty() {
    "none"
  } else {
    minutes = middle.sum() / middle.size
    "{minutes / 60}h {(minutes % 60).zero_pad(2)}m 00s"
  }

  bands + ["{@missed_exits + @missed_entries}", median]
}

test "lengths of stay and missed records are the model's" (seed: u64) with scenarios {
  with_report(seed, (world, lines) => {
    (tenants, others) = (world.visits([0, 1]).column(), world.visits([visitors]).column())
    rows = between(lines, "Under 30", "THE RECORDS")
    expect rows.size == tenants.size
    for index, row in rows { expect row.ends_with(" {tenants[index]} {others[index]}") }

    visits = world.visits(everyone)
    var missed: List<Text> = [
      "Entries with no exit on record: {visits.missed_exits}",
      "Exits with no entry on record: {visits.missed_entries}",
    ]
    if world.visitor_limit is some(hours) { missed.push("Visitors' limit in hours: {hours}") }
    expect between(lines, "Entries with", "Days with") == missed
  })
}

test "exports that overlap make one report, in any order and any case" with scenarios {
  rows = """
    2026-01-05 17:00,EXIT,a2
    2026-01-05 18:00,Entry,B1
    2026-01-06 07:30,exit,a1
    2026-01-06 09:00,exit,b1
    """
  earlier = """
    time,direction,card
    2026-01-05 08:00,in,A1
    2026-01-05 09:00,in,A2
    2026-01-05 10:00,in,T1
    2026-01-05 10:30,out,T1
    2026-01-05 17:00,out,A2
    2026-01-05 18:00,in,B1
    """
  with_records(rows, () => {
    write_file("earlier", earlier)
    expect_output(
      "{january(capacity: 3)} earlier",
      """
        GARAGE OCCUPANCY, January 2026
        3 spaces, 2026-01-05 to 2026-01-06
        Where the gate missed a car, a figure is given as a range from the least to the most.

        TIME FULL
        The garage was full for 0h 30m 00s.
        Days on which it filled: 1 of 2. Most cars at once: 3.

        Day         Surely full  Possibly full  Most cars
        2026-01-05   0h 30m 00s     0h 30m 00s          3

        TIME OVER ALLOTMENT
        A tenant is over only when even its lower figure exceeds its allotment.
        "While full" is the part of that time for which the garage was surely full.

        Tenant  Allotment  Most cars   Time over  While full  Days  By up to
        Acme            1          2  8h 00m 00s  0h 30m 00s     1         1
        Birch           1          1        none

        TYPICAL WEEKDAY
        Cars on the hour, averaged over 2 days.
        Unattributed cars are those that hand counts show were there (+) or gone (-), but not whose.

        Hour   Tenants  Visitors  Unattributed  Garage    # surely, . possibly
        00:00      1.0       0.0                   1.0  |######              |
        01:00      1.0       0.0                   1.0  |######              |
        02:00      1.0       0.0                   1.0  |######              |
        03:00      1.0       0.0                   1.0  |######              |
        04:00      1.0       0.0                   1.0  |######              |
        05:00      1.0       0.0                   1.0  |######              |
        06:00      1.0       0.0                   1.0  |######              |
        07:00      1.0       0.0                   1.0  |######              |
        08:00      1.0       0.0                   1.0  |######              |
        09:00      1.0       0.0                   1.0  |######              |
        10:00      1.0       0.5                   1.5  |##########          |
        11:00      1.0       0.0                   1.0  |######              |
        12:00      1.0       0.0                   1.0  |######              |
        13:00      1.0       0.0                   1.0  |######              |
        14:00      1.0       0.0                   1.0  |######              |
        15:00      1.0       0.0                   1.0  |######              |
        16:00      1.0       0.0                   1.0  |######              |
        17:00      0.5       0.0                   0.5  |###                 |
        18:00      1.0       0.0                   1.0  |######              |
        19:00      1.0       0.0                   1.0  |######              |
        20:00      1.0       0.0                   1.0  |######              |
        21:00      1.0       0.0                   1.0  |######              |
        22:00      1.0       0.0                   1.0  |######              |
        23:00      1.0       0.0                   1.0  |######              |

        Tenant  00:00  08:00  10:00  12:00  14:00  16:00  18:00
        Acme      0.5    0.5    1.0    1.0    1.0    1.0    0.5
        Birch     0.5    0.5    0.0    0.0    0.0    0.0    0.5

        LENGTHS OF STAY
        Stays that began in the month. A length is unknown if the entry or the exit isn't on record.

        Length                    Tenants    Visitors
        Under 30 minutes                0           0
        30 minutes to 1 hour            0           1
        1 to 2 hours                    0           0
        2 to 4 hours                    0           0
        4 to 8 hours                    0           0
        8 to 12 hours                   1           0
        12 to 24 hours                  2           0
        24 hours or more                0           0
        Unknown                         0           0
        Median of the known   15h 00m 00s  0h 30m 00s

        THE RECORDS
        Entries with no exit on record: 0
        Exits with no entry on record: 0
        Days with no gate records: none
        Hand counts used, from any month: 0
        Hand counts set aside, from any month: 0
        """,
    )
  })
}

test "the report follows the lower of two counts at one time, and lists the other" with scenarios {
  rows = """
    2026-01-05 08:00,in,A1
    2026-01-05 09:00,in,A2
    2026-01-05 18:00,out,A2
    """
  with_records(rows, () => {
    write_file(
      "counts",
      "time,cars,margin\n2026-01-05 11:00,2,\n2026-01-05 11:00,1,\n2026-01-05 10:00,2,1\n2026-01-07 10:00,0,\n",
    )
    expect_output(
      "{january(capacity: 2)} --counts counts",
      """
        GARAGE OCCUPANCY, January 2026
        2 spaces, 2026-01-05 to 2026-01-05
        Where the gate missed a car, a figure is given as a range from the least to the most.

        TIME FULL
        The garage was full for 0h 00m 00s to 2h 00m 00s.
        Days on which it filled: 0 to 1 of 1. Most cars at once: 1 to 2.

        Day         Surely full  Possibly full  Most cars
        2026-01-05   0h 00m 00s     2h 00m 00s     1 to 2

        TIME OVER ALLOTMENT
        A tenant is over only when even its lower figure exceeds its allotment.
        "While full" is the part of that time for which the garage was surely full.

        Tenant  Allotment  Most cars  Time over  While full  Days  By up to
        Acme            1     1 to 2       none
        Birch           1          0       none

        TYPICAL WEEKDAY
        Cars on the hour, averaged over 1 day.
        Unattributed cars are those that hand counts show were there (+) or gone (-), but not whose.

        Hour      Tenants  Visitors  Unattributed      Garage    # surely, . possibly
        00:00         0.0       0.0                       0.0  |                    |
        01:00         0.0       0.0                       0.0  |                    |
        02:00         0.0       0.0                       0.0  |                    |
        03:00         0.0       0.0                       0.0  |                    |
        04:00         0.0       0.0                       0.0  |                    |
        05:00         0.0       0.0                       0.0  |                    |
        06:00         0.0       0.0                       0.0  |                    |
        07:00         0.0       0.0                       0.0  |                    |
        08:00  0.0 to 1.0       0.0                0.0 to 1.0  |..........          |
        09:00  1.0 to 2.0       0.0                1.0 to 2.0  |##########..........|
        10:00  1.0 to 2.0       0.0                1.0 to 2.0  |##########..........|
        11:00         1.0       0.0                       1.0  |##########          |
        12:00         1.0       0.0                       1.0  |##########          |
        13:00         1.0       0.0                       1.0  |##########          |
        14:00         1.0       0.0                       1.0  |##########          |
        15:00         1.0       0.0                       1.0  |##########          |
        16:00         1.0       0.0                       1.0  |##########          |
        17:00         1.0       0.0                       1.0  |##########          |
        18:00         0.0       0.0                       0.0  |                    |
        19:00         0.0       0.0                       0.0  |                    |
        20:00         0.0       0.0                       0.0  |                    |
        21:00         0.0       0.0                       0.0  |                    |
        22:00         0.0       0.0                       0.0  |                    |
        23:00         0.0       0.0                       0.0  |                    |

        Tenant  00:00       08:00       10:00  12:00  14:00  16:00  18:00
        Acme      0.0  0.0 to 1.0  1.0 to 2.0    1.0    1.0    1.0    0.0
        Birch     0.0         0.0         0.0    0.0    0.0    0.0    0.0

        LENGTHS OF STAY
        Stays that began in the month. A length is unknown if the entry or the exit isn't on record.

        Length                   Tenants  Visitors
        Under 30 minutes               0         0
        30 minutes to 1 hour           0         0
        1 to 2 hours                   0         0
        2 to 4 hours                   0         0
        4 to 8 hours                   0         0
        8 to 12 hours                  1         0
        12 to 24 hours                 0         0
        24 hours or more               0         0
        Unknown                        1         0
        Median of the known   9h 00m 00s      none

        THE RECORDS
        Entries with no exit on record: 1
        Exits with no entry on record: 0
        Days with no gate records: none
        Hand counts used, from any month: 3
        Hand counts set aside, from any month: 1
          2026-01-05 11:00: counted 2, but the records and earlier counts allow 1
        """,
    )
  })
}
