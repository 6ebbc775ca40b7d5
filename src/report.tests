// Compares whole reports with a plain model's, on made-up gate records.
import random
import server/scenarios
import ./tool { output, with_tool }
import ./worlds {
  World, between, dates, day_ticks, everyone, hour_ticks, lines_of, names, random_world, ticks_of,
  time_of, visitors,
}

fn World.peak(self, holders: [Int], ticks: [Int]) -> Text {
  cars = ticks.map(tick => @cars(holders, tick))
  span("{cars.map(pair => pair.0).max() else 0}", "{cars.map(pair => pair.1).max() else 0}")
}

fn span(least: Str, most: Str) -> Text {
  if least == most { least } else { "{least} to {most}" }
}

fn World.time_full(self) -> List<Text> {
  var rows = List<Text>(), surely = 0, possibly = 0, sure_days = 0
  for day in 1..4 {
    ticks = ticks_of(day, 1)
    least = ticks.count(tick => @cars(everyone, tick).0 >= @capacity)
    most = ticks.count(tick => @cars(everyone, tick).1 >= @capacity)
    if most > 0 {
      rows.push("{dates[day]} {time_of(least)} {time_of(most)} {@peak(everyone, ticks)}")
    }

    if least > 0 { sure_days += 1 }
    surely += least
    possibly += most
  }

  peak = "Most cars at once: {@peak(everyone, ticks_of(1, 3))}."
  if possibly == 0 { return ["TIME FULL", "The garage was never full. {peak}"] }

  lines: List<Text> = [
    "TIME FULL",
    "The garage was full for {span(time_of(surely), time_of(possibly))}.",
    "Days on which it filled: {span("{sure_days}", "{rows.size}")} of 3. {peak}",
    "Day Surely full Possibly full Most cars",
  ]
  lines + rows
}

fn World.time_over(self, tenant: Int) -> Text {
  var allotments = "{@spaces[tenant][1]}"
  for day in 2..4 {
    spaces = @spaces[tenant][day]
    if spaces != @spaces[tenant][day - 1] { allotments.add(" then {spaces}") }
  }

  start = "{names[tenant]} {allotments} {@peak([tenant], ticks_of(1, 3))}"
  over = ticks_of(1, 3).filter(tick => @extra_cars(tenant, tick) > 0)
  most_extra = over.map(tick => @extra_cars(tenant, tick)).max() else return "{start} none"
  while_full = over.count(tick => @cars(everyone, tick).0 >= @capacity)
  days = Set.of(over.map(tick => tick / day_ticks)).size
  "{start} {time_of(over.size)} {time_of(while_full)} {days} {most_extra}"
}

fn with_report(seed: u64, check: fn(World, [Text])) {
  var rng = random.new(seed)
  world = random_world(edit rng)
  with_tool(() => {
    world.write_files(edit rng)
    check(world, lines_of(output(world.arguments())))
  })
}

test "the time full and the time over are the model's" (seed: u64) with scenarios {
  with_report(seed, (world, lines) => {
    expect between(lines, "TIME FULL", "TIME OVER") == world.time_full()
    expect between(lines, "Acme", "TYPICAL") == [world.time_over(0), world.time_over(1)]
  })
}

// The average of these holders' figures at one hour of the clock, over one day or two.
fn World.average(self, holders: [Int], days: [Int], hour: Int) -> Text {
  cars = days.map(day => @cars(holders, day * day_ticks + hour * hour_ticks))
  (least, most) = (cars.sum(pair => pair.0), cars.sum(pair => pair.1))
  span((F64(least) / F64(days.size)).to_fixed(1), (F64(most) / F64(days.size)).to_fixed(1))
}

// The rows of both tables, without their headings or their bars.
fn World.typical_day(self, days: [Int]) -> List<Text> {
  by_hour = List.filled_by(24, hour => {
    (tenants, others) = (@average([0, 1], days, hour), @average([visitors], days, hour))
    "{hour.zero_pad(2)}:00 {tenants} {others} {@average(everyone, days, hour)}"
  })

  by_hour + List.filled_by(2, tenant => {
    "{names[tenant]} {[0, 8, 10, 12, 14, 16, 18].map(hour => @average([tenant], days, hour)).join(" ")}"
  })
}

fn typical_rows(section: [Text]) -> List<Text> {
  rows = between(section, "00:00", "Tenant") + section.last_items(2)
  rows.map(row => "{row.cut('|').0.trim()}")
}

test "typical days are the model's" (seed: u64) with scenarios {
  with_report(seed, (world, lines) => {
    expect typical_rows(between(lines, "TYPICAL WEEKDAY", "TYPICAL WEEKEND"))
      == world.typical_day([2, 3])
    expect typical_rows(between(lines, "TYPICAL WEEKEND", "LENGTHS")) == world.typical_day([1])
  })
}

// The month's stays. `lengths` are in minutes.
data Visits { lengths: List<Int> = [], missed_exits: Int = 0, missed_entries: Int = 0 }

fn World.visits(self, holders: [Int]) -> Visits {
  var visits = Visits {}
  for card in @cards {
    for index, record in card.records {
      day = record.tick / day_ticks
      if day == 0 or not holders.has(card.holders[day]) { continue }

      if not record.is_in {
        if card.records.get(index - 1)?.is_in != true { visits.missed_entries += 1 }
      } else if card.records.get(index + 1) is some(next) and not next.is_in {
        visits.lengths.push((next.tick - record.tick) * 20)
      } else {
        visits.missed_exits += 1
      }
    }
  }

  visits
}

// The cells of one column of the table of lengths.
fn Visits.column(self) -> List<Text> {
  edges = [0, 30, 60, 2 * 60, 4 * 60, 8 * 60, 12 * 60, 24 * 60, 4 * 24 * 60]
  bands =
    List.filled_by(8, band => "{@lengths.count(length => edges[band] <= length < edges[band + 1])}")
  var middle = @lengths.sorted()
  while middle.size > 2 { middle = copy middle[1..middle.size - 1] }
  median = if middle.is_empty() {
    "none"
  } else {
    minutes = middle.sum() / middle.size
    "{minutes / 60}h {(minutes % 60).zero_pad(2)}m 00s"
  }

  bands + ["{@missed_exits + @missed_entries}", median]
}

test "lengths of stay and missed records are the model's" (seed: u64) with scenarios {
  with_report(seed, (world, lines) => {
    (tenants, others) = (world.visits([0, 1]).column(), world.visits([visitors]).column())
    rows = between(lines, "Under 30", "THE RECORDS")
    expect rows.size == tenants.size
    for index, row in rows { expect row.ends_with(" {tenants[index]} {others[index]}") }

    visits = world.visits(everyone)
    var missed: List<Text> = [
      "Entries with no exit on record: {visits.missed_exits}",
      "Exits with no entry on record: {visits.missed_entries}",
    ]
    if world.visitor_limit is some(hours) { missed.push("Visitors' limit in hours: {hours}") }
    expect between(lines, "Entries with", "Days with") == missed
  })
}
