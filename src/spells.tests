// Compares statements on made-up garages with the model in worlds.tests, and with the report.
import random
import server/scenarios { write_file }
import ./tool { output, with_tool }
import ./worlds {
  World, between, dates, day_ticks, everyone, lines_of, names, random_world, ticks_of, time_of,
}

const tick_seconds = 20 * 60

fn time_at(tick: Int) -> Text {
  if tick == 4 * day_ticks { return "2026-03-04 00:00:00" }

  minutes = tick % day_ticks * 20
  "{dates[tick / day_ticks]} {(minutes / 60).zero_pad(2)}:{(minutes % 60).zero_pad(2)}:00"
}

fn section(title: Str, total: Str, header: Str, rows: [Text]) -> List<Text> {
  if rows.is_empty() { return ["{title}: none"] }

  lines: List<Text> = ["{title}: {total}", header]
  lines + rows
}

fn World.spells(self, tenant: Int) -> List<Text> {
  over = ticks_of(1, 3).filter(tick => @extra_cars(tenant, tick) > 0)
  var rows = List<Text>()
  runs = ticks_of(1, 3).chunks_by(tick => (over.has(tick), @spaces[tenant][tick / day_ticks]))
  for run in runs {
    if not over.has(run[0]) { continue }

    times = "{time_at(run[0])} {time_at(run[0] + run.size)} {time_of(run.size)}"
    extra = run.map(tick => @extra_cars(tenant, tick)).max() else panic("no run is empty")
    full = time_of(run.count(tick => @cars(everyone, tick).0 >= @capacity))
    rows.push("{times} {@spaces[tenant][run[0] / day_ticks]} {extra} {full} 0h 00m 00s")
  }

  header = "From Until Length Allotment By up to While full By hand count"
  section("TIME OVER ALLOTMENT", time_of(over.size), header, rows)
}

// The last two sections. `is_over` says whether any second of a tick is in a spell.
fn World.records(self, tenant: Int, is_over: fn(Int) -> Bool) -> List<Text> {
  var stays = List<Text>(), missed = List<Text>()
  for tick in ticks_of(0, 4) {
    for number, card in @cards {
      index = card.records.find_where(record => record.tick == tick) else continue
      if card.holders[tick / day_ticks] != tenant { continue }

      start = "C{number} {time_at(tick)}"
      if not card.records[index].is_in {
        has_entry = card.records.get(index - 1)?.is_in == true
        if not has_entry and tick >= day_ticks { missed.push("{start} entry") }
      } else if card.records.get(index + 1) is some(next) and not next.is_in {
        if ticks_of(1, 3).any(during => tick <= during < next.tick and is_over(during)) {
          stays.push("{start} {time_at(next.tick)} {time_of(next.tick - tick)}")
        }
      } else if tick >= day_ticks {
        missed.push("{start} exit")
      }
    }
  }

  section("STAYS IN THAT TIME", "{stays.size}", "Card In Out Length", stays)
    + section("MISSED RECORDS", "{missed.size}", "Card Recorded Missing", missed)
}

fn World.run(self, options: Str) -> List<Text> { lines_of(output("{@arguments()} {options}")) }

test "a statement is the model's" (seed: u64) with scenarios {
  var rng = random.new(seed)
  world = random_world(edit rng)
  with_tool(() => {
    world.write_files(edit rng)
    warnings = world.run("").filter(line => line.starts_with("Warning"))
    for tenant, name in names {
      var heading: List<Text> = ["STATEMENT FOR {name}, March 2026", "2026-03-01 to 2026-03-03"]
      if world.visitor_limit is some(hours) { heading.push("Visitors' limit in hours: {hours}") }
      records = world.records(tenant, tick => world.extra_cars(tenant, tick) > 0)
      expect world.run("--statement {name}") == heading + warnings + world.spells(tenant) + records
    }
  })
}

// Most of these find every doubtful car, since that's what puts a tenant over.
fn World.write_counts(self, edit rng: random.Rng) {
  rows = List.filled_by(1 + rng.below(6), _ => {
    tick = rng.below(4 * day_ticks)
    most = @cars(everyone, tick).1
    "{time_at(tick)},{[most, most, rng.below(most + 2)][rng.below(3)]}\n"
  })

  write_file("counts", "time,cars\n{rows.join("")}")
}

fn number_in(text: Str) -> Int {
  text.trim_chars(ascii_set("hms")).to_int() else panic("that's a number")
}

fn seconds_of(parts: [Str]) -> Int {
  number_in(parts[0]) * 3600 + number_in(parts[1]) * 60 + number_in(parts[2])
}

// Seconds since the start of day 0.
fn second_at(date: Str, time: Str) -> Int {
  day = dates.find_where(known => known == date) else 4
  day * 86_400 + seconds_of(time.split(':').list())
}

// Reads a spell back from its row.
fn spell_in(row: Str) -> Spell {
  cells = row.words().list()
  period = Period { from: second_at(cells[0], cells[1]), until: second_at(cells[2], cells[3]) }
  expect seconds_of(cells[4..7]) == period.until - period.from
  Spell {
    period,
    allotment: number_in(cells[7]),
    most_cars: number_in(cells[7]) + number_in(cells[8]),
    seconds_while_full: seconds_of(cells[9..12]),
    seconds_by_hand_count: seconds_of(cells[12..15]),
  }
}

fn Spell.seconds_in_tick(self, tick: Int) -> Int {
  max(min(@period.until, (tick + 1) * tick_seconds) - max(@period.from, tick * tick_seconds), 0)
}

// `row` is the tenant's in the report, and `hourly` has its rows of the hourly table.
fn expect_same_figures(over: [Spell], row: Str, hourly: [Text]) {
  expect hourly.map(line => number_in(line.split(',').list()[8])) == List.filled_by(72, hour => {
    over.sum(spell => [0, 1, 2].sum(part => spell.seconds_in_tick(day_ticks + 3 * hour + part)))
  })

  most_extra = over.map(spell => spell.most_cars - spell.allotment).max() else {
    expect row.ends_with(" none")
    return
  }

  cells = row.words().list().last_items(8)
  expect seconds_of(cells[..3]) == over.sum(spell => spell.period.seconds())
  expect seconds_of(cells[3..6]) == over.sum(spell => spell.seconds_while_full)
  expect number_in(cells[7]) == most_extra
}

test "with hand counts, a statement has the report's time over and the stays behind it" (seed: u64)
    with scenarios {
  var rng = random.new(seed)
  world = random_world(edit rng)
  with_tool(() => {
    world.write_files(edit rng)
    world.write_counts(edit rng)
    report = between(world.run("--counts counts"), "Acme", "TYPICAL")
    hourly = world.run("--counts counts --hourly")
    for tenant, name in names {
      lines = world.run("--counts counts --statement {name}")
      rows = between(lines, "TIME OVER", "STAYS").filter(line => line.starts_with("2026"))
      over = rows.map(row => spell_in(row))
      expect_same_figures(over, report[tenant], hourly.filter(line => line.contains(",{name},")))
      for spell in over {
        unexplained = ticks_of(1, 3).filter(tick => world.extra_cars(tenant, tick) <= 0)
        expect spell.seconds_by_hand_count == unexplained.sum(tick => spell.seconds_in_tick(tick))
      }

      records = world.records(tenant, tick => over.any(spell => spell.seconds_in_tick(tick) > 0))
      expect lines.last_items(records.size) == records
    }
  })
}
