// Made-up garages, and a plain model of their cars. The model looks at one moment at a time, and
// shares no code with the program.
import random
import server/scenarios { write_file }
import ./tool { march }

// Time goes in ticks of 20 minutes. Day 0 is Saturday 28 February, and days 1 to 3 are reported.
pub const hour_ticks = 3
pub const day_ticks = 72
pub const dates: List<Text> = ["2026-02-28", "2026-03-01", "2026-03-02", "2026-03-03"]
pub const names: List<Text> = ["Acme", "Birch"]
pub const visitors = 2

pub data Record { tick: Int, is_in: Bool }

// Its holder on each day is a tenant's position, or `visitors`.
pub data Card { holders: List<Int>, records: List<Record> }

// `spaces` has each tenant's allotment on each day. `visitor_limit` is in hours.
pub data World { capacity: Int, spaces: List<List<Int>>, cards: List<Card>, visitor_limit: Int? }

// Records may follow each other in any way, so entries and exits are missed in every combination.
fn random_card(edit rng: random.Rng) -> Card {
  (before, after, handed_over) = (rng.below(3), rng.below(3), rng.below(8))
  longest = [4, 30, 120][rng.below(3)]
  var records = List<Record>(), tick = rng.below(day_ticks), is_in = true
  while tick < 4 * day_ticks and records.size < 20 {
    if rng.below(6) > 0 { records.push(Record { tick, is_in }) }
    tick += 1 + rng.below(longest)
    is_in = not is_in
  }

  Card {
    holders: List.filled_by(4, day => if day < handed_over { before } else { after }),
    records,
  }
}

pub fn random_world(edit rng: random.Rng) -> World {
  var cards = List.filled_by(rng.below(10), _ => random_card(edit rng))

  // This visitor makes the records cover all four days.
  last = 3 * day_ticks
  records = [(0, true), (1, false), (last, true), (last + 1, false)]
  cards.push(Card {
    holders: List.filled(4, visitors),
    records: records.map(((tick, is_in)) => Record { tick, is_in }),
  })

  spaces = List.filled_by(2, _ => List.filled_by(4, _ => rng.below(3)))
  capacity = 1 + rng.below(5)
  hours = 1 + rng.below([4, 40][rng.below(2)])
  World { capacity, spaces, cards, visitor_limit: if rng.below(2) == 0 { hours } else { none } }
}

pub fn World.arguments(self) -> Text {
  limit = @visitor_limit.map(hours => " --visitor-limit {hours}") else ""
  "{march(@capacity)}{limit}"
}

pub fn World.write_files(self, edit rng: random.Rng) {
  var rows = List<Text>(), permits = "card,tenant,from,to\n", allotments = "tenant,spaces,from,to\n"
  for number, card in @cards {
    for record in card.records {
      minutes = record.tick % day_ticks * 20
      time =
        "{dates[record.tick / day_ticks]} {(minutes / 60).zero_pad(2)}:{(minutes % 60).zero_pad(2)}"
      row = "{time},{if record.is_in { "in" } else { "out" }},C{number}\n"
      rows.grow_by(1 + rng.below(4) / 3, row)
    }

    for day, holder in card.holders {
      if holder != visitors {
        permits.add("c{number},{names[holder]},{dates[day]},{dates[day]}\n")
      }
    }
  }

  for tenant, name in names {
    for day, date in dates {
      allotments.add("{name},{@spaces[tenant][day]},{date},{date}\n")
    }
  }

  rng.shuffle(edit rows)
  write_file("gate", "time,direction,card\n{rows.join("")}")
  write_file("permits", permits)
  write_file("allotments", allotments)
}

// The least and the most cars of these holders that can have been there.
pub fn World.cars(self, holders: [Int], tick: Int) -> (Int, Int) {
  var least = 0, most = 0
  for card in @cards {
    came = card.records.last_where(record => record.tick <= tick)
    left = card.records.first_where(record => record.tick > tick)
    (has_entry, has_exit) = (came?.is_in == true, left?.is_in == false)
    if not has_entry and not has_exit { continue }

    first = (if has_entry { came?.tick } else { left?.tick }) else panic("there's a record")
    holder = card.holders[first / day_ticks]
    if holder == visitors and @visitor_limit is some(hours) {
      if not has_exit and tick >= first + hours * hour_ticks { continue }
      if not has_entry and tick < first - hours * hour_ticks { continue }
    }

    if holders.has(holder) {
      most += 1
      if has_entry and has_exit { least += 1 }
    }
  }

  (least, most)
}

pub const everyone = [0, 1, visitors]

pub fn ticks_of(first_day: Int, days: Int) -> List<Int> {
  List.filled_by(days * day_ticks, index => first_day * day_ticks + index)
}

pub fn time_of(ticks: Int) -> Text { "{ticks / 3}h {["00", "20", "40"][ticks % 3]}m 00s" }

pub fn World.extra_cars(self, tenant: Int, tick: Int) -> Int {
  @cars([tenant], tick).0 - @spaces[tenant][tick / day_ticks]
}

// The report's lines, without their padding, and without the blank ones.
pub fn lines_of(report: Str) -> List<Text> {
  report.lines().map(line => line.words().list().join(" ")).filter(line => not line.is_empty())
}

// The lines from the first that starts with `first`, up to the next that starts with `end`.
pub fn between(lines: [Text], first: Str, end: Str) -> List<Text> {
  from = lines.find_where(line => line.starts_with(first)) else panic("there's no {first}")
  size = lines[from..].find_where(line => line.starts_with(end)) else panic("there's no {end}")
  copy lines[from..from + size]
}
