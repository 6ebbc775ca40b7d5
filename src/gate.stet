// Reads what was seen at the garage: the gate's records and the attendants' hand counts.
import ./bounds { Bounds }
import ./calendar { Calendar }
import ./counts { Count }
import ./lapse_rules
import ./leases { Card, Permits }
import ./parked
import ./period { Period, Second }
import ./sheet { Sheet }
import ./stays { CardId, Direction, Passage, Stay }
import ./visits

pub type Gate { by_card: Map<Card, List<Passage>> = Map() }

pub fn Gate.new() -> Gate { Gate {} }

// Adds one file's records. Files and rows may come in any order.
pub fn Gate.read(edit self, text: Str, permits: Permits, local: Calendar) {
  var rows = Sheet.open(text, ["time", "direction", "card"])
  while rows.next() {
    at = rows.time("time", local)
    card = leases.read_card(rows)
    party = permits.holder(card, local.date_of(at))
    @by_card.get_or_insert(card, []).push(Passage { at, direction: read_direction(rows), party })
  }
}

pub fn Gate.card(self, id: CardId) -> read Card { @by_card.key_at(id) }

fn read_direction(rows: Sheet) -> Direction {
  match rows.text("direction").lower_ascii() {
    "in" | "entry" => :entry
    "out" | "exit" => :exit
    else => fail rows.bad_cell("direction", "isn't in or out")
  }
}

// The times of all the records, in no particular order.
pub fn Gate.times(self) -> List<Second> {
  claim every passages in @cards() {
    every passage in passages { result.has(passage.at) }
  }

  claim every second in result {
    any passages in @cards() {
      any passage in passages { passage.at == second }
    }
  }

  var times = List<Second>()
  for _, passages in @by_card {
    for passage in passages { times.push(passage.at) }
  }

  times
}

// Each card's records.
pub spec fn Gate.cards(self) -> [List<Passage>] { @by_card.values() }

// `recorded` has to include all the records' times.
pub fn Gate.stays(self, recorded: Period) -> List<Stay> {
  claim parked.are_carried(@cards(), result) and visits.are_matched(@cards(), recorded, result)
  claim lapse_rules.were_brief(@cards(), result)
  claim every stay in result { recorded.contains(stay.window) }

  var all_stays = List<Stay>()
  var done = 0
  for _, passages in @by_card {
    // A Map's loop has no position of its own, so `done` counts the cards.
    invariant 0 <= done <= @by_card.size and done + _rest.size() == @by_card.size

    // The first claim holds of the cards that are done.
    invariant parked.are_carried(@cards()[..done], all_stays)
      and visits.are_matched(@cards()[..done], recorded, all_stays)

    paired = stays.pair(CardId(done), passages, recorded)
    proof parked.one_more_card(@cards()[..done], all_stays, passages, recorded, paired)
    proof visits.one_more_card(@cards()[..done], all_stays, passages, recorded, paired)
    proof lapse_rules.one_more_card(@cards()[..done], all_stays, passages, recorded, paired)
    all_stays.append(paired)
    done += 1
  }

  all_stays
}

// A count's margin is how many cars it may be off by, either way.
pub fn read_counts(text: Str, local: Calendar) -> List<Count> {
  var rows = Sheet.open(text, ["time", "cars"], optional: ["margin"]), counts = List<Count>()
  while rows.next() {
    at = rows.handwritten_time("time", local)
    cars = rows.number("cars")
    margin = if rows.is_blank("margin") { 0 } else { rows.number("margin") }
    counts.push(Count { at, cars: Bounds { lower: max(cars - margin, 0), upper: cars + margin } })
  }

  counts
}
