// Which moments the gate's records reach. Elsewhere a quiet gate looks just like a missing export,
// so a hand count may include cars that have no record.
import ./calendar { Calendar }
import ./gate { Gate }
import ./period { Second }
import ./stays { Passage }
import ./times { Times }

// There's a record at or before this second, one at or after it, and one on its local day.
pub spec fn is_reached(second: Second, cards: [List<Passage>], local: Calendar) -> Bool {
  has_record(cards, at => at <= second)
    and has_record(cards, at => at >= second)
    and has_record(cards, at => local.is_on_day_of(at, second))
}

spec fn has_record(cards: [List<Passage>], is_wanted: fn(Second) -> Bool) -> Bool {
  any passages in cards {
    any passage in passages { is_wanted(passage.at) }
  }
}

// Returns those of the seconds that the records don't reach.
pub fn unreached(seconds: [Second], gate: Gate, local: Calendar) -> Set<Second> {
  claim every second in seconds {
    result.has(second) != is_reached(second, gate.cards(), local)
  }

  if seconds.is_empty() { return Set() }

  records = Times.of(gate.times())
  Set.of(seconds.filter(second => not reaches(records, second, local)))
}

fn reaches(records: Times, second: Second, local: Calendar) -> Bool {
  claim result
    == (any at in records.seconds { at <= second }
      and any at in records.seconds { at >= second }
      and any at in records.seconds { local.is_on_day_of(at, second) })

  records.count_through(second) > 0
    and records.count_through(second - 1) < records.seconds.size
    and records.has_any_in(local.day(local.date_of(second)))
}
