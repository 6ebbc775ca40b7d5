// Which moments the gate's records reach. Elsewhere a quiet gate looks just like a missing export,
// so a hand count may include cars that have no record.
import ./calendar { Calendar }
import ./counts { Count, MarkedCount }
import ./gate { Gate }
import ./period { Second }
import ./stays { Passage }
import ./times { Times }

// There's a record at or before this second, one at or after it, and one on its local day.
pub spec fn is_reached(second: Second, cards: [List<Passage>], local: Calendar) -> Bool {
  has_record(cards, at => at <= second)
    and has_record(cards, at => at >= second)
    and has_record(cards, at => local.is_on_day_of(at, second))
}

spec fn has_record(cards: [List<Passage>], is_wanted: fn(Second) -> Bool) -> Bool {
  any passages in cards {
    any passage in passages { is_wanted(passage.at) }
  }
}

pub spec fn marked(counts: [Count], cards: [List<Passage>], local: Calendar) -> [MarkedCount] {
  counts.map(written => MarkedCount { written, is_reached: is_reached(written.at, cards, local) })
}

// Marks each count with whether the records reach it.
pub fn mark(counts: [Count], gate: Gate, local: Calendar) -> List<MarkedCount> {
  claim identical(result, marked(counts, gate.cards(), local))

  if counts.is_empty() { return [] }

  records = Times.of(gate.times())
  counts.map(written => MarkedCount { written, is_reached: reaches(records, written.at, local) })
}

fn reaches(records: Times, second: Second, local: Calendar) -> Bool {
  claim result
    == (any at in records.seconds { at <= second }
      and any at in records.seconds { at >= second }
      and any at in records.seconds { local.is_on_day_of(at, second) })

  records.count_through(second) > 0
    and records.count_through(second - 1) < records.seconds.size
    and records.has_any_in(local.day(local.date_of(second)))
}
