// Which moments the gate's records reach. Elsewhere a quiet gate looks just like a missing export,
// so a hand count may include cars that have no record.
import ./calendar { Calendar }
import ./period { Second }
import ./stays { Passage }

// There's a record at or before this second, one at or after it, and one on its local day.
pub spec fn is_reached(second: Second, cards: [List<Passage>], local: Calendar) -> Bool {
  has_record(cards, at => at <= second)
    and has_record(cards, at => at >= second)
    and has_record(cards, at => local.date_of(at) == local.date_of(second))
}

spec fn has_record(cards: [List<Passage>], is_wanted: fn(Second) -> Bool) -> Bool {
  any passages in cards {
    any passage in passages { is_wanted(passage.at) }
  }
}
