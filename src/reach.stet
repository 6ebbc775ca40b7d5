// Which moments the gate's records reach. Elsewhere a quiet gate looks just like a missing export,
// so a hand count may include cars that have no record.
import time { Date }
import ./calendar { Calendar }
import ./counts { Count, MarkedCount }
import ./gate { Gate }
import ./period { Second }
import ./stays { Passage }
import ./times { Times }

// There's a record at or before this second, one at or after it, and one on its local day.
pub spec fn is_reached(second: Second, cards: [List<Passage>], local: Calendar) -> Bool {
  has_record(cards, at => at <= second)
    and has_record(cards, at => at >= second)
    and has_record(cards, at => local.is_on_day_of(at, second))
}

pub spec fn has_record_on(date: Date, cards: [List<Passage>], local: Calendar) -> Bool {
  day = local.day(date)
  has_record(cards, at => day.has(at))
}

spec fn has_record(cards: [List<Passage>], is_wanted: fn(Second) -> Bool) -> Bool {
  any passages in cards {
    any passage in passages { is_wanted(passage.at) }
  }
}

// The marked counts are just those that were written, and each has the right mark.
pub spec fn are_marked(
  written: [Count],
  marked: [MarkedCount],
  cards: [List<Passage>],
  local: Calendar,
) -> Bool {
  is_permutation(marked.map(count => count.written), written) and every count in marked {
    count.is_reached == is_reached(count.written.at, cards, local)
  }
}

// These are the times of all the cards' records, and no others.
pub spec fn are_times_of(times: [Second], cards: [List<Passage>]) -> Bool {
  every passages in cards {
    every passage in passages { times.has(passage.at) }
  } and every second in times { has_record(cards, at => at == second) }
}

// The records' times in order, so that a day or a moment is quick to look up.
pub type Reach { pub readonly cards: ProofOnly<List<List<Passage>>>, records: Times }
  claim are_times_of(@records.seconds, @cards)

// This takes the times, since its caller has already gathered them.
pub fn Reach.of(gate: Gate, take times: List<Second>) -> Reach {
  proved require are_times_of(times, gate.cards())
  claim identical(result.cards, gate.cards())

  Reach { cards: proof_only(gate.cards()), records: Times.of(times) }
}

// Whether the day has no record. The garage may have been shut, or an export may be missing.
pub fn Reach.is_silent(self, date: Date, local: Calendar) -> Bool {
  claim result == not has_record_on(date, @cards, local)

  not @records.has_any_in(local.day(date))
}

fn Reach.has(self, second: Second, local: Calendar) -> Bool {
  claim result == is_reached(second, @cards, local)

  @spans(second) and not @is_silent(local.date_of(second), local)
}

// Whether that's between the first record's second and the last one's, both included.
fn Reach.spans(self, second: Second) -> Bool {
  claim result
    == (has_record(@cards, at => at <= second) and has_record(@cards, at => at >= second))

  @records.count_through(second) > 0 and @records.count_through(second - 1) < @records.seconds.size
}

// Marks each count with whether the records reach it.
pub fn Reach.mark(self, counts: [Count], local: Calendar) -> List<MarkedCount> {
  claim are_marked(counts, result, @cards, local)

  counts.map(written => MarkedCount { written, is_reached: @has(written.at, local) })
}
