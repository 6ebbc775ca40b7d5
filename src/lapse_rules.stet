// What the visitors' limit has to do to the stays, and the condition on which they still match the
// real visits. Only proofs use this module.
import ./lapse { Hours }
import ./parked
import ./period { Period, Second }
import ./stays { Passage, Stay, Whose, are_paired, stands_for }
import ./visits { came_at, is_faithful, is_same_visit, left_at }

// The stay is a visitor's, one of its records was missed, and the other is too far from this
// second.
pub spec fn has_lapsed(stay: Stay, limit: Hours?, second: Second) -> Bool {
  limit is some(hours) and stay.party == :visitors and match stay.kind {
    :complete => false
    :missed_exit => second >= stay.window.from + 3600 * hours
    :missed_entry => second < stay.window.until - 3600 * hours
  }
}

// The stay loses just the seconds at which it has lapsed, and keeps its record.
pub spec fn is_limited(before: Stay, limit: Hours?, after: Stay) -> Bool {
  identical(after, Stay { ..before, window: after.window })
    and after.first_record() == before.first_record()
    and before.window.contains(after.window)
    and every second: Second {
      after.window.has(second)
        == (before.window.has(second) and not has_lapsed(before, limit, second))
    }
    and if limit is none or before.party != :visitors or before.kind == :complete {
      identical(after, before)
    }
}

pub spec fn are_limited(before: [Stay], limit: Hours?, after: [Stay]) -> Bool {
  after.size == before.size
    and every index, stay in before { is_limited(stay, limit, after[index]) }
}

// The first half of rule 13.
pub spec fn leave_no_longer_doubt(all_stays: [Stay], limit: Hours?) -> Bool {
  every stay in all_stays {
    if limit is some(hours) and stay.party == :visitors and stay.kind != :complete {
      stay.window.until - stay.window.from <= 3600 * hours
    }
  }
}

pub spec fn is_only_record(passage: Passage, passages: [Passage]) -> Bool {
  every other in passages {
    other.direction == passage.direction or not is_same_visit(passage, other)
  }
}

// The manager's word is true of this card: no visitor's visit with just one record lasted longer
// than the limit. Nothing is assumed of a tenant's visit, or of one with both its records.
pub spec fn keeps_to(passages: [Passage], limit: Hours?) -> Bool {
  every passage in passages {
    if limit is some(hours) and passage.party == :visitors and is_only_record(passage, passages) {
      left_at(passage) - came_at(passage) <= 3600 * hours
    }
  }
}

// That asks nothing if there's no limit, and lets a visitor with both its records stay for any
// time.
pub proof fn long_stays_are_allowed(passages: [Passage], limit: Hours?) {
  claim keeps_to(passages, none)
  claim if passages is [entry, exit]
      and entry.direction != exit.direction
      and is_same_visit(entry, exit) {
    keeps_to(passages, limit)
  }
}

// The missed passage really happened within the limit of the recorded one.
pub spec fn was_brief(stay: Stay, limit: Hours?) -> Bool {
  if limit is some(hours) and stay.party == :visitors {
    match stay.kind {
      :complete => true
      :missed_exit => stay.missed_at <= stay.window.from + 3600 * hours
      :missed_entry => stay.missed_at >= stay.window.until - 3600 * hours
    }
  }
}

// Any limit that's true of the cards is true of their stays.
pub spec fn were_brief(cards: [List<Passage>], all_stays: [Stay]) -> Bool {
  every limit: Hours? {
    if every passages in cards { is_faithful(passages) and keeps_to(passages, limit) } {
      every stay in all_stays { was_brief(stay, limit) }
    }
  }
}

pub proof fn one_more_card(
  cards: [List<Passage>],
  all_stays: [Stay],
  passages: List<Passage>,
  recorded: Period,
  paired: [Stay],
) {
  require were_brief(cards, all_stays), are_paired(passages, recorded, paired)
  claim were_brief(cards + [passages], all_stays + paired)

  if is_faithful(passages) {
    prove every stay in paired {
      every first in passages {
        if stay.kind != :complete and stands_for(first, stay, passages, recorded) {
          is_only_record(first, passages)
        }
      }
    } by {
      missed_records_are_missing(passages, recorded, stay)
    }
  }
}

// A record that the pairing takes for missed isn't anywhere among the card's records.
proof fn missed_records_are_missing(passages: [Passage], recorded: Period, stay: Stay) {
  require is_faithful(passages)
  claim every first in passages {
    if stay.kind != :complete and stands_for(first, stay, passages, recorded) {
      is_only_record(first, passages)
    }
  }
}

// Whatever the limit, it drops no parked car.
pub proof fn parked_cars_are_kept(
  cards: [List<Passage>],
  before: [Stay],
  limit: Hours?,
  after: [Stay],
) {
  require are_limited(before, limit, after), parked.are_carried(cards, before)
  claim parked.are_carried(cards, after)
}

pub proof fn only_visitors_doubt_is_cut(
  before: [Stay],
  limit: Hours?,
  after: [Stay],
  whose: Whose,
  second: Second,
) {
  require are_limited(before, limit, after)
  claim parked.complete_cars(after, whose, second) == parked.complete_cars(before, whose, second)
  claim if whose is some(:tenant(_)) {
    after.count(stay => stays.is_among(stay.party, whose) and stay.window.has(second))
      == before.count(stay => stays.is_among(stay.party, whose) and stay.window.has(second))
  }
}

// If the limit is true, it drops no car that was really there.
pub proof fn real_cars_are_kept(
  cards: [List<Passage>],
  recorded: Period,
  before: [Stay],
  limit: Hours?,
  after: [Stay],
) {
  require are_limited(before, limit, after)
  require visits.are_matched(cards, recorded, before), were_brief(cards, before)
  claim if every passages in cards { keeps_to(passages, limit) } {
    visits.are_matched(cards, recorded, after)
  }

  if every passages in cards { is_faithful(passages) and keeps_to(passages, limit) } {
    prove every whose: Whose {
      every second: Second {
        visits.cars_there(after, whose, second) == visits.cars_there(before, whose, second)
      }
    }
  }
}
