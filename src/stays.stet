// Pairs each card's entries and exits into stays.
import ./bounds { Bounds, is_within }
import ./period { Period, Second }

// Entries come first, which is how a card's records in the same second are ordered.
pub type Direction = entry | exit

// Whose car it is. A tenant is known by its position in the list of tenants.
pub type Party = visitors | tenant(Size)

// Whose cars a claim is about: one party's, or everyone's if it's none.
pub type Whose = Party?

pub spec fn is_among(party: Party, whose: Whose) -> Bool { whose is none or whose == party }

// A card's passage through the gate, and whom the card belonged to at the time.
pub data Passage {
  at: Second,
  direction: Direction,
  party: Party,
  // When this car really left, if this is its entry, or really came, if it's its exit. No code can
  // read this, and claims are proved for every value of it.
  other_end: ProofOnly<Second> = proof_only(0),
}

pub type Kind = complete | missed_exit | missed_entry

// A car's visit. In a complete one, the car was there for all of `window`. After a missed exit, it
// left at some unknown time in the window, and after a missed entry it came at one.
pub data Stay {
  party: Party,
  kind: Kind,
  window: Period,
  // When the missed passage really happened. No code can read this, and claims are proved for
  // every value of it, so they cover all that could have happened.
  missed_at: ProofOnly<Second> = proof_only(0),
}

pub spec fn was_there(stay: Stay, second: Second) -> Bool {
  stay.window.from <= second < stay.window.until and match stay.kind {
    :complete => true
    :missed_exit => second < stay.missed_at
    :missed_entry => second >= stay.missed_at
  }
}

// The number of cars that were really there, which the program can only put bounds on.
pub spec fn real_cars(stays: [Stay], second: Second) -> Int {
  stays.count(stay => was_there(stay, second))
}

pub spec fn is_complete_at(stay: Stay, second: Second) -> Bool {
  stay.kind == :complete and stay.window.has(second)
}

pub spec fn holds_during(stays: [Stay], period: Period, cars: Bounds) -> Bool {
  every second in period.from..period.until { is_within(real_cars(stays, second), cars) }
}

// A passage's place in the order of its card's records. Repeats of a row have the same place.
pub spec fn rank(passage: Passage) -> Int { 2 * passage.at + Int(passage.direction) }

// `later` is the card's next record after `earlier`, however long after it that is.
pub spec fn are_neighbors(passages: [Passage], earlier: Passage, later: Passage) -> Bool {
  rank(earlier) < rank(later)
    and every other in passages { rank(other) <= rank(earlier) or rank(other) >= rank(later) }
}

// A turn is an entry and an exit of one card at the same recorded time. The car was turned straight
// round, or it left and came straight back, so a turn doesn't show whether it was there.
pub spec fn is_turn(passages: [Passage], passage: Passage) -> Bool {
  any other in passages {
    other.at == passage.at and other.direction != passage.direction
  }
}

// Neither is part of a turn, and the card has only turns between them.
pub spec fn are_neighbors_past_turns(
  passages: [Passage],
  earlier: Passage,
  later: Passage,
) -> Bool {
  earlier.at < later.at
    and not is_turn(passages, earlier)
    and not is_turn(passages, later)
    and every other in passages {
      other.at <= earlier.at or other.at >= later.at or is_turn(passages, other)
    }
}

// The passage is the stay's entry or its exit.
pub spec fn has_record(stay: Stay, passage: Passage) -> Bool {
  match passage.direction {
    :entry => stay.kind != :missed_entry and stay.window.from == passage.at
    :exit => stay.kind != :missed_exit and stay.window.until == passage.at
  }
}

// The stay runs from this entry to the card's next record, and is complete only if that's an exit.
pub spec fn runs_from(stay: Stay, entry: Passage, passages: [Passage], recorded: Period) -> Bool {
  any next in passages {
    are_neighbors(passages, entry, next)
      and stay.window.until == next.at
      and (stay.kind == :complete) == (next.direction == :exit)
  }
    or stay.kind == :missed_exit
      and stay.window.until == recorded.until
      and every other in passages { rank(other) <= rank(entry) }
}

// The stay runs back from this exit to the card's previous record, which isn't an entry.
pub spec fn runs_back(stay: Stay, exit: Passage, passages: [Passage], recorded: Period) -> Bool {
  any previous in passages {
    are_neighbors(passages, previous, exit)
      and stay.window.from == previous.at
      and previous.direction == :exit
  } or stay.window.from == recorded.from and every other in passages { rank(other) >= rank(exit) }
}

// The passage is the stay's first record, and the records around it bear out the rest.
pub spec fn stands_for(first: Passage, stay: Stay, passages: [Passage], recorded: Period) -> Bool {
  has_record(stay, first)
    and stay.party == first.party
    and stay.missed_at == first.other_end
    and match first.direction {
      :entry => runs_from(stay, first, passages, recorded)
      :exit => stay.kind == :missed_entry and runs_back(stay, first, passages, recorded)
    }
}

// The place of the stay's first record.
pub spec fn first_rank(stay: Stay) -> Int {
  if stay.kind == :missed_entry { 2 * stay.window.until + 1 } else { 2 * stay.window.from }
}

// No stay is made up, no record is dropped, and no stay is listed twice.
pub spec fn are_paired(passages: [Passage], recorded: Period, stays: [Stay]) -> Bool {
  every stay in stays {
    any first in passages { stands_for(first, stay, passages, recorded) }
  }
    and every passage in passages {
      any stay in stays { has_record(stay, passage) }
    }
    and every later in 0..stays.size {
      every earlier in 0..later { first_rank(stays[earlier]) < first_rank(stays[later]) }
    }
}

// Returns one card's stays. `recorded` is all the time that the gate's records cover. Days and
// months play no part, so an entry is paired with the next exit however much later that is.
pub fn pair(passages: [Passage], recorded: Period) -> List<Stay> {
  require passages.all(passage => recorded.has(passage.at))
  claim are_paired(passages, recorded, result)

  ordered = in_order(passages)
  var stays = List<Stay>()
  for index, passage in ordered {
    invariant every stay in stays {
      any first in passages { stands_for(first, stay, passages, recorded) }
    }

    invariant every done in 0..index {
      any stay in stays { has_record(stay, ordered[done]) }
    }

    // An exit that follows an entry is already in that entry's stay.
    invariant if index < ordered.size and ends_a_stay(ordered, index) {
      any stay in stays { has_record(stay, ordered[index]) }
    }

    invariant every stay in stays { index > 0 and first_rank(stay) <= rank(ordered[index - 1]) }

    proof neighbors_in_order(ordered, passages, index)
    if stay_for(passage, ordered.get(index - 1), ordered.get(index + 1), recorded) is some(stay) {
      stays.push(stay)
    }
  }

  stays
}

spec fn ends_a_stay(ordered: [Passage], index: Int) -> Bool {
  ordered.get(index - 1)?.direction == :entry and ordered.get(index)?.direction == :exit
}

spec fn is_order_of(ordered: [Passage], passages: [Passage]) -> Bool {
  every later in 0..ordered.size {
    every earlier in 0..later { rank(ordered[earlier]) < rank(ordered[later]) }
  }
    and every kept in ordered { passages.has(kept) }
    and every passage in passages {
      any kept in ordered { rank(kept) == rank(passage) }
    }
}

fn in_order(passages: [Passage]) -> List<Passage> {
  claim is_order_of(result, passages)

  // Putting an entry before an exit in the same second can't make a long stay look complete.
  var ordered = passages.sorted_by(passage => (passage.at, Int(passage.direction)))
  proof repeats_are_dropped(ordered)
  ordered.dedup_by(passage => (passage.at, passage.direction))  // Exports that overlap repeat rows.
  ordered
}

proof fn repeats_are_dropped(sorted: [Passage]) {
  require every later in 0..sorted.size {
    every earlier in 0..later { rank(sorted[earlier]) <= rank(sorted[later]) }
  }

  claim is_order_of(sorted.deduped_by(passage => (passage.at, passage.direction)), sorted)

  if sorted.size > 0 { repeats_are_dropped(sorted[..sorted.size - 1]) }
}

proof fn neighbors_in_order(ordered: [Passage], passages: [Passage], index: Int) {
  require is_order_of(ordered, passages), 0 <= index < ordered.size
  claim if index > 0 {
    are_neighbors(passages, ordered[index - 1], ordered[index])
  } else {
    every other in passages { rank(other) >= rank(ordered[index]) }
  }

  claim if index + 1 < ordered.size {
    are_neighbors(passages, ordered[index], ordered[index + 1])
  } else {
    every other in passages { rank(other) <= rank(ordered[index]) }
  }
}

// Returns the stay that a passage stands for, given the card's passages on either side of it. An
// exit that follows an entry has none of its own.
fn stay_for(passage: Passage, previous: Passage?, next: Passage?, recorded: Period) -> Stay? {
  match passage.direction {
    :entry => {
      kind: Kind = if next?.direction == :exit { :complete } else { :missed_exit }
      window = Period { from: passage.at, until: next?.at else recorded.until }
      Stay { party: passage.party, kind, window, missed_at: passage.other_end }
    }
    :exit if previous?.direction == :entry => none
    :exit => {
      window = Period { from: previous?.at else recorded.from, until: passage.at }
      Stay { party: passage.party, kind: :missed_entry, window, missed_at: passage.other_end }
    }
  }
}
