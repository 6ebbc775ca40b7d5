// Pairs each card's entries and exits into stays.
import ./bounds { Bounds, is_within }
import ./period { Period, Second }

// Entries come first, which is how a card's records in the same second are ordered.
pub type Direction = entry | exit

// Whose car it is. A tenant is known by its position in the list of tenants.
pub type Party = visitors | tenant(Size)

// Whose cars a claim is about: one party's, or everyone's if it's none.
pub type Whose = Party?

pub spec fn is_among(party: Party, whose: Whose) -> Bool { whose is none or whose == party }

// A card is known by its position in the gate's Map, which a u32 always holds. Beside a stay's
// kind, that takes no more room.
pub type CardId = u32

// A card's passage through the gate, and whom the card belonged to at the time.
pub data Passage {
  at: Second,
  direction: Direction,
  party: Party,
  // When this car really left, if this is its entry, or really came, if it's its exit. No code can
  // read this, and claims are proved for every value of it.
  other_end: ProofOnly<Second> = proof_only(0),
}

pub type Kind = complete | missed_exit | missed_entry

// A car's visit. In a complete one, the car was there for all of `window`. After a missed exit, it
// left at some unknown time in the window, and after a missed entry it came at one.
pub data Stay {
  party: Party,
  kind: Kind,
  card: CardId,
  window: Period,
  // When the missed passage really happened. No code can read this, and claims are proved for
  // every value of it, so they cover all that could have happened.
  missed_at: ProofOnly<Second> = proof_only(0),
}

// The time of its entry, or of its exit if the entry was missed.
pub fn Stay.first_record(self) -> Second {
  if @kind == :missed_entry { @window.until } else { @window.from }
}

pub spec fn stays_of_party(stays: [Stay], party: Party) -> [Stay] {
  stays.filter(stay => stay.party == party)
}

pub spec fn was_there(stay: Stay, second: Second) -> Bool {
  stay.window.from <= second < stay.window.until and match stay.kind {
    :complete => true
    :missed_exit => second < stay.missed_at
    :missed_entry => second >= stay.missed_at
  }
}

// The number of cars that were really there, which the program can only put bounds on.
pub spec fn real_cars(stays: [Stay], second: Second) -> Int {
  stays.count(stay => was_there(stay, second))
}

// A stay is open at each second of its window, whether or not its car was there.
pub spec fn open_stays(stays: [Stay], second: Second) -> Int {
  stays.count(stay => stay.window.has(second))
}

// The number of stays that are open both at `at` and throughout the period.
pub spec fn open_at_and_throughout(stays: [Stay], at: Second, period: Period) -> Int {
  stays.count(stay => stay.window.has(at) and stay.window.contains(period))
}

pub spec fn is_complete_at(stay: Stay, second: Second) -> Bool {
  stay.kind == :complete and stay.window.has(second)
}

pub spec fn holds_during(stays: [Stay], period: Period, cars: Bounds) -> Bool {
  every second in period.from..period.until { is_within(real_cars(stays, second), cars) }
}

// A passage's place in the order of its card's records. Repeats of a row have the same place.
pub spec fn rank(passage: Passage) -> Int { 2 * passage.at + Int(passage.direction) }

// `later` is the card's next record after `earlier`, however long after it that is.
pub spec fn are_neighbors(passages: [Passage], earlier: Passage, later: Passage) -> Bool {
  rank(earlier) < rank(later)
    and every other in passages { rank(other) <= rank(earlier) or rank(other) >= rank(later) }
}

// A turn is an entry and an exit of one card at the same recorded time. The car was turned straight
// round, or it left and came straight back, so a turn doesn't show whether it was there.
pub spec fn is_turn(passages: [Passage], passage: Passage) -> Bool {
  any other in passages {
    other.at == passage.at and other.direction != passage.direction
  }
}

// Neither is part of a turn, and the card has only turns between them.
pub spec fn are_neighbors_past_turns(
  passages: [Passage],
  earlier: Passage,
  later: Passage,
) -> Bool {
  earlier.at < later.at
    and not is_turn(passages, earlier)
    and not is_turn(passages, later)
    and every other in passages {
      other.at <= earlier.at or other.at >= later.at or is_turn(passages, other)
    }
}

// The passage is the stay's entry or its exit.
pub spec fn has_record(stay: Stay, passage: Passage) -> Bool {
  match passage.direction {
    :entry => stay.kind != :missed_entry and stay.window.from == passage.at
    :exit => stay.kind != :missed_exit and stay.window.until == passage.at
  }
}

// The card's last record before this passage was at that time.
pub spec fn follows_record_at(passages: [Passage], passage: Passage, at: Second) -> Bool {
  any previous in passages {
    are_neighbors(passages, previous, passage) and previous.at == at
  }
}

// The stay runs from this entry, and is complete if the card's next record is an exit. If not, it
// runs past any turns to the next entry or the end of the records, or to the last turn before an
// exit.
pub spec fn runs_from(stay: Stay, entry: Passage, passages: [Passage], recorded: Period) -> Bool {
  if stay.kind == :complete {
    return any next in passages {
      are_neighbors(passages, entry, next)
        and next.direction == :exit
        and stay.window.until == next.at
    }
  }

  any next in passages {
    are_neighbors_past_turns(passages, entry, next) and match next.direction {
      :entry => stay.window.until == next.at
      :exit => entry.at < stay.window.until and follows_record_at(passages, next, stay.window.until)
    }
  }
    or stay.window.until == recorded.until
      and not is_turn(passages, entry)
      and every other in passages { other.at <= entry.at or is_turn(passages, other) }
}

// The stay runs back from this exit, past any turns, to the previous exit or the start of the
// records, or to the last turn after an entry.
pub spec fn runs_back(stay: Stay, exit: Passage, passages: [Passage], recorded: Period) -> Bool {
  any previous in passages {
    are_neighbors_past_turns(passages, previous, exit) and match previous.direction {
      :entry =>
        previous.at < stay.window.from and follows_record_at(passages, exit, stay.window.from)
      :exit => stay.window.from == previous.at
    }
  }
    or stay.window.from == recorded.from
      and not is_turn(passages, exit)
      and every other in passages { other.at >= exit.at or is_turn(passages, other) }
}

// The passage is the stay's first record, and the records around it bear out the rest.
pub spec fn stands_for(first: Passage, stay: Stay, passages: [Passage], recorded: Period) -> Bool {
  has_record(stay, first)
    and stay.party == first.party
    and stay.missed_at == first.other_end
    and match first.direction {
      :entry => runs_from(stay, first, passages, recorded)
      :exit => stay.kind == :missed_entry and runs_back(stay, first, passages, recorded)
    }
}

// The place of the stay's first record.
pub spec fn first_rank(stay: Stay) -> Int {
  if stay.kind == :missed_entry { 2 * stay.window.until + 1 } else { 2 * stay.window.from }
}

// No stay is made up, no record is dropped, and no stay is listed twice.
pub spec fn are_paired(passages: [Passage], recorded: Period, stays: [Stay]) -> Bool {
  every stay in stays {
    any first in passages { stands_for(first, stay, passages, recorded) }
  }
    and every passage in passages {
      any stay in stays { has_record(stay, passage) }
    }
    and every later in 0..stays.size {
      every earlier in 0..later { first_rank(stays[earlier]) < first_rank(stays[later]) }
    }
}

// Returns one card's stays. `recorded` is all the time that the gate's records cover. Days and
// months play no part, so an entry is paired with the next exit however much later that is.
pub fn pair(card: CardId, passages: [Passage], recorded: Period) -> List<Stay> {
  require passages.all(passage => recorded.has(passage.at))
  claim are_paired(passages, recorded, result)
  claim every stay in result { stay.card == card }

  ordered = in_order(passages)
  var stays = List<Stay>()
  for index in 0..ordered.size {
    invariant every stay in stays {
      any first in passages { stands_for(first, stay, passages, recorded) }
    }

    invariant every done in 0..index {
      any stay in stays { has_record(stay, ordered[done]) }
    }

    // An exit that follows an entry is already in that entry's stay.
    invariant if index < ordered.size and ends_a_stay(ordered, index) {
      any stay in stays { has_record(stay, ordered[index]) }
    }

    invariant every stay in stays { index > 0 and first_rank(stay) <= rank(ordered[index - 1]) }

    if stay_for(card, ordered, index, recorded) is some(stay) {
      proof stay_is_borne_out(ordered, passages, index, recorded, stay)
      stays.push(stay)
    }
  }

  stays
}

spec fn ends_a_stay(ordered: [Passage], index: Int) -> Bool {
  ordered.get(index - 1)?.direction == :entry and ordered.get(index)?.direction == :exit
}

spec fn is_order_of(ordered: [Passage], passages: [Passage]) -> Bool {
  every later in 0..ordered.size {
    every earlier in 0..later { rank(ordered[earlier]) < rank(ordered[later]) }
  }
    and every kept in ordered { passages.has(kept) }
    and every passage in passages {
      any kept in ordered { rank(kept) == rank(passage) }
    }
}

fn in_order(passages: [Passage]) -> List<Passage> {
  claim is_order_of(result, passages)

  // Putting an entry before an exit in the same second can't make a long stay look complete.
  var ordered = passages.sorted_by(passage => (passage.at, Int(passage.direction)))
  proof repeats_are_dropped(ordered)
  ordered.dedup_by(passage => (passage.at, passage.direction))  // Exports that overlap repeat rows.
  ordered
}

proof fn repeats_are_dropped(sorted: [Passage]) {
  require every later in 0..sorted.size {
    every earlier in 0..later { rank(sorted[earlier]) <= rank(sorted[later]) }
  }

  claim is_order_of(sorted.deduped_by(passage => (passage.at, passage.direction)), sorted)

  if sorted.size > 0 { repeats_are_dropped(sorted[..sorted.size - 1]) }
}

proof fn neighbors_in_order(ordered: [Passage], passages: [Passage], index: Int) {
  require is_order_of(ordered, passages), 0 <= index < ordered.size
  claim if index > 0 {
    are_neighbors(passages, ordered[index - 1], ordered[index])
  } else {
    every other in passages { rank(other) >= rank(ordered[index]) }
  }

  claim if index + 1 < ordered.size {
    are_neighbors(passages, ordered[index], ordered[index + 1])
  } else {
    every other in passages { rank(other) <= rank(ordered[index]) }
  }
}

proof fn turns_in_order(ordered: [Passage], passages: [Passage]) {
  require is_order_of(ordered, passages)
  claim every index in 0..ordered.size {
    is_turn(passages, ordered[index]) == is_in_turn(ordered, index)
  }
}

// Between two positions that have only turns between them, the card has no other records.
proof fn only_turns_between(ordered: [Passage], passages: [Passage], before: Int, after: Int) {
  require is_order_of(ordered, passages), -1 <= before < after <= ordered.size
  require every between in before + 1..after { is_in_turn(ordered, between) }
  claim every other in passages {
    before >= 0 and other.at <= ordered[before].at
      or after < ordered.size and other.at >= ordered[after].at
      or is_turn(passages, other)
  }
}

proof fn stay_is_borne_out(
  ordered: [Passage],
  passages: [Passage],
  index: Size,
  recorded: Period,
  stay: Stay,
) {
  require is_order_of(ordered, passages), index < ordered.size
  require identical(stay_for(stay.card, ordered, index, recorded), some(stay))
  claim stands_for(ordered[index], stay, passages, recorded)

  neighbors_in_order(ordered, passages, index)
  turns_in_order(ordered, passages)
  if stay.kind == :missed_exit {
    next = next_past_turns(ordered, index)
    only_turns_between(ordered, passages, index, next)
    prove not is_turn(passages, ordered[index])
    if next < ordered.size {
      neighbors_in_order(ordered, passages, next)
      prove are_neighbors_past_turns(passages, ordered[index], ordered[next])
      prove follows_record_at(passages, ordered[next], ordered[next - 1].at)
    }
  } else if stay.kind == :missed_entry {
    previous = previous_past_turns(ordered, index)
    only_turns_between(ordered, passages, previous, index)
    prove not is_turn(passages, ordered[index])
    if previous >= 0 {
      prove are_neighbors_past_turns(passages, ordered[previous], ordered[index])
      prove follows_record_at(passages, ordered[index], ordered[index - 1].at)
    }
  }
}

// Returns the stay that the passage at this position stands for. An exit that follows an entry has
// none of its own.
fn stay_for(card: CardId, ordered: [Passage], index: Size, recorded: Period) -> Stay? {
  passage = ordered[index]
  (kind, from, until) = match passage.direction {
    :entry if ordered.get(index + 1)?.direction == :exit =>
      (Kind.complete, passage.at, ordered[index + 1].at)
    :entry => (Kind.missed_exit, passage.at, latest_exit(ordered, index) else recorded.until)
    :exit if ordered.get(index - 1)?.direction == :entry => return none
    :exit => (Kind.missed_entry, earliest_entry(ordered, index) else recorded.from, passage.at)
  }

  window = Period { from, until }
  Stay { card, party: passage.party, kind, window, missed_at: passage.other_end }
}

// The latest that a car can have left, if its entry is at this position and its exit was missed.
// If an exit comes next, then from the last turn on the car is in that exit's stay.
fn latest_exit(ordered: [Passage], index: Size) -> Second? {
  next = next_past_turns(ordered, index)
  record = try ordered.get(next)
  if record.direction == :entry { record.at } else { ordered[next - 1].at }
}

// The earliest that a car can have come, if its exit is at this position and its entry was missed.
// If an entry comes before, then up to the last turn the car is in that entry's stay.
fn earliest_entry(ordered: [Passage], index: Size) -> Second? {
  record = try ordered.get(previous_past_turns(ordered, index))
  if record.direction == :exit { record.at } else { ordered[index - 1].at }
}

fn starts_a_turn(ordered: [Passage], index: Int) -> Bool {
  0 <= index < ordered.size - 1 and ordered[index].at == ordered[index + 1].at
}

fn is_in_turn(ordered: [Passage], index: Size) -> Bool {
  starts_a_turn(ordered, index) or starts_a_turn(ordered, index - 1)
}

// The first position after this one that isn't in a turn, which may be just past the end.
fn next_past_turns(ordered: [Passage], index: Size) -> Int {
  require index < ordered.size
  claim index < result <= ordered.size and not is_in_turn(ordered, result)
  claim every between in index + 1..result { is_in_turn(ordered, between) }

  var next = index + 1
  while is_in_turn(ordered, next) { next += 1 }
  next
}

// The last position before this one that isn't in a turn, or else -1.
fn previous_past_turns(ordered: [Passage], index: Size) -> Int {
  claim -1 <= result < index and (result == -1 or not is_in_turn(ordered, result))
  claim every between in result + 1..index { is_in_turn(ordered, between) }

  var previous = index - 1
  while previous >= 0 and is_in_turn(ordered, previous) { previous -= 1 }
  previous
}
