// The visits that cars really made, which the gate's records show only in part, and the conditions
// on which the stays match them. Only proofs use this module.
import ./parked { repeats_agree }
import ./period { Period, Second }
import ./stays {
  Passage, Stay, Whose, are_neighbors, are_neighbors_past_turns, are_paired, is_among, is_turn,
  was_there,
}

pub spec fn came_at(passage: Passage) -> Second {
  if passage.direction == :entry { passage.at } else { passage.other_end }
}

pub spec fn left_at(passage: Passage) -> Second {
  if passage.direction == :exit { passage.at } else { passage.other_end }
}

pub spec fn is_same_visit(one: Passage, other: Passage) -> Bool {
  came_at(one) == came_at(other) and left_at(one) == left_at(other)
}

// A card is one car at a time, and never passes the same way twice at one recorded time. A turn
// counts as a visit of no length. If it's inside another visit, the car left and came straight
// back.
pub spec fn visits_are_apart(passages: [Passage]) -> Bool {
  every one in passages {
    came_at(one) <= left_at(one)
      and (not is_turn(passages, one) or came_at(one) == left_at(one))
      and every other in passages {
        is_same_visit(one, other)
          or stays.rank(one) != stays.rank(other)
            and (left_at(one) <= came_at(other)
              or left_at(other) <= came_at(one)
              or is_turn(passages, one)
              or is_turn(passages, other))
      }
  }
}

// No missed exit is followed by a missed entry, which would look like one long stay. If an entry
// and an exit have turns between them, they count as two visits, on either side of the last turn.
// Both visits reach that turn if the car left and came straight back.
pub spec fn hides_no_absence(passages: [Passage]) -> Bool {
  every entry in passages {
    every exit in passages {
      if entry.direction == :entry and exit.direction == :exit {
        if are_neighbors(passages, entry, exit) {
          is_same_visit(entry, exit)
        } else if are_neighbors_past_turns(passages, entry, exit) {
          every turn in passages {
            if are_neighbors(passages, turn, exit) { left_at(entry) <= turn.at <= came_at(exit) }
          }
        } else {
          true
        }
      }
    }
  }
}

// All that's assumed of a card, apart from that each of its visits left at least one record.
pub spec fn is_faithful(passages: [Passage]) -> Bool {
  visits_are_apart(passages) and hides_no_absence(passages) and repeats_agree(passages)
}

// A visit belongs to whoever held the card at its first record.
pub spec fn is_first_record(passage: Passage, passages: [Passage]) -> Bool {
  passage.direction == :entry or every other in passages {
    other.direction == :exit or not is_same_visit(passage, other)
  }
}

pub spec fn is_inside(passages: [Passage], whose: Whose, second: Second) -> Bool {
  any passage in passages {
    came_at(passage) <= second < left_at(passage)
      and is_first_record(passage, passages)
      and is_among(passage.party, whose)
  }
}

// The conditions let the gate miss an entry or an exit, whenever it really happened. If they ruled
// that out, the rules would be proved of no real garage.
pub proof fn missed_records_are_allowed(passages: [Passage], second: Second) {
  require passages.size == 4

  spec (unopened, entry, exit, unclosed) = (passages[0], passages[1], passages[2], passages[3])

  require unopened.direction == :exit, entry.direction == :entry
  require exit.direction == :exit, unclosed.direction == :entry
  require unopened.other_end
    <= unopened.at
    < entry.at
    <= exit.at
    < unclosed.at
    <= unclosed.other_end
  require entry.other_end == exit.at, exit.other_end == entry.at

  claim is_faithful(passages)
  claim is_inside(passages, none, second)
    == (unopened.other_end <= second < unopened.at
      or entry.at <= second < exit.at
      or unclosed.at <= second < unclosed.other_end)
}

// They also let a parked car leave and come straight back, and then it's still there.
pub proof fn coming_straight_back_is_allowed(passages: [Passage], second: Second) {
  require passages.size == 3

  spec (entry, leaving, returning) = (passages[0], passages[1], passages[2])

  require entry.direction == :entry, leaving.direction == :exit, returning.direction == :entry
  require entry.at < leaving.at < entry.other_end, returning.at == leaving.at
  require leaving.other_end == leaving.at, returning.other_end == leaving.at

  claim is_faithful(passages)
  claim is_inside(passages, none, second) == (entry.at <= second < entry.other_end)
}

// The number of cars that were really in the garage. Stays and pairing play no part in this.
pub spec fn cars_inside(cards: [List<Passage>], whose: Whose, second: Second) -> Int {
  cards.count(passages => is_inside(passages, whose, second))
}

pub spec fn cars_there(stays: [Stay], whose: Whose, second: Second) -> Int {
  stays.count(stay => is_among(stay.party, whose) and was_there(stay, second))
}

// At every recorded second, the stays have just the cars that were really in the garage.
pub spec fn are_matched(cards: [List<Passage>], recorded: Period, stays: [Stay]) -> Bool {
  if every passages in cards { is_faithful(passages) } {
    every whose: Whose {
      every second in recorded.from..recorded.until {
        cars_there(stays, whose, second) == cars_inside(cards, whose, second)
      }
    }
  }
}

pub proof fn one_more_card(
  cards: [List<Passage>],
  stays: [Stay],
  passages: List<Passage>,
  recorded: Period,
  paired: [Stay],
) {
  require are_matched(cards, recorded, stays), are_paired(passages, recorded, paired)
  claim are_matched(cards + [passages], recorded, stays + paired)

  if every card in cards + [passages] { is_faithful(card) } {
    prove every whose: Whose {
      every second in recorded.from..recorded.until {
        cars_there(stays + paired, whose, second) == cars_inside(cards + [passages], whose, second)
      }
    } by {
      stays_match_visits(passages, recorded, paired, whose, second)
    }
  }
}

proof fn stays_match_visits(
  passages: [Passage],
  recorded: Period,
  stays: [Stay],
  whose: Whose,
  second: Second,
) {
  require are_paired(passages, recorded, stays), is_faithful(passages), recorded.has(second)
  claim cars_there(stays, whose, second) == Int(is_inside(passages, whose, second))

  parked.stays_never_overlap(passages, recorded, stays, second)
  prove cars_there(stays, whose, second) <= 1
  prove every stay in stays {
    if is_among(stay.party, whose) and was_there(stay, second) {
      is_inside(passages, whose, second)
    }
  }

  prove if is_inside(passages, whose, second) {
    any stay in stays { is_among(stay.party, whose) and was_there(stay, second) }
  }
}
