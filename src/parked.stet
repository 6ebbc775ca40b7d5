// The overnight carry, stated from a card's records alone. Only proofs use this module.
import ./period { Period, Second }
import ./stays {
  Passage, Stay, Whose, are_neighbors, are_paired, is_among, is_complete_at, open_stays, rank,
}

// A card is never in the garage twice at once.
pub proof fn stays_never_overlap(
  passages: [Passage],
  recorded: Period,
  stays: [Stay],
  second: Second,
) {
  require are_paired(passages, recorded, stays)
  claim open_stays(stays, second) <= 1

  prove every later in 0..stays.size {
    every earlier in 0..later {
      not (stays[earlier].window.has(second) and stays[later].window.has(second))
    }
  }
}

// The card came in at or before this second, and its next record is an exit after it. Any number of
// nights may lie between the two.
pub spec fn is_parked(passages: [Passage], whose: Whose, second: Second) -> Bool {
  any entry in passages {
    entry.direction == :entry and is_among(entry.party, whose) and any exit in passages {
      exit.direction == :exit
        and are_neighbors(passages, entry, exit)
        and entry.at <= second < exit.at
    }
  }
}

// Repeats of a row are the same party's, since that goes by the card and the day.
pub spec fn repeats_agree(passages: [Passage]) -> Bool {
  every one in passages {
    every other in passages { rank(one) != rank(other) or one.party == other.party }
  }
}

// A card has one complete stay while it's parked, and none otherwise.
pub proof fn parked_cars_are_carried(
  passages: [Passage],
  recorded: Period,
  stays: [Stay],
  whose: Whose,
  second: Second,
) {
  require are_paired(passages, recorded, stays), repeats_agree(passages)
  claim complete_cars(stays, whose, second) == Int(is_parked(passages, whose, second))

  stays_never_overlap(passages, recorded, stays, second)

  // The entry of a parked car is in some stay, which runs to the card's next record.
  prove if is_parked(passages, whose, second) {
    any stay in stays { is_among(stay.party, whose) and is_complete_at(stay, second) }
  }
}

pub spec fn parked_cars(cards: [List<Passage>], whose: Whose, second: Second) -> Int {
  cards.count(passages => is_parked(passages, whose, second))
}

pub spec fn complete_cars(stays: [Stay], whose: Whose, second: Second) -> Int {
  stays.count(stay => is_among(stay.party, whose) and is_complete_at(stay, second))
}

// At every second, each party has a complete stay for each of its parked cars, and no others.
pub spec fn are_carried(cards: [List<Passage>], stays: [Stay]) -> Bool {
  if every passages in cards { repeats_agree(passages) } {
    every whose: Whose {
      every second: Second {
        complete_cars(stays, whose, second) == parked_cars(cards, whose, second)
      }
    }
  }
}

pub proof fn one_more_card(
  cards: [List<Passage>],
  stays: [Stay],
  passages: List<Passage>,
  recorded: Period,
  paired: [Stay],
) {
  require are_carried(cards, stays), are_paired(passages, recorded, paired)
  claim are_carried(cards + [passages], stays + paired)

  if every card in cards + [passages] { repeats_agree(card) } {
    prove every whose: Whose {
      every second: Second {
        complete_cars(stays + paired, whose, second)
          == parked_cars(cards + [passages], whose, second)
      }
    } by {
      parked_cars_are_carried(passages, recorded, paired, whose, second)
    }
  }
}
