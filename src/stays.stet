// Pairs each card's entries and exits into stays.
import ./bounds { Bounds, is_within }
import ./period { Period, Second }

// Entries come first, which is how a card's records in the same second are ordered.
pub type Direction = entry | exit

// Whose car it is. A tenant is known by its position in the list of tenants.
pub type Party = visitors | tenant(Size)

// A card's passage through the gate, and whom the card belonged to at the time.
pub data Passage { at: Second, direction: Direction, party: Party }

pub type Kind = complete | missed_exit | missed_entry

// A car's visit. In a complete one, the car was there for all of `window`. After a missed exit, it
// left at some unknown time in the window, and after a missed entry it came at one.
pub data Stay {
  party: Party,
  kind: Kind,
  window: Period,
  // When the missed passage really happened. No code can read this, and claims are proved for
  // every value of it, so they cover all that could have happened.
  missed_at: ProofOnly<Second> = proof_only(0),
}

pub spec fn was_there(stay: Stay, second: Second) -> Bool {
  stay.window.from <= second < stay.window.until and match stay.kind {
    :complete => true
    :missed_exit => second < stay.missed_at
    :missed_entry => second >= stay.missed_at
  }
}

// The number of cars that were really there, which the program can only put bounds on.
pub spec fn real_cars(stays: [Stay], second: Second) -> Int {
  stays.count(stay => was_there(stay, second))
}

pub spec fn holds_during(stays: [Stay], period: Period, cars: Bounds) -> Bool {
  every second in period.from..period.until { is_within(real_cars(stays, second), cars) }
}

// Returns one card's stays. `recorded` is all the time that the gate's records cover. Days and
// months play no part, so an entry is paired with the next exit however much later that is.
pub fn pair(passages: [Passage], recorded: Period) -> List<Stay> {
  // Putting an entry before an exit in the same second can't make a long stay look complete.
  var ordered = passages.sorted_by(passage => (passage.at, Int(passage.direction)))
  ordered.dedup()  // Exports that overlap repeat their rows.

  var stays = List<Stay>()
  for index, passage in ordered {
    if stay_for(passage, ordered.get(index - 1), ordered.get(index + 1), recorded) is some(stay) {
      stays.push(stay)
    }
  }

  stays
}

// Returns the stay that a passage stands for, given the card's passages on either side of it. An
// exit that follows an entry has none of its own.
fn stay_for(passage: Passage, previous: Passage?, next: Passage?, recorded: Period) -> Stay? {
  match passage.direction {
    :entry => {
      kind: Kind = if next?.direction == :exit { :complete } else { :missed_exit }
      window = Period { from: passage.at, until: next?.at else recorded.until }
      Stay { party: passage.party, kind, window }
    }
    :exit if previous?.direction == :entry => none
    :exit => {
      window = Period { from: previous?.at else recorded.from, until: passage.at }
      Stay { party: passage.party, kind: :missed_entry, window }
    }
  }
}
