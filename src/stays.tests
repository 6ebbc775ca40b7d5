const day = 86_400
const recorded = Period { from: 0, until: 40 * day }

fn enters(at: Second) -> Passage { Passage { at, direction: :entry, party: :visitors } }

fn leaves(at: Second) -> Passage { Passage { at, direction: :exit, party: :visitors } }

// Each stay's kind, and the two ends of its window.
fn outline(passages: [Passage]) -> List<(Kind, Second, Second)> {
  pair(0, passages, recorded).map(stay => (stay.kind, stay.window.from, stay.window.until))
}

test "a car that's parked for many nights has one stay" {
  expect outline([enters(9), leaves(35 * day)]) == [(:complete, 9, 35 * day)]
}

test "a second entry shows that an exit was missed" {
  expect outline([enters(1), enters(5), leaves(7)]) == [(:missed_exit, 1, 5), (:complete, 5, 7)]
}

test "a second exit shows that an entry was missed" {
  expect outline([enters(1), leaves(5), leaves(7)]) == [(:complete, 1, 5), (:missed_entry, 5, 7)]
}

test "a stay that's open at either end of the records is in doubt up to that end" {
  expect outline([leaves(3), enters(8)]) == [(:missed_entry, 0, 3), (:missed_exit, 8, 40 * day)]
}

test "a car that's turned straight round doesn't complete an earlier stay" {
  expect outline([enters(1), leaves(day), enters(day)])
    == [(:missed_exit, 1, 40 * day), (:complete, day, day)]
}

test "a car that may have left and come straight back is in doubt on both sides" {
  turns = [leaves(5), enters(5), leaves(7), enters(7)]
  (others, doubts) = each(
    ([enters(1), enters(9)], [(Kind.missed_exit, 1, 9), (Kind.missed_exit, 9, 40 * day)]),
    ([leaves(1), leaves(9)], [(Kind.missed_entry, 0, 1), (Kind.missed_entry, 1, 9)]),
    ([enters(1), leaves(9)], [(Kind.missed_exit, 1, 7), (Kind.missed_entry, 7, 9)]),
  )
  expect outline(turns[..] + others).filter(stay => stay.0 != :complete) == doubts
}

// These are the two histories that README.md's conditions leave out, because the records are the
// same as for another.
test "a missed exit and then a missed entry look like one long stay" {
  // The car may have been away from 3 to 7.
  expect outline([enters(1), leaves(9)]) == [(:complete, 1, 9)]
}

test "leaving and coming straight back, with no other record, looks like being turned round" {
  // The car may have been there both before 5 and after it.
  expect outline([leaves(5), enters(5)]) == [(:complete, 5, 5)]
}

test "a stay belongs to whoever held the card at the entry" {
  entry = Passage { at: 1, direction: :entry, party: :tenant(2) }
  expect pair(0, [entry, leaves(5)], recorded).map(stay => stay.party) == [:tenant(2)]
}

test "the order of the rows and repeated rows make no difference" (rows: List<(u8, Bool)>) {
  passages = rows.map(((at, is_in)) => if is_in { enters(at % 8) } else { leaves(at % 8) })
  expect outline(passages.reversed() + passages) == outline(passages)
}

test "a card is never in the garage twice at once" (rows: List<(u8, Bool)>) {
  passages = rows.map(((at, is_in)) => if is_in { enters(at % 8) } else { leaves(at % 8) })
  stays = pair(0, passages, recorded)
  for second in 0..9 { expect stays.count(stay => stay.window.has(second)) <= 1 }
}

// What a car really did at the gate. A history has entries and exits in turn, from an entry.
data Move { at: Second, is_recorded: Bool }

// Each move is at the same recorded time as the one before or later, and is recorded or missed.
fn every_history(size: Int) -> List<List<Move>> {
  var histories: List<List<Move>> = [[]]
  for _ in 0..size {
    histories = histories.flat_map(moves => {
      last = moves.last()?.at else 1
      [(last, true), (last, false), (last + 2, true), (last + 2, false)].map(
        ((at, is_recorded)) => moves + [Move { at, is_recorded }]
      )
    })
  }

  histories
}

// The conditions in README.md: the card never passes the same way twice at one time, and two missed
// moves never follow each other, or have only turns between them.
fn can_be_followed(moves: [Move]) -> Bool {
  telling = moves.filter(move => moves.count(other => other == move and other.is_recorded) < 2)
  moves.all(move => moves.count(other => other.at == move.at) <= 2)
    and List
      .filled_by(telling.size, index => index)
      .all(index => telling[index].is_recorded or telling.get(index + 1)?.is_recorded != false)
}

test "a car is within its figures, whichever of its records share a time" {
  for moves in every_history(each(2, 4, 6)).filter(moves => can_be_followed(moves)) {
    var passages = List<Passage>()
    for index, move in moves {
      passage = if index % 2 == 0 { enters(move.at) } else { leaves(move.at) }
      if move.is_recorded { passages.push(passage) }
    }

    stays = pair(0, passages, recorded)
    for second in 0..15 {
      real = moves.count(move => move.at <= second) % 2
      open = stays.filter(stay => stay.window.has(second))
      expect open.count(stay => stay.kind == :complete) <= real <= open.size <= 1
      if passages.size == moves.size { expect open.size == real }
    }
  }
}
