const day = 86_400
const recorded = Period { from: 0, until: 40 * day }

fn enters(at: Second) -> Passage { Passage { at, direction: :entry, party: :visitors } }

fn leaves(at: Second) -> Passage { Passage { at, direction: :exit, party: :visitors } }

fn stay(kind: Kind, from: Second, until: Second) -> Stay {
  Stay { party: :visitors, kind, window: Period { from, until } }
}

test "a car that's parked for many nights has one stay" {
  expect pair([enters(9), leaves(35 * day)], recorded) == [stay(:complete, 9, 35 * day)]
}

test "a second entry shows that an exit was missed" {
  expect pair([enters(1), enters(5), leaves(7)], recorded)
    == [stay(:missed_exit, 1, 5), stay(:complete, 5, 7)]
}

test "a second exit shows that an entry was missed" {
  expect pair([enters(1), leaves(5), leaves(7)], recorded)
    == [stay(:complete, 1, 5), stay(:missed_entry, 5, 7)]
}

test "a stay that's open at either end of the records is in doubt up to that end" {
  expect pair([leaves(3), enters(8)], recorded)
    == [stay(:missed_entry, 0, 3), stay(:missed_exit, 8, 40 * day)]
}

test "a car that's turned straight round doesn't complete an earlier stay" {
  expect pair([enters(1), leaves(day), enters(day)], recorded)
    == [stay(:missed_exit, 1, day), stay(:complete, day, day)]
}

test "a stay belongs to whoever held the card at the entry" {
  entry = Passage { at: 1, direction: :entry, party: :tenant(2) }
  expect pair([entry, leaves(5)], recorded).map(each_stay => each_stay.party) == [:tenant(2)]
}

test "the order of the rows and repeated rows make no difference" (rows: List<(u8, Bool)>) {
  passages = rows.map(((at, is_in)) => if is_in { enters(at % 8) } else { leaves(at % 8) })
  expect pair(passages.reversed() + passages, recorded) == pair(passages, recorded)
}

test "a card is never in the garage twice at once" (rows: List<(u8, Bool)>) {
  passages = rows.map(((at, is_in)) => if is_in { enters(at % 8) } else { leaves(at % 8) })
  stays = pair(passages, recorded)
  for second in 0..9 {
    expect stays.count(each_stay => each_stay.window.has(second)) <= 1
  }
}
