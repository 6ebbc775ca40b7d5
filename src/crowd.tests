import random
import ./counts { counted, reached }

fn crowd_of(outlines: [(Kind, Second, Second)]) -> Crowd {
  Crowd.of(outlines.map(((kind, from, until)) => Stay {
    card: 0,
    party: :visitors,
    kind,
    window: Period { from, until },
  }))
}

test "a hand count settles how many doubtful cars are left" {
  var crowd = crowd_of([(:complete, 0, 50), (:missed_exit, 0, 99), (:missed_exit, 5, 99)])
  expect crowd.cars_at(60) == Bounds { lower: 0, upper: 2 }
  expect crowd.tighten([counted(20, 2)]).set_aside.is_empty()
  expect crowd.cars_at(10) == Bounds { lower: 2, upper: 3 }
  expect crowd.cars_at(20) == Bounds.exactly(2)
  expect crowd.cars_at(60) == Bounds { lower: 0, upper: 1 }
}

test "a count that the records rule out changes nothing" {
  var crowd = crowd_of([(:complete, 0, 50), (:missed_exit, 0, 99)])
  count = counted(20, each(0, 3))
  allowed = Bounds { lower: 1, upper: 2 }
  expect crowd.tighten([count]).set_aside == [Conflict { count, allowed }]
  expect [10, 20, 30].all(second => crowd.cars_at(second) == allowed)
}

test "of two counts that contradict each other, the later is set aside" {
  var crowd = crowd_of([(:missed_exit, 0, 99)])
  expect crowd.tighten([counted(30, 1), counted(20, 0)]).set_aside
    == [Conflict { count: counted(30, 1), allowed: Bounds.exactly(0) }]
}

fn never_left(party: Party, from: Second) -> Stay {
  Stay { card: 0, party, kind: :missed_exit, window: Period { from, until: 99 } }
}

test "a counted car that could be anyone's isn't pinned on a tenant" {
  var garage = Crowd.of([never_left(:tenant(0), 0), never_left(:visitors, 0)])
  _ = garage.tighten([counted(20, 1)])
  expect garage.cars_at(10).lower == 1
  expect garage.part(:tenant(0)).cars_at(10) == Bounds { lower: 0, upper: 1 }
}

test "it's the tenant's once an earlier count has shown that the other car had gone" {
  var garage = Crowd.of([never_left(:tenant(0), 8), never_left(:visitors, 0)])
  _ = garage.tighten([counted(5, 0), counted(20, 1)])
  expect garage.part(:tenant(0)).cars_at(10) == Bounds.exactly(1)
  expect garage.part(:visitors).cars_at(10) == Bounds.exactly(0)
}

// The model below tries every history of a small garage. A history has, for each stay, the period
// for which its car was really there.
const horizon = 8

fn possible_visits(stay: Stay) -> List<Period> {
  Period { from, until } = stay.window
  match stay.kind {
    :complete => [stay.window]
    :missed_exit =>
      List.filled_by(until - from + 1, length => Period { from, until: from + length })
    :missed_entry =>
      List.filled_by(until - from + 1, length => Period { from: until - length, until })
  }
}

fn every_history(all_stays: [Stay]) -> List<List<Period>> {
  var histories: List<List<Period>> = [[]]
  for stay in all_stays {
    histories = histories.flat_map(history => possible_visits(stay).map(visit => history + [visit]))
  }

  histories
}

fn cars_in(history: [Period], second: Second) -> Int {
  history.count(visit => visit.from <= second < visit.until)
}

fn range_of(numbers: [Int]) -> Bounds {
  Bounds {
    lower: numbers.min() else panic("there's a history"),
    upper: numbers.max() else panic("there's a history"),
  }
}

// The histories that fit the counts that can be true, and the other counts.
fn model(all_stays: [Stay], counts: [Count]) -> (List<List<Period>>, List<Count>) {
  var histories = every_history(all_stays), impossible = List<Count>()
  for count in counts.sorted_by(count => (count.at, count.cars.upper, count.cars.lower)) {
    fitting = histories.filter(
      history => count.cars.lower <= cars_in(history, count.at) <= count.cars.upper
    )
    if fitting.is_empty() { impossible.push(count) } else { histories = fitting }
  }

  (histories, impossible)
}

fn random_stays(edit rng: random.Rng, kinds: [Kind]) -> List<Stay> {
  List.filled_by(1 + rng.below(5), _ => {
    from = rng.below(horizon - 2)
    Stay {
      card: 0,
      party: if rng.below(2) == 0 { :visitors } else { :tenant(0) },
      kind: kinds[rng.below(kinds.size)],
      window: Period { from, until: from + rng.below(horizon - from + 1) },
    }
  })
}

fn random_counts(edit rng: random.Rng) -> List<Count> {
  List.filled_by(rng.below(6), _ => {
    lower = rng.below(3)
    Count { at: rng.below(horizon), cars: Bounds { lower, upper: lower + rng.below(3) / 2 } }
  })
}

test "the garage's figures are the least and the most of all possible histories" (seed: u64) {
  var rng = random.new(seed)
  all_stays = random_stays(edit rng, Kind.all)
  counts = random_counts(edit rng)
  (histories, impossible) = model(all_stays, counts)

  var crowd = Crowd.of(all_stays)
  expect crowd.tighten(counts.map(reached)).set_aside.map(conflict => conflict.count.written)
    == impossible
  for second in 0..=horizon {
    expect crowd.cars_at(second) == range_of(histories.map(history => cars_in(history, second)))
  }
}

// The least and the most of a party's cars at that second, over all the histories.
fn party_range(
  all_stays: [Stay],
  histories: [List<Period>],
  party: Party,
  second: Second,
) -> Bounds {
  range_of(histories.map(history => {
    var cars = 0
    for index, visit in history {
      if all_stays[index].party == party and visit.from <= second < visit.until { cars += 1 }
    }

    cars
  }))
}

test "a party's figures cover all histories, and no more if only exits were missed" (
  seed: u64,
  only_exits: Bool,
) {
  var rng = random.new(seed)
  kinds = Kind.all.filter(kind => not only_exits or kind != :missed_entry)
  all_stays = random_stays(edit rng, kinds)
  counts = random_counts(edit rng)
  (histories, _) = model(all_stays, counts)

  var garage = Crowd.of(all_stays)
  _ = garage.tighten(counts.map(reached))
  for party in [Party.visitors, Party.tenant(0)] {
    tightened = garage.part(party)
    untightened = Crowd.of(all_stays).part(party)
    for second in 0..=horizon {
      cars = tightened.cars_at(second)
      possible = party_range(all_stays, histories, party, second)
      expect cars.lower <= possible.lower and possible.upper <= cars.upper
      expect cars.within(untightened.cars_at(second)) == cars
      if only_exits { expect cars == possible }
    }
  }
}

test "a timeline has each second's figures, in order" (seed: u64) {
  var rng = random.new(seed)
  var garage = Crowd.of(random_stays(edit rng, Kind.all))
  _ = garage.tighten(random_counts(edit rng).map(reached))
  period = Period { from: rng.below(3), until: horizon + 1 - rng.below(3) }
  for crowd in [garage.part(:tenant(0)), garage] {
    var second = period.from
    for span in crowd.timeline(period).spans {
      expect span.period.from == second
      while second < span.period.until {
        expect span.cars == crowd.cars_at(second)
        second += 1
      }
    }

    expect second == period.until
  }
}
