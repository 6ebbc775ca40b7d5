import ./stays { Kind }

type Small = Int where 0 <= it <= 5
type Owner = Int where 0 <= it <= 2
data Visit { owner: Owner, kind: Kind, from: Small, length: Small }

fn stays_of(visits: [Visit]) -> List<Stay> {
  visits.map(visit => Stay {
    party: if visit.owner == 2 { :visitors } else { :tenant(visit.owner) },
    kind: visit.kind,
    window: Period { from: visit.from, until: visit.from + visit.length },
  })
}

test "without hand counts, tenants and visitors add up to the garage by themselves" (
  visits: List<Visit>,
) {
  occupancy = Occupancy.of(stays_of(visits), [], 2)
  for second in 0..=10 {
    expect occupancy.at(second).unattributed == Unattributed { to_lower: 0, to_upper: 0 }
  }
}

test "what's unattributed only ever tightens the garage's figures" (
  visits: List<Visit>,
  rows: List<(Small, Small)>,
) {
  counts = rows.map(((at, cars)) => Count { at, cars: Bounds.exactly(cars) })
  occupancy = Occupancy.of(stays_of(visits), counts, 2)
  for second in 0..=10 {
    snapshot = occupancy.at(second)
    expect snapshot.unattributed.to_lower >= 0 and snapshot.unattributed.to_upper <= 0
    expect 0 <= snapshot.garage.lower <= snapshot.garage.upper
    expect snapshot.tenants.all(cars => 0 <= cars.lower <= cars.upper)
  }
}

test "a counted car that could be either tenant's is unattributed" {
  visits = [0, 1].map(owner => Visit { owner, kind: :missed_exit, from: 0, length: 5 })
  either = Bounds { lower: 0, upper: 1 }
  expect Occupancy.of(stays_of(visits), [Count { at: 3, cars: Bounds.exactly(1) }], 2).at(3)
    == Snapshot {
      tenants: [either, either],
      visitors: Bounds.exactly(0),
      unattributed: Unattributed { to_lower: 1, to_upper: -1 },
      garage: Bounds.exactly(1),
    }
}
