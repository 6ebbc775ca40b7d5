import random
import ./counts { Count, counted, reached }
import ./stays { Kind }

type Small = Int where 0 <= it <= 5
type Owner = Int where 0 <= it <= 2
data Visit { owner: Owner, kind: Kind, from: Small, length: Small }

fn stays_of(visits: [Visit]) -> List<Stay> {
  visits.map(visit => Stay {
    card: 0,
    party: if visit.owner == 2 { :visitors } else { :tenant(visit.owner) },
    kind: visit.kind,
    window: Period { from: visit.from, until: visit.from + visit.length },
  })
}

test "without hand counts, tenants and visitors add up to the garage by themselves" (
  visits: List<Visit>,
) {
  occupancy = Occupancy.of(stays_of(visits), [], 2)
  for second in 0..=10 {
    expect occupancy.at(second).unattributed == Unattributed { to_lower: 0, to_upper: 0 }
  }
}

test "what's unattributed only ever tightens the garage's figures" (
  visits: List<Visit>,
  rows: List<(Small, Small)>,
) {
  counts = rows.map(((at, cars)) => counted(at, cars))
  occupancy = Occupancy.of(stays_of(visits), counts, 2)
  for second in 0..=10 {
    snapshot = occupancy.at(second)
    expect snapshot.unattributed.to_lower >= 0 and snapshot.unattributed.to_upper <= 0
    expect 0 <= snapshot.garage.lower <= snapshot.garage.upper
    expect snapshot.tenants.all(cars => 0 <= cars.lower <= cars.upper)
  }
}

test "a counted car that could be either tenant's is unattributed" {
  visits = [0, 1].map(owner => Visit { owner, kind: :missed_exit, from: 0, length: 5 })
  either = Bounds { lower: 0, upper: 1 }
  expect Occupancy.of(stays_of(visits), [counted(3, 1)], 2).at(3) == Snapshot {
    tenants: [either, either],
    visitors: Bounds.exactly(0),
    unattributed: Unattributed { to_lower: 1, to_upper: -1 },
    garage: Bounds.exactly(1),
  }
}

// Too many stays to try every history of. Each count is near what really happened in one history,
// so some are true, some are false but possible, and some can't be true.
fn busy_garage(seed: u64) -> (List<Stay>, List<MarkedCount>) {
  var rng = random.new(seed), all_stays = List<Stay>(), visits = List<Period>()
  for _ in 0..rng.below(30) {
    (from, length) = (rng.below(30), rng.below(30))
    (kind, missed_at) = (Kind.all[rng.below(3)], from + rng.below(length + 1))
    window = Period { from, until: from + length }
    party: Party = if rng.below(3) == 0 { :visitors } else { :tenant(rng.below(2)) }
    all_stays.push(Stay { card: 0, party, kind, window })
    visits.push(match kind {
      :complete => window
      :missed_exit => Period { ..window, until: missed_at }
      :missed_entry => Period { ..window, from: missed_at }
    })
  }

  error = rng.below(4)
  counts = List.filled_by(rng.below(25), _ => {
    at = rng.below(60)
    lower = max(visits.count(visit => visit.has(at)) + rng.below(2 * error + 1) - error, 0)
    reached(Count { at, cars: Bounds { lower, upper: lower + rng.below(4) / 3 } })
  })

  (all_stays, counts)
}

test "a busy garage's figures make sense, whatever is counted" (seed: u64) {
  (all_stays, counts) = busy_garage(seed)
  occupancy = Occupancy.of(all_stays, counts, 2)
  for second in 0..60 {
    Snapshot { tenants, visitors, unattributed, garage } = occupancy.at(second)
    expect unattributed.to_lower >= 0 and unattributed.to_upper <= 0
    expect (tenants + [visitors, garage]).all(cars => cars.lower <= cars.upper)
  }

  for count in occupancy.counts.used.map(used => used.written) {
    cars = occupancy.at(count.at).garage
    expect count.cars.lower <= cars.lower and cars.upper <= count.cars.upper
  }
}

test "the counts that are set aside change nothing, among those that are used" (seed: u64) {
  (all_stays, counts) = busy_garage(seed)
  with_all = Occupancy.of(all_stays, counts, 2)
  with_used = Occupancy.of(all_stays, with_all.counts.used, 2)
  expect with_used.counts.set_aside.is_empty()
  for second in 0..60 { expect with_all.at(second) == with_used.at(second) }
}

test "one more count only tightens the figures, if all are used" (seed: u64) {
  (all_stays, counts) = busy_garage(seed)
  all = Occupancy.of(all_stays, counts, 2)
  var fewer_counts = copy all.counts.used
  if not fewer_counts.is_empty() { fewer_counts.remove(Int(seed % u64(fewer_counts.size))) }
  fewer = Occupancy.of(all_stays, fewer_counts, 2)
  for second in 0..60 {
    (tight, loose) = (all.at(second), fewer.at(second))
    expect tight.garage.within(loose.garage) == tight.garage
    expect tight.visitors.within(loose.visitors) == tight.visitors
    for index, cars in tight.tenants { expect cars.within(loose.tenants[index]) == cars }
  }
}

test "the order of the stays and of the counts makes no difference" (seed: u64) {
  (all_stays, counts) = busy_garage(seed)
  var rng = random.new(seed), shuffled_stays = copy all_stays, shuffled_counts = copy counts
  rng.shuffle(edit shuffled_stays)
  rng.shuffle(edit shuffled_counts)

  one = Occupancy.of(all_stays, counts, 2)
  other = Occupancy.of(shuffled_stays, shuffled_counts, 2)
  expect one.counts == other.counts
  for second in 0..60 { expect one.at(second) == other.at(second) }
}

// A slow model of the tightening, which holds every count against every other. `known` has bounds
// on these stays' cars at the counted seconds.
data PlainCars { kind: Kind, stays: List<Stay>, known: Map<Second, Bounds> = Map() }

fn PlainCars.open_at_both(self, one: Second, other: Second) -> Int {
  @stays.count(stay => stay.kind == @kind and stay.window.has(one) and stay.window.has(other))
}

fn PlainCars.at(self, second: Second) -> Bounds {
  open = @open_at_both(second, second)
  var cars = Bounds { lower: 0, upper: open }
  for at, counted in @known {
    both = @open_at_both(at, second)
    elapsed = if @kind == :missed_exit { second - at } else { at - second }
    if elapsed >= 0 { cars.upper = min(cars.upper, counted.upper + open - both) }
    if elapsed <= 0 {
      cars.lower = max(cars.lower, counted.lower - @open_at_both(at, at) + both)
    }
  }

  cars
}

fn share_plainly(edit one: PlainCars, edit other: PlainCars, totals: Map<Second, Bounds>) {
  loop {
    before = (copy one.known, copy other.known)
    for at, total in totals {
      one.known[at] = one.at(at).within(total.minus(other.at(at)))
      other.known[at] = other.at(at).within(total.minus(one.at(at)))
    }

    if (one.known, other.known) == before { return }
  }
}

fn PlainCars.part(self, party: Party) -> PlainCars {
  var own = PlainCars { kind: @kind, stays: @stays.filter(stay => stay.party == party) }
  var others = PlainCars { kind: @kind, stays: @stays.filter(stay => stay.party != party) }
  share_plainly(edit own, edit others, @known)
  own
}

fn complete_at(all_stays: [Stay], second: Second) -> Bounds {
  Bounds.exactly(all_stays.count(stay => stay.kind == :complete and stay.window.has(second)))
}

fn plain_figures(
  exits: PlainCars,
  entries: PlainCars,
  totals: Map<Second, Bounds>,
  second: Second,
) -> Bounds {
  both = exits.at(second).plus(entries.at(second))
  complete_at(exits.stays, second).plus(both.within(totals.get(second) else both))
}

test "a busy garage's figures and verdicts are the slow model's" (seed: u64) {
  (all_stays, counts) = busy_garage(seed)
  var rng = random.new(seed)
  unreached = Set.of(List.filled_by(rng.below(30), _ => rng.below(60)))
  written = counts.map(count => count.written)
  marked =
    written.map(count => MarkedCount { written: count, is_reached: not unreached.has(count.at) })
  occupancy = Occupancy.of(all_stays, marked, 2)

  var exits = PlainCars { kind: :missed_exit, stays: all_stays }
  var entries = PlainCars { kind: :missed_entry, stays: all_stays }
  var totals = Map<Second, Bounds>(), set_aside = List<(Count, Bounds)>()
  for count in written.sorted_by(count => (count.at, count.cars.upper, count.cars.lower)) {
    allowed = plain_figures(exits, entries, totals, count.at)
    if not allowed.overlaps(count.cars) {
      set_aside.push((count, allowed))
      continue
    }

    least = if unreached.has(count.at) { 0 } else { count.cars.lower }
    total = Bounds { ..count.cars, lower: least }.minus(complete_at(all_stays, count.at))
    totals[count.at] = total.within(totals.get(count.at) else total)
    share_plainly(edit exits, edit entries, totals)
  }

  expect occupancy.counts.set_aside.map(conflict => (conflict.count.written, conflict.allowed))
    == set_aside
  parts = [Party.tenant(0), Party.tenant(1), Party.visitors].map(
    party => (exits.part(party), entries.part(party))
  )
  for second in 0..60 {
    snapshot = occupancy.at(second)
    expect snapshot.garage == plain_figures(exits, entries, totals, second)
    expect snapshot.tenants + [snapshot.visitors]
      == parts.map(part => plain_figures(part.0, part.1, Map(), second))
  }
}
