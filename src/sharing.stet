// Shares hand counts between two sets of doubtful cars that were counted together: the garage's
// missed exits and its missed entries, or one party's cars and everyone else's.
import ./bounds { is_within }
import ./counts { Count }
import ./doubtful { Doubtful }
import ./period { Second }
import ./stays { Party, Stay, real_cars }
import ./sweep { Sweep }

// The count holds for these two sets of cars together.
pub spec fn is_total_of(total: Count, one: [Stay], other: [Stay]) -> Bool {
  is_within(real_cars(one, total.at) + real_cars(other, total.at), total.cars)
}

// The sweeps of two sets of cars that were counted together.
pub data Sweeps { one: Sweep, other: Sweep }

pub spec fn Sweeps.are_of(self, one: Doubtful, other: Doubtful) -> Bool {
  identical(@one.stays, one.stays) and identical(@other.stays, other.stays)
}

pub spec fn Sweeps.are_right(self) -> Bool { @one.is_right() and @other.is_right() }

fn Sweeps.turn(edit self) {
  @one.turn()
  @other.turn()
}

// Tells each of two sets of cars what a count of both means for it: its cars are the total less
// the other's. Returns whether that was news to either.
pub fn share(edit one: Doubtful, edit other: Doubtful, edit sweeps: Sweeps, total: Count) -> Bool {
  proved require sweeps.are_of(one, other)
  claim sweeps.are_of(one, other)
  claim identical(one.stays, old one.stays) and identical(other.stays, old other.stays)
  claim if (old one).is_right()
      and (old other).is_right()
      and (old sweeps).are_right()
      and is_total_of(total, one.stays, other.stays) {
    one.is_right() and other.is_right() and sweeps.are_right()
  }

  claim one.is_counted_at(total.at) and one.remembers(old one)

  ones = one.sweep_to(edit sweeps.one, total.at)
  others = other.sweep_to(edit sweeps.other, total.at)
  if not ones.plus(others).overlaps(total.cars) { panic("a count that can't be true was used") }

  is_news_to_one = one.learn_along(edit sweeps.one, total.at, ones.within(total.cars.minus(others)))
  is_news_to_other =
    other.learn_along(edit sweeps.other, total.at, others.within(total.cars.minus(ones)))
  is_news_to_one or is_news_to_other
}

// Shares out the totals, which are in order of time, until they show nothing more. What one count
// shows can sharpen an earlier or a later one, so this sweeps both ways. It ends because all news
// narrows some bounds.
pub fn settle(edit one: Doubtful, edit other: Doubtful, totals: [Count]) {
  claim identical(one.stays, old one.stays) and identical(other.stays, old other.stays)

  spec is_all_true = (old one).is_right()
    and (old other).is_right()
    and every total in totals { is_total_of(total, old one.stays, old other.stays) }
  claim if is_all_true { one.is_right() and other.is_right() }
  claim one.remembers(old one)
  claim if totals.is_empty() { identical(one, old one) and identical(other, old other) }

  if totals.is_empty() { return }

  var sweeps = Sweeps { one: one.sweep(), other: other.sweep() }, is_news = true
  while is_news {
    invariant if is_all_true { one.is_right() and other.is_right() and sweeps.are_right() }

    is_news = false
    for total in totals {
      if share(edit one, edit other, edit sweeps, total) { is_news = true }
    }

    sweeps.turn()
    for total in reverse totals {
      if share(edit one, edit other, edit sweeps, total) { is_news = true }
    }

    sweeps.turn()
  }
}

// Returns one party's cars, with what the findings about all the cars show about them.
pub fn part_of(cars: Doubtful, party: Party) -> Doubtful {
  claim identical(result.stays, cars.stays.filter(stay => stay.party == party))
  claim if cars.is_right() { result.is_right() }
  claim if cars.is_uncounted() { result.is_uncounted() }

  var own = Doubtful.of(cars.stays.filter(stay => stay.party == party), cars.kind)
  if own.stays.is_empty() or cars.is_uncounted() { return own }

  var others = Doubtful.of(cars.stays.filter(stay => stay.party != party), cars.kind)
  prove every second: Second {
    real_cars(cars.stays, second) == real_cars(own.stays, second) + real_cars(others.stays, second)
  }

  settle(edit own, edit others, cars.counts())

  // Most counts show nothing about a small party, and each of its figures would go through them.
  own.drop_empty_findings()
  own
}
