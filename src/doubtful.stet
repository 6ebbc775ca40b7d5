// Bounds the number of cars that are there, among stays that all missed the same kind of passage.
//
// What's known about one moment carries over to others, because such cars only move one way. A car
// with a missed exit that had gone by noon is still gone that night, and one that was there at noon
// had been there since its entry. For a missed entry it's the same, with time reversed.
import ./bounds { Bounds, Figures, is_within }
import ./counts { Count }
import ./nearby { Nearby }
import ./period { Period, Second }
import ./stays { Kind, Party, Stay, holds_during, open_at_and_throughout, open_stays, real_cars }
import ./sweep { Sweep }
import ./windows { Windows }

// What hand counts show about these cars at one moment.
data Finding {
  open: Int,     // the stays whose windows have that moment
  cars: Bounds,  // how many of their cars were there
}

pub type Doubtful {
  kind: Kind,
  pub readonly stays: List<Stay>,
  windows: Windows,
  findings: Map<Second, Finding> = Map(),
}
  claim @kind != :complete and every stay in @stays { stay.kind == @kind }
  claim every at: Second { @windows.open_at(at) == open_stays(@stays, at) }
  claim every at, finding in @findings { finding.open == open_stays(@stays, at) }

// Nothing that was learned about these cars is false.
pub spec fn Doubtful.is_right(self) -> Bool {
  every at, finding in @findings { is_within(real_cars(@stays, at), finding.cars) }
}

pub spec fn Doubtful.is_counted_at(self, second: Second) -> Bool { @findings.has(second) }

pub spec fn Doubtful.is_uncounted(self) -> Bool { @findings.is_empty() }

// No finding has been forgotten.
pub spec fn Doubtful.remembers(self, before: Doubtful) -> Bool {
  every at: Second {
    if before.is_counted_at(at) { @is_counted_at(at) }
  }
}

pub spec fn Doubtful.figures_at(self, second: Second) -> Figures {
  figures_from(@stays, @kind, @findings.entry_list(), second)
}

// Each finding narrows what the windows alone allow.
spec fn figures_from(
  stays: [Stay],
  kind: Kind,
  findings: [MapEntry<Second, Finding>],
  second: Second,
) -> Figures {
  claim 0 <= result.lower and result.upper <= open_stays(stays, second)

  open = open_stays(stays, second)
  last = findings.last() else return Figures { lower: 0, upper: open }
  (at, finding) = (last.key, last.value)
  both = stays.count(stay => stay.window.has(at) and stay.window.has(second))
  var figures = figures_from(stays, kind, findings[..findings.size - 1], second)
  if at == second or (at < second) == (kind == :missed_exit) {
    figures.upper = min(figures.upper, open - (both - finding.cars.upper))
  }

  if at == second or (at > second) == (kind == :missed_exit) {
    figures.lower = max(figures.lower, both - (finding.open - finding.cars.lower))
  }

  figures
}

pub proof fn findings_only_tighten(cars: Doubtful, second: Second) {
  spec open = open_stays(cars.stays, second)
  claim 0 <= cars.figures_at(second).lower and cars.figures_at(second).upper <= open
  claim if cars.is_uncounted() { cars.figures_at(second) == Figures { lower: 0, upper: open } }
}

// Nothing that the figures depend on changes during the period.
pub spec fn Doubtful.is_steady(self, period: Period) -> Bool {
  every stay in @stays {
    not period.is_cut_by(stay.window.from) and not period.is_cut_by(stay.window.until)
  } and every at, _ in @findings { not period.is_cut_by(at) and not period.is_cut_by(at + 1) }
}

pub fn Doubtful.of(all_stays: [Stay], kind: Kind) -> Doubtful {
  require kind != :complete
  claim identical(result.stays, all_stays.filter(stay => stay.kind == kind))
  claim result.is_right() and result.is_uncounted()

  uncounted(all_stays.filter(stay => stay.kind == kind), kind)
}

fn uncounted(take stays: List<Stay>, kind: Kind) -> Doubtful {
  proved require kind != :complete, every stay in stays { stay.kind == kind }

  windows = Windows.of(stays)
  Doubtful { kind, stays, windows }
}

pub fn Doubtful.near(self, whole: Period) -> Nearby { Nearby.of(@stays, whole) }

// Returns bounds that hold at every second of the period.
pub fn Doubtful.cars_during(self, period: Period, nearby: Nearby) -> Bounds {
  require period.from < period.until
  proved require nearby.serves(@stays, period)
  claim if @is_right() { holds_during(@stays, period, result) }
  claim if @is_steady(period) {
    every second in period.from..period.until { result.equal(@figures_at(second)) }
  }

  possible = nearby.count_during(period)
  throughout = nearby.open_throughout(period)
  var cars = Bounds { lower: 0, upper: possible }
  spec var done = 0
  for at, finding in @findings {
    invariant 0 <= done and done + _rest.size() == @findings.size
    invariant if @is_steady(period) {
      every second in period.from..period.until {
        cars.equal(figures_from(@stays, @kind, @findings.entry_list()[..done], second))
      }
    }

    open_at_both = throughout.count_at(at)
    prove open_at_both == open_at_and_throughout(@stays, at, period)
    spec done += 1
    if is_gone_for(@kind, at, period) {
      proof gone_cars_stay_gone(@stays, @kind, at, period)
      surely_gone = open_at_both - finding.cars.upper
      cars.upper = min(cars.upper, possible - surely_gone)
    }

    if is_there_for(@kind, at, period) {
      proof present_cars_were_there(@stays, @kind, at, period)
      most_gone = finding.open - finding.cars.lower
      cars.lower = max(cars.lower, open_at_both - most_gone)
    }
  }

  cars
}

// The times in the period at which the bounds may change.
pub fn Doubtful.changes_in(self, period: Period) -> List<Second> {
  claim every piece: Period {
    if period.contains(piece) and every time in result { not piece.is_cut_by(time) } {
      @is_steady(piece)
    }
  }

  var changes = List<Second>()
  for stay in @stays {
    if period.has(stay.window.from) { changes.push(stay.window.from) }
    if period.has(stay.window.until) { changes.push(stay.window.until) }
  }

  // A finding says more about its own second than about those on either side.
  for at, _ in @findings {
    if period.has(at) { changes.extend([at, at + 1]) }
  }

  changes
}

// Whether a car that isn't there at `at` can't be there during the period either.
fn is_gone_for(kind: Kind, at: Second, period: Period) -> Bool {
  if kind == :missed_exit { at <= period.from } else { at + 1 >= period.until }
}

// Whether a car that's there at `at` must be there during the period too.
fn is_there_for(kind: Kind, at: Second, period: Period) -> Bool {
  if kind == :missed_exit { at + 1 >= period.until } else { at <= period.from }
}

pub fn Doubtful.sweep(self) -> Sweep { Sweep.of(@stays, @kind) }

// Moves the sweep on to that moment. Returns what's shown by the findings that it has passed, and
// by any for the moment itself.
pub fn Doubtful.sweep_to(self, edit sweep: Sweep, at: Second) -> Bounds {
  proved require identical(sweep.stays, @stays)
  claim identical(sweep.stays, @stays) and sweep.now() == at
  claim 0 <= result.lower and result.upper <= open_stays(@stays, at)
  claim if @is_right() and (old sweep).is_right() {
    sweep.is_right() and is_within(real_cars(@stays, at), result)
  }

  carried = sweep.move_to(at, @windows.count_at(at))
  if @findings.get(at) is some(finding) { carried.within(finding.cars) } else { carried }
}

// Records that the number of cars at that moment was within these bounds. Returns whether that
// narrows what had been recorded for the moment.
fn Doubtful.learn(edit self, at: Second, cars: Bounds) -> Bool {
  claim identical(@stays, old @stays)
  claim if (old self).is_right() and is_within(real_cars(@stays, at), cars) { @is_right() }
  claim @is_counted_at(at) and @remembers(old self)

  if edit @findings.get(at) is some(finding) {
    narrowed = finding.cars.within(cars)
    is_news = narrowed != finding.cars
    finding.cars = narrowed
    return is_news
  }

  @findings[at] = Finding { open: @windows.count_at(at), cars }
  true
}

// The count is true of these two sets of cars together.
pub spec fn is_total_of(total: Count, one: [Stay], other: [Stay]) -> Bool {
  is_within(real_cars(one, total.at) + real_cars(other, total.at), total.cars)
}

// The sweeps of two sets of cars that were counted together.
pub data Sweeps { one: Sweep, other: Sweep }

pub spec fn Sweeps.are_of(self, one: Doubtful, other: Doubtful) -> Bool {
  identical(@one.stays, one.stays) and identical(@other.stays, other.stays)
}

pub spec fn Sweeps.are_right(self) -> Bool { @one.is_right() and @other.is_right() }

// Tells each of two sets of cars what a count of both means for it: its cars are the total less
// the other's. Returns whether that was news to either.
pub fn share(edit one: Doubtful, edit other: Doubtful, edit sweeps: Sweeps, total: Count) -> Bool {
  proved require sweeps.are_of(one, other)
  claim sweeps.are_of(one, other)
  claim identical(one.stays, old one.stays) and identical(other.stays, old other.stays)
  claim if (old one).is_right()
      and (old other).is_right()
      and (old sweeps).are_right()
      and is_total_of(total, one.stays, other.stays) {
    one.is_right() and other.is_right() and sweeps.are_right()
  }

  claim one.is_counted_at(total.at) and one.remembers(old one)

  ones = one.sweep_to(edit sweeps.one, total.at)
  others = other.sweep_to(edit sweeps.other, total.at)
  if not ones.plus(others).overlaps(total.cars) { panic("a count that can't be true was used") }

  ones_share = ones.within(total.cars.minus(others))
  others_share = others.within(total.cars.minus(ones))
  sweeps.one.learn(one.windows.count_at(total.at), ones_share)
  sweeps.other.learn(other.windows.count_at(total.at), others_share)
  is_news_to_one = one.learn(total.at, ones_share)
  is_news_to_other = other.learn(total.at, others_share)
  is_news_to_one or is_news_to_other
}

// Shares out the totals, which are in order of time, until they show nothing more. What one count
// shows can sharpen an earlier or a later one, so this sweeps both ways. It ends because all news
// narrows some bounds.
pub fn settle(edit one: Doubtful, edit other: Doubtful, totals: [Count]) {
  claim identical(one.stays, old one.stays) and identical(other.stays, old other.stays)

  spec is_all_true = (old one).is_right()
    and (old other).is_right()
    and every total in totals { is_total_of(total, old one.stays, old other.stays) }
  claim if is_all_true { one.is_right() and other.is_right() }
  claim one.remembers(old one)
  claim if totals.is_empty() { identical(one, old one) and identical(other, old other) }

  if totals.is_empty() { return }

  var sweeps = Sweeps { one: one.sweep(), other: other.sweep() }, is_news = true
  while is_news {
    invariant if is_all_true { one.is_right() and other.is_right() and sweeps.are_right() }

    is_news = false
    for total in totals {
      if share(edit one, edit other, edit sweeps, total) { is_news = true }
    }

    sweeps.turn()
    for total in reverse totals {
      if share(edit one, edit other, edit sweeps, total) { is_news = true }
    }

    sweeps.turn()
  }
}

fn Sweeps.turn(edit self) {
  @one.turn()
  @other.turn()
}

// Returns one party's cars, with what the findings about all the cars show about them.
pub fn Doubtful.part(self, party: Party) -> Doubtful {
  claim identical(result.stays, @stays.filter(stay => stay.party == party))
  claim if @is_right() { result.is_right() }
  claim if @is_uncounted() { result.is_uncounted() }

  var own = uncounted(@stays.filter(stay => stay.party == party), @kind)
  if own.stays.is_empty() or @findings.is_empty() { return own }

  var others = uncounted(@stays.filter(stay => stay.party != party), @kind)
  prove every second: Second {
    real_cars(@stays, second) == real_cars(own.stays, second) + real_cars(others.stays, second)
  }

  settle(edit own, edit others, @findings.map((at, finding) => Count { at, cars: finding.cars }))

  // Most counts show nothing about a small party, and each of its figures would go through them.
  own.findings.retain((_, finding) => finding.cars != Bounds { lower: 0, upper: finding.open })
  own
}

proof fn gone_cars_stay_gone(stays: [Stay], kind: Kind, at: Second, period: Period) {
  require kind != :complete, every stay in stays { stay.kind == kind }
  require if kind == :missed_exit { at <= period.from } else { at + 1 >= period.until }
  claim every second in period.from..period.until {
    real_cars(stays, second) + open_at_and_throughout(stays, at, period)
      <= stays.count(stay => stay.window.overlaps(period)) + real_cars(stays, at)
  }
}

proof fn present_cars_were_there(stays: [Stay], kind: Kind, at: Second, period: Period) {
  require kind != :complete, every stay in stays { stay.kind == kind }
  require if kind == :missed_exit { at + 1 >= period.until } else { at <= period.from }
  claim every second in period.from..period.until {
    real_cars(stays, second) + open_stays(stays, at)
      >= open_at_and_throughout(stays, at, period) + real_cars(stays, at)
  }
}
