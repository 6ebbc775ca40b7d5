// Bounds the number of cars that are there, among stays that all missed the same kind of passage.
//
// What's known about one moment carries over to others, because such cars only move one way. A car
// with a missed exit that had gone by noon is still gone that night, and one that was there at noon
// had been there since its entry. For a missed entry it's the same, with time reversed.
//
// There are two ways to carry a finding, which give the same bounds. `sweep_to` is used while the
// counts are being learned. It's quick, but has to pass every counted moment in order.
// `cars_during` is used afterward. It answers for any period, in any order, but goes through all
// the findings.
import ./bounds { Bounds, Figures, is_within }
import ./counts { Count }
import ./nearby { Nearby }
import ./period { Period, Second }
import ./stays { Kind, Stay, holds_during, open_at_and_throughout, open_stays, real_cars }
import ./sweep { Sweep }
import ./windows { Windows }

// What hand counts show about these cars at one moment.
data Finding {
  open: Int,     // the stays whose windows have that moment
  cars: Bounds,  // how many of their cars were there
}

pub type Doubtful {
  pub readonly kind: Kind,
  pub readonly stays: List<Stay>,
  windows: Windows,
  findings: Map<Second, Finding> = Map(),
}
  claim @kind != :complete and every stay in @stays { stay.kind == @kind }
  claim every at: Second { @windows.open_at(at) == open_stays(@stays, at) }
  claim every at, finding in @findings { finding.open == open_stays(@stays, at) }

// Nothing that was learned about these cars is false.
pub spec fn Doubtful.is_right(self) -> Bool {
  every at, finding in @findings { is_within(real_cars(@stays, at), finding.cars) }
}

pub spec fn Doubtful.is_counted_at(self, second: Second) -> Bool { @findings.has(second) }

pub fn Doubtful.is_uncounted(self) -> Bool { @findings.is_empty() }

// No finding has been forgotten.
pub spec fn Doubtful.remembers(self, before: Doubtful) -> Bool {
  every at: Second {
    if before.is_counted_at(at) { @is_counted_at(at) }
  }
}

pub spec fn Doubtful.figures_at(self, second: Second) -> Figures {
  figures_from(@stays, @kind, @findings.entry_list(), second)
}

// Each finding narrows what the windows alone allow.
spec fn figures_from(
  stays: [Stay],
  kind: Kind,
  findings: [MapEntry<Second, Finding>],
  second: Second,
) -> Figures {
  claim 0 <= result.lower and result.upper <= open_stays(stays, second)

  open = open_stays(stays, second)
  last = findings.last() else return Figures { lower: 0, upper: open }
  (at, finding) = (last.key, last.value)
  both = stays.count(stay => stay.window.has(at) and stay.window.has(second))
  var figures = figures_from(stays, kind, findings[..findings.size - 1], second)
  if at == second or (at < second) == (kind == :missed_exit) {
    figures.upper = min(figures.upper, open - (both - finding.cars.upper))
  }

  if at == second or (at > second) == (kind == :missed_exit) {
    figures.lower = max(figures.lower, both - (finding.open - finding.cars.lower))
  }

  figures
}

pub proof fn findings_only_tighten(cars: Doubtful, second: Second) {
  spec open = open_stays(cars.stays, second)
  claim 0 <= cars.figures_at(second).lower and cars.figures_at(second).upper <= open
  claim if cars.is_uncounted() { cars.figures_at(second) == Figures { lower: 0, upper: open } }
}

// Nothing that the figures depend on changes during the period.
pub spec fn Doubtful.is_steady(self, period: Period) -> Bool {
  every stay in @stays {
    not period.is_cut_by(stay.window.from) and not period.is_cut_by(stay.window.until)
  } and every at, _ in @findings { not period.is_cut_by(at) and not period.is_cut_by(at + 1) }
}

pub fn Doubtful.of(take stays: List<Stay>, kind: Kind) -> Doubtful {
  proved require kind != :complete, every stay in stays { stay.kind == kind }
  claim identical(result.stays, old stays) and result.is_right() and result.is_uncounted()

  windows = Windows.of(stays)
  Doubtful { kind, stays, windows }
}

pub fn Doubtful.near(self, whole: Period) -> Nearby { Nearby.of(@stays, whole) }

// Returns bounds that hold at every second of the period.
pub fn Doubtful.cars_during(self, period: Period, nearby: Nearby) -> Bounds {
  require period.from < period.until
  proved require nearby.serves(@stays, period)
  claim if @is_right() { holds_during(@stays, period, result) }
  claim if @is_steady(period) {
    every second in period.from..period.until { result.equal(@figures_at(second)) }
  }

  possible = nearby.count_during(period)
  throughout = nearby.open_throughout(period)
  var cars = Bounds { lower: 0, upper: possible }
  spec var done = 0
  for at, finding in @findings {
    invariant 0 <= done and done + _rest.size() == @findings.size
    invariant if @is_steady(period) {
      every second in period.from..period.until {
        cars.equal(figures_from(@stays, @kind, @findings.entry_list()[..done], second))
      }
    }

    open_at_both = throughout.count_at(at)
    prove open_at_both == open_at_and_throughout(@stays, at, period)
    spec done += 1
    if is_gone_for(@kind, at, period) {
      proof gone_cars_stay_gone(@stays, @kind, at, period)
      surely_gone = open_at_both - finding.cars.upper
      cars.upper = min(cars.upper, possible - surely_gone)
    }

    if is_there_for(@kind, at, period) {
      proof present_cars_were_there(@stays, @kind, at, period)
      most_gone = finding.open - finding.cars.lower
      cars.lower = max(cars.lower, open_at_both - most_gone)
    }
  }

  cars
}

// Whether a car that isn't there at `at` can't be there during the period either.
fn is_gone_for(kind: Kind, at: Second, period: Period) -> Bool {
  if kind == :missed_exit { at <= period.from } else { at + 1 >= period.until }
}

// Whether a car that's there at `at` must be there during the period too.
fn is_there_for(kind: Kind, at: Second, period: Period) -> Bool {
  if kind == :missed_exit { at + 1 >= period.until } else { at <= period.from }
}

proof fn gone_cars_stay_gone(stays: [Stay], kind: Kind, at: Second, period: Period) {
  require kind != :complete, every stay in stays { stay.kind == kind }
  require if kind == :missed_exit { at <= period.from } else { at + 1 >= period.until }
  claim every second in period.from..period.until {
    real_cars(stays, second) + open_at_and_throughout(stays, at, period)
      <= stays.count(stay => stay.window.overlaps(period)) + real_cars(stays, at)
  }
}

proof fn present_cars_were_there(stays: [Stay], kind: Kind, at: Second, period: Period) {
  require kind != :complete, every stay in stays { stay.kind == kind }
  require if kind == :missed_exit { at + 1 >= period.until } else { at <= period.from }
  claim every second in period.from..period.until {
    real_cars(stays, second) + open_stays(stays, at)
      >= open_at_and_throughout(stays, at, period) + real_cars(stays, at)
  }
}

// The times in the period at which the bounds may change.
pub fn Doubtful.changes_in(self, period: Period) -> List<Second> {
  claim every piece: Period {
    if period.contains(piece) and every time in result { not piece.is_cut_by(time) } {
      @is_steady(piece)
    }
  }

  var changes = List<Second>()
  for stay in @stays {
    if period.has(stay.window.from) { changes.push(stay.window.from) }
    if period.has(stay.window.until) { changes.push(stay.window.until) }
  }

  // A finding says more about its own second than about those on either side.
  for at, _ in @findings {
    if period.has(at) { changes.extend([at, at + 1]) }
  }

  changes
}

pub fn Doubtful.sweep(self) -> Sweep { Sweep.of(@stays, @kind) }

// Moves the sweep on to that moment. Returns what's shown by the findings that it has passed, and
// by any for the moment itself.
pub fn Doubtful.sweep_to(self, edit sweep: Sweep, at: Second) -> Bounds {
  proved require identical(sweep.stays, @stays)
  claim identical(sweep.stays, @stays) and sweep.now() == at
  claim 0 <= result.lower and result.upper <= open_stays(@stays, at)
  claim if @is_right() and (old sweep).is_right() {
    sweep.is_right() and is_within(real_cars(@stays, at), result)
  }

  carried = sweep.move_to(at, @windows.count_at(at))
  if @findings.get(at) is some(finding) { carried.within(finding.cars) } else { carried }
}

// Records that the number of cars at that moment was within these bounds. Returns whether that
// narrows what had been recorded for the moment.
fn Doubtful.learn(edit self, at: Second, cars: Bounds) -> Bool {
  claim identical(@stays, old @stays)
  claim if (old self).is_right() and is_within(real_cars(@stays, at), cars) { @is_right() }
  claim @is_counted_at(at) and @remembers(old self)

  if edit @findings.get(at) is some(finding) {
    narrowed = finding.cars.within(cars)
    is_news = narrowed != finding.cars
    finding.cars = narrowed
    return is_news
  }

  @findings[at] = Finding { open: @windows.count_at(at), cars }
  true
}

// The same, for a sweep's present moment. The sweep carries the bounds on from there.
pub fn Doubtful.learn_along(edit self, edit sweep: Sweep, at: Second, cars: Bounds) -> Bool {
  proved require identical(sweep.stays, @stays), sweep.now() == at
  claim identical(@stays, old @stays) and identical(sweep.stays, @stays)
  claim if (old self).is_right()
      and (old sweep).is_right()
      and is_within(real_cars(@stays, at), cars) {
    @is_right() and sweep.is_right()
  }

  claim @is_counted_at(at) and @remembers(old self)

  sweep.learn(@windows.count_at(at), cars)
  @learn(at, cars)
}

// The findings, in the order in which they were first made.
pub fn Doubtful.counts(self) -> List<Count> {
  @findings.map((at, finding) => Count { at, cars: finding.cars })
}

// Drops the findings that say no more than the windows do.
pub fn Doubtful.drop_empty_findings(edit self) {
  @findings.retain((_, finding) => finding.cars != Bounds { lower: 0, upper: finding.open })
}
