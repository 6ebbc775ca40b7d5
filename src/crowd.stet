// Lower and upper figures for a set of cars, tightened by hand counts.
//
// Cars with complete stays are simply counted. The rest are two sets of doubtful cars, those with a
// missed exit and those with a missed entry. Their figures are made in two stages.
//
// 1. Learning, in `tighten` and `part`. sharing.stet goes through the counts in order of time, and
//    divides each between two sets. Each set (doubtful.stet) keeps its share as a finding, and has
//    a sweep (sweep.stet) that carries it to the next count. A sweep keeps just one running bound,
//    which is its ceiling (ceiling.stet).
// 2. Answering, in `cars_at` and `timeline`. The sweeps are gone by then. Each set holds the time
//    that's asked about against all its findings, and nearby.stet counts the open stays for it.
import ./bounds { Bounds, Figures, is_within }
import ./counts { Count, MarkedCount, hold_as_taken, hold_as_written }
import ./doubtful { Doubtful }
import ./nearby { Nearby }
import ./period { Period, Second, end_of, tiles, tiles_in_turn, tiles_join }
import ./sharing { Sweeps }
import ./stays {
  Kind, Party, Stay, holds_during, is_complete_at, open_stays, real_cars, stays_of_party,
}
import ./timeline { Span, Timeline }
import ./windows { Windows }

pub type Crowd {
  pub readonly stays: List<Stay>,
  complete: Windows,
  missed_exits: Doubtful,
  missed_entries: Doubtful,
  // The hand counts that are in use, less the cars with complete stays.
  doubtful_counts: List<Count> = [],
}
  claim identical(@missed_exits.stays, @stays.filter(stay => stay.kind == :missed_exit))
  claim identical(@missed_entries.stays, @stays.filter(stay => stay.kind == :missed_entry))
  claim every second: Second {
    @complete.open_at(second) == real_cars(@stays.filter(stay => stay.kind == :complete), second)
  }
  claim every count in @doubtful_counts { @missed_exits.is_counted_at(count.at) }

// Nothing that was learned about these cars is false.
pub spec fn Crowd.is_right(self) -> Bool {
  @missed_exits.is_right() and @missed_entries.is_right() and every count in @doubtful_counts {
    sharing.is_total_of(count, @missed_exits.stays, @missed_entries.stays)
  }
}

// The lower and the upper figure. `cars_at` and `timeline` both give just these.
pub spec fn Crowd.figures_at(self, second: Second) -> Figures {
  doubtful = @doubtful_figures(second)
  complete = @complete.open_at(second)
  Figures { lower: complete + doubtful.lower, upper: complete + doubtful.upper }
}

spec fn Crowd.doubtful_figures(self, second: Second) -> Figures {
  (exits, entries) = (@missed_exits.figures_at(second), @missed_entries.figures_at(second))
  both = Figures { lower: exits.lower + entries.lower, upper: exits.upper + entries.upper }
  narrowed(both, @doubtful_counts, second)
}

spec fn narrowed(figures: Figures, counts: [Count], second: Second) -> Figures {
  claim figures.lower <= result.lower and result.upper <= figures.upper

  last = counts.last() else return figures
  before = narrowed(figures, counts[..counts.size - 1], second)
  if last.at != second { return before }
  Figures { lower: max(before.lower, last.cars.lower), upper: min(before.upper, last.cars.upper) }
}

// No hand count has had any effect.
pub spec fn Crowd.is_uncounted(self) -> Bool {
  @missed_exits.is_uncounted() and @missed_entries.is_uncounted() and @doubtful_counts.is_empty()
}

// What the gate's records show by themselves: the cars with complete stays were there, and any car
// with an open window may have been.
pub spec fn recorded_figures(all_stays: [Stay], second: Second) -> Figures {
  Figures {
    lower: all_stays.count(stay => is_complete_at(stay, second)),
    upper: open_stays(all_stays, second),
  }
}

// Hand counts never widen the figures, even if they're false.
pub proof fn counts_only_tighten(crowd: Crowd, second: Second) {
  spec recorded = recorded_figures(crowd.stays, second)
  claim recorded.lower <= crowd.figures_at(second).lower
  claim crowd.figures_at(second).upper <= recorded.upper
  claim if crowd.is_uncounted() { crowd.figures_at(second) == recorded }

  prove crowd.complete.open_at(second) == recorded.lower
  windows_add_up(crowd.stays, second)
  doubtful.findings_only_tighten(crowd.missed_exits, second)
  doubtful.findings_only_tighten(crowd.missed_entries, second)
}

// The timeline has each second of the period once, with the figures for that second.
pub spec fn Crowd.is_followed_by(self, line: Timeline, period: Period) -> Bool {
  line.covers(period) and every span in line.spans { @is_given_by(span) }
}

pub spec fn Crowd.is_given_by(self, span: Span) -> Bool {
  every second in span.period.from..span.period.until { span.cars.equal(@figures_at(second)) }
}

pub fn Crowd.of(take all_stays: List<Stay>) -> Crowd {
  claim identical(result.stays, old all_stays) and result.is_right() and result.is_uncounted()

  complete = Windows.of(all_stays.filter(stay => stay.kind == :complete))
  missed_exits = Doubtful.of(all_stays.filter(stay => stay.kind == :missed_exit), :missed_exit)
  missed_entries = Doubtful.of(all_stays.filter(stay => stay.kind == :missed_entry), :missed_entry)
  Crowd { stays: all_stays, complete, missed_exits, missed_entries }
}

pub fn Crowd.cars_at(self, second: Second) -> Bounds {
  claim result.equal(@figures_at(second))
  claim if @is_right() { is_within(real_cars(@stays, second), result) }

  proof kinds_add_up(@stays)
  moment = Period.just(second)
  in_doubt = @doubtful_cars(moment, @missed_exits.near(moment), @missed_entries.near(moment))
  Bounds.exactly(@complete.count_at(second)).plus(in_doubt)
}

// Returns what `cars_at` would for each second of the period.
pub fn Crowd.timeline(self, period: Period) -> Timeline {
  claim @is_followed_by(result, period)
  claim if @is_right() { result.holds_for(@stays) }

  // The doubtful cars cost far more to work out than the others, and change far less often.
  proof kinds_add_up(@stays)
  var spans = List<Span>()
  (near_exits, near_entries) = (@missed_exits.near(period), @missed_entries.near(period))
  stretches = period.cut_at(@missed_exits.changes_in(period) + @missed_entries.changes_in(period))
  for index, stretch in stretches {
    invariant tiles(
      spans.map(span => span.period),
      period.from,
      end_of(stretches[..index], period.from),
    )
    invariant every span in spans { @is_given_by(span) }
    invariant if @is_right() {
      every span in spans { holds_during(@stays, span.period, span.cars) }
    }

    prove @missed_exits.is_steady(stretch) and @missed_entries.is_steady(stretch)
    in_doubt = @doubtful_cars(stretch, near_exits, near_entries)
    pieces = stretch.cut_at(@complete.changes_in(stretch))
    added = pieces.map(piece => Span {
      period: piece,
      cars: @complete.count_during(piece).plus(in_doubt),
    })

    prove every piece in pieces { @complete.is_steady(piece) }
    prove every span in added { @is_given_by(span) }
    proof tiles_in_turn(stretches, period.from, period.until, index)
    prove identical(added.map(span => span.period), pieces)
    proof tiles_join(
      spans.map(span => span.period),
      pieces,
      period.from,
      stretch.from,
      stretch.until,
    )
    spans.append(added)
  }

  Timeline { spans }
}

fn Crowd.doubtful_cars(self, period: Period, near_exits: Nearby, near_entries: Nearby) -> Bounds {
  require period.from < period.until
  proved require near_exits.serves(@missed_exits.stays, period),
    near_entries.serves(@missed_entries.stays, period)
  claim if @missed_exits.is_steady(period) and @missed_entries.is_steady(period) {
    every second in period.from..period.until { result.equal(@doubtful_figures(second)) }
  }

  claim if @is_right() {
    every second in period.from..period.until {
      is_within(
        real_cars(@missed_exits.stays, second) + real_cars(@missed_entries.stays, second),
        result,
      )
    }
  }

  var cars = @missed_exits.cars_during(period, near_exits)
    .plus(@missed_entries.cars_during(period, near_entries))
  spec both = Figures { lower: cars.lower, upper: cars.upper }
  for index, count in @doubtful_counts {
    invariant if @missed_exits.is_steady(period) {
      every second in period.from..period.until {
        cars.equal(narrowed(both, @doubtful_counts[..index], second))
      }
    }

    if period == Period.just(count.at) { cars = cars.within(count.cars) }
  }

  cars
}

// A hand count that can't be true, and what the records and the earlier counts allow instead.
pub data Conflict { count: MarkedCount, allowed: Bounds }

pub data Verdicts { used: List<MarkedCount> = [], set_aside: List<Conflict> = [] }

pub spec fn Verdicts.all(self) -> [MarkedCount] {
  @used + @set_aside.map(conflict => conflict.count)
}

// Each of the counts is either used or set aside, and for good reason.
pub spec fn Verdicts.are_on(self, counts: [MarkedCount], all_stays: [Stay]) -> Bool {
  is_permutation(@all(), counts) and @are_fair(all_stays)
}

// No count that's used is ruled out by the records. One that's set aside was held against at least
// their lower figure, and is false, unless one that's used is.
pub spec fn Verdicts.are_fair(self, all_stays: [Stay]) -> Bool {
  every count in @used { fits_the_records(count.written, all_stays) }
    and every conflict in @set_aside {
      recorded_figures(all_stays, conflict.count.written.at).lower <= conflict.allowed.lower
    }
    and if hold_as_taken(@used, all_stays) {
      every conflict in @set_aside { not conflict.count.written.holds_for(all_stays) }
    }
}

pub spec fn fits_the_records(count: Count, all_stays: [Stay]) -> Bool {
  recorded = recorded_figures(all_stays, count.at)
  count.cars.lower <= recorded.upper and recorded.lower <= count.cars.upper
}

// Tightens the figures with every count that can be true, and sets the others aside.
pub fn Crowd.tighten(edit self, counts: [MarkedCount]) -> Verdicts {
  claim identical(@stays, old @stays)
  claim result.used.size + result.set_aside.size == counts.size

  // Only a false count that was used can make a figure wrong.
  claim if (old self).is_right() and hold_as_taken(result.used, @stays) { @is_right() }

  // If all the counts hold as written, none is set aside.
  claim if (old self).is_right() and hold_as_written(counts, @stays) { result.set_aside.is_empty() }

  claim if (old self).is_right() { result.are_on(counts, @stays) }

  // Counts that are all set aside change nothing.
  claim if (old self).is_uncounted() and result.used.is_empty() { identical(self, old self) }

  // Taken in order of time, a count that fits the figures so far always has some history behind it.
  // Of those at one time, the lowest goes first.
  var verdicts = Verdicts {}
  var sweeps = Sweeps { one: @missed_exits.sweep(), other: @missed_entries.sweep() }
  ordered = counts.sorted_by(
    count => (count.written.at, count.written.cars.upper, count.written.cars.lower)
  )
  for index, count in ordered {
    invariant is_permutation(
      verdicts.used + verdicts.set_aside.map(conflict => conflict.count),
      ordered[..index],
    )
    invariant if (old self).is_right() { verdicts.are_fair(@stays) }
    invariant if (old self).is_right() and hold_as_taken(verdicts.used, @stays) {
      @is_right() and sweeps.are_right()
    }

    invariant if (old self).is_right() and hold_as_written(counts, @stays) {
      @is_right() and sweeps.are_right() and verdicts.set_aside.is_empty()
    }

    allowed = @sweep_to(edit sweeps, count.written.at)
    if allowed.overlaps(count.written.cars) {
      @use(edit sweeps, Count { ..count.written, cars: allowed.within(count.taken().cars) })
      verdicts.used.push(count)
    } else {
      verdicts.set_aside.push(Conflict { count, allowed })
    }
  }

  sharing.settle(edit @missed_exits, edit @missed_entries, @doubtful_counts)
  verdicts
}

// Returns what the records, and the counts that are used so far, allow at that moment.
fn Crowd.sweep_to(self, edit sweeps: Sweeps, at: Second) -> Bounds {
  proved require sweeps.are_of(@missed_exits, @missed_entries)
  claim sweeps.are_of(@missed_exits, @missed_entries)

  spec recorded = recorded_figures(@stays, at)
  claim recorded.lower <= result.lower and result.upper <= recorded.upper
  claim if @is_right() and (old sweeps).are_right() {
    sweeps.are_right() and is_within(real_cars(@stays, at), result)
  }

  proof kinds_add_up(@stays)
  proof windows_add_up(@stays, at)
  prove @complete.open_at(at) == recorded.lower
  exits = @missed_exits.sweep_to(edit sweeps.one, at)
  var in_doubt = exits.plus(@missed_entries.sweep_to(edit sweeps.other, at))

  // Each count is kept within what was allowed, so of those at one time the last is the narrowest.
  if @doubtful_counts.last() is some(last) and last.at == at {
    in_doubt = in_doubt.within(last.cars)
  }

  Bounds.exactly(@complete.count_at(at)).plus(in_doubt)
}

fn Crowd.use(edit self, edit sweeps: Sweeps, count: Count) {
  proved require sweeps.are_of(@missed_exits, @missed_entries)
  claim identical(@stays, old @stays) and sweeps.are_of(@missed_exits, @missed_entries)
  claim if (old self).is_right() and (old sweeps).are_right() and count.holds_for(@stays) {
    @is_right() and sweeps.are_right()
  }

  proof kinds_add_up(@stays)
  total = Count { ..count, cars: count.cars.minus(Bounds.exactly(@complete.count_at(count.at))) }
  _ = sharing.share(edit @missed_exits, edit @missed_entries, edit sweeps, total)
  @doubtful_counts.push(total)
}

// Returns one party's cars, with what the hand counts show about them.
pub fn Crowd.part(self, party: Party) -> Crowd {
  claim identical(result.stays, stays_of_party(@stays, party))
  claim if @is_right() { result.is_right() }
  claim if @is_uncounted() { result.is_uncounted() }

  proof filters_commute(@stays, party, :missed_exit)
  proof filters_commute(@stays, party, :missed_entry)
  own = @stays.filter(stay => stay.party == party)
  complete = Windows.of(own.filter(stay => stay.kind == :complete))
  missed_exits = sharing.part_of(@missed_exits, party)
  missed_entries = sharing.part_of(@missed_entries, party)

  // Without these two steps, only a long search finds the proof.
  prove identical(missed_exits.stays, own.filter(stay => stay.kind == :missed_exit))
  prove identical(missed_entries.stays, own.filter(stay => stay.kind == :missed_entry))
  Crowd { stays: own, complete, missed_exits, missed_entries }
}

proof fn filters_commute(all_stays: [Stay], party: Party, kind: Kind) {
  claim identical(
    all_stays.filter(stay => stay.kind == kind).filter(stay => stay.party == party),
    all_stays.filter(stay => stay.party == party).filter(stay => stay.kind == kind),
  )
}

proof fn kinds_add_up(all_stays: [Stay]) {
  claim every second: Second {
    real_cars(all_stays, second)
      == real_cars(all_stays.filter(stay => stay.kind == :complete), second)
        + real_cars(all_stays.filter(stay => stay.kind == :missed_exit), second)
        + real_cars(all_stays.filter(stay => stay.kind == :missed_entry), second)
  }
}

proof fn windows_add_up(all_stays: [Stay], second: Second) {
  claim open_stays(all_stays, second)
    == all_stays.count(stay => is_complete_at(stay, second))
      + open_stays(all_stays.filter(stay => stay.kind == :missed_exit), second)
      + open_stays(all_stays.filter(stay => stay.kind == :missed_entry), second)
}
