// Carries what hand counts show about doubtful cars from each count to the next, forward or back in
// time. That gives the same bounds as holding each count against all those that were passed, which
// would take the square of their number. crowd.stet says where this fits in.
//
// Along a sweep, a car moves at most once. Going forward, it leaves if its exit was missed, and
// comes if its entry was. Going back, it's the other way round.
import ./bounds { Bounds, is_within }
import ./ceiling { Ceiling, newly_open, open_at }
import ./period { Period, Second }
import ./stays { Kind, Stay, open_stays, real_cars }

pub type Sweep {
  pub readonly stays: ProofOnly<List<Stay>>,
  kind: Kind,
  is_forward: Bool = true,
  ceiling: Ceiling,
  other_way: Ceiling,
}
  claim @kind != :complete and every stay in @stays { stay.kind == @kind }
  claim are_windows_of(@ceiling.windows, @stays, @is_forward)
  claim are_windows_of(@other_way.windows, @stays, not @is_forward)

// Going back, time is mirrored, so that it still rises.
fn along(second: Second, is_forward: Bool) -> Second {
  if is_forward { second } else { -1 - second }
}

fn mirrored(window: Period) -> Period { Period { from: -window.until, until: -window.from } }

// The stays that are open at this second, and weren't at `before`.
spec fn newly_open_stays(stays: [Stay], before: Second, second: Second) -> Int {
  stays.count(stay => stay.window.has(second) and not stay.window.has(before))
}

spec fn are_windows_of(windows: [Period], stays: [Stay], is_forward: Bool) -> Bool {
  every second: Second {
    open_at(windows, along(second, is_forward)) == open_stays(stays, second)
      and every before: Second {
        newly_open(windows, along(before, is_forward), along(second, is_forward))
          == newly_open_stays(stays, before, second)
      }
  }
}

fn Sweep.do_cars_leave(self) -> Bool { @is_forward == (@kind == :missed_exit) }

pub spec fn Sweep.now(self) -> Second { along(@ceiling.now, @is_forward) }

spec fn Sweep.is_ahead(self, second: Second) -> Bool { along(second, @is_forward) >= @ceiling.now }

spec fn Sweep.unmoved(self, second: Second) -> Int {
  there = real_cars(@stays, second)
  if @do_cars_leave() { there } else { open_stays(@stays, second) - there }
}

// Nothing that it carries is false.
pub spec fn Sweep.is_right(self) -> Bool {
  every second: Second {
    if @is_ahead(second) { @unmoved(second) <= @ceiling.at(along(second, @is_forward)) }
  }
}

// It starts out going forward.
pub fn Sweep.of(stays: [Stay], kind: Kind) -> Sweep {
  proved require kind != :complete, every stay in stays { stay.kind == kind }
  claim identical(result.stays, stays) and result.is_right()

  Sweep {
    stays: proof_only(stays),
    kind,
    ceiling: Ceiling.of(stays.map(stay => stay.window)),
    other_way: Ceiling.of(stays.map(stay => mirrored(stay.window))),
  }
}

// Returns bounds on the cars at that moment, when `open` windows are open.
pub fn Sweep.move_to(edit self, at: Second, open: Int) -> Bounds {
  proved require open == open_stays(@stays, at)
  claim identical(@stays, old @stays) and @now() == at
  claim 0 <= result.lower and result.upper <= open
  claim if (old self).is_right() { @is_right() and is_within(real_cars(@stays, at), result) }

  unmoved = @ceiling.move_to(along(at, @is_forward))
  if @do_cars_leave() { return Bounds { lower: 0, upper: unmoved } }
  Bounds { lower: open - unmoved, upper: open }
}

// The cars are now within these bounds.
pub fn Sweep.learn(edit self, open: Int, cars: Bounds) {
  proved require open == open_stays(@stays, @now())
  claim identical(@stays, old @stays)
  claim if (old self).is_right() and is_within(real_cars(@stays, (old self).now()), cars) {
    @is_right()
  }

  proof moved_cars_stay_moved(@stays, @kind, @is_forward, @now())
  @ceiling.cap(if @do_cars_leave() { cars.upper } else { open - cars.lower })
}

// Starts afresh from the other end.
pub fn Sweep.turn(edit self) {
  claim identical(@stays, old @stays) and @is_right()

  @is_forward = not @is_forward
  swap(edit @ceiling, edit @other_way)
  @ceiling.restart()
}

proof fn moved_cars_stay_moved(stays: [Stay], kind: Kind, is_forward: Bool, now: Second) {
  require kind != :complete, every stay in stays { stay.kind == kind }
  claim every second: Second {
    newcomers = newly_open_stays(stays, now, second)
    if along(second, is_forward) >= along(now, is_forward) {
      if is_forward == (kind == :missed_exit) {
        real_cars(stays, second) <= real_cars(stays, now) + newcomers
      } else {
        open_stays(stays, second) - real_cars(stays, second)
          <= open_stays(stays, now) - real_cars(stays, now) + newcomers
      }
    }
  }
}
