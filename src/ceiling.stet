// Goes through some windows in order of time, for sweep.stet. Each has a car that's "unmoved" when
// it opens, and that may move once. This keeps the most cars that can still be unmoved in the open
// windows.
//
// When a cap shows that some have moved, it doesn't show which. Keeping the windows that close last
// leaves the most for every later second at once, so the caps themselves needn't be kept.
import ./period { Period, Second }

pub type Ceiling {
  pub readonly windows: List<Period>,
  pub readonly now: Second = Int.min_value(),
  opened: Size = 0,
  // When the windows close whose cars may be unmoved.
  ends: Heap<Second> = Heap(),
}
  claim every later in 0..@windows.size {
    every earlier in 0..later { @windows[earlier].from <= @windows[later].from }
  }
  claim @opened <= @windows.size and every window in @windows[..@opened] { window.from <= @now }
  claim is_heap(@ends.items(), is_earlier)
  claim every second: Second {
    second < @now
      or most_at(@ends.items(), @windows[@opened..], second) <= open_at(@windows, second)
  }

fn is_earlier(one: Second, other: Second) -> Bool { one < other }

// The most cars that can be unmoved at a second from now on.
pub spec fn Ceiling.at(self, second: Second) -> Int {
  most_at(@ends.items(), @windows[@opened..], second)
}

spec fn most_at(ends: [Second], unopened: [Period], second: Second) -> Int {
  closing_after(ends, second) + open_at(unopened, second)
}

spec fn closing_after(ends: [Second], second: Second) -> Int { ends.count(end => end > second) }

pub spec fn open_at(windows: [Period], second: Second) -> Int {
  windows.count(window => window.has(second))
}

// The windows that are open at this second, and weren't at `before`.
pub spec fn newly_open(windows: [Period], before: Second, second: Second) -> Int {
  windows.count(window => window.has(second) and not window.has(before))
}

pub spec fn Ceiling.is_uncapped(self) -> Bool {
  every second: Second { @at(second) == open_at(@windows, second) }
}

pub fn Ceiling.of(take windows: List<Period>) -> Ceiling {
  claim is_permutation(result.windows, old windows) and result.is_uncapped()

  windows.sort_by_int(window => window.from)
  Ceiling { windows }
}

pub fn Ceiling.restart(edit self) {
  claim identical(@windows, old @windows) and @is_uncapped()

  @now = Int.min_value()
  @opened = 0
  @ends.clear()
}

// Returns the most cars that can be unmoved at that time.
pub fn Ceiling.move_to(edit self, time: Second) -> Size {
  require @now <= time
  claim identical(@windows, old @windows) and @now == time and result == @at(time)
  claim every second: Second {
    if second >= time { @at(second) == (old self).at(second) }
  }

  @now = time
  while @windows.get(@opened) is some(window) and window.from <= time {
    invariant every second: Second {
      second < time or most_at(@ends.items(), @windows[@opened..], second) == (old self).at(second)
    }

    if window.until > time { @ends.push(window.until, is_earlier) }
    @opened += 1
  }

  while @ends.peek() is some(end) and end <= time {
    invariant every second: Second {
      second < time or most_at(@ends.items(), @windows[@opened..], second) == (old self).at(second)
    }

    @ends.pop(is_earlier)
  }

  @ends.size
}

// No more cars than this are unmoved now.
pub fn Ceiling.cap(edit self, most: Size) {
  claim identical(@windows, old @windows) and @now == old @now
  claim every second: Second {
    if second >= @now {
      @at(second) >= min((old self).at(second), most + newly_open(@windows, @now, second))
    }
  }

  while @ends.size > most {
    invariant every second: Second {
      before = closing_after((old @ends).items(), second)
      min(before, most) <= closing_after(@ends.items(), second) <= before
    }

    @ends.pop(is_earlier)
  }
}
