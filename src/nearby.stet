// A shortcut for counting the open stays in many pieces of one period. Most are open for all of it,
// and setting those apart once spares each piece from going through them.
import ./period { Period, Second }
import ./stays { Stay, open_at_and_throughout }
import ./windows { Windows }

pub type Nearby {
  pub readonly stays: ProofOnly<List<Stay>>,
  pub readonly whole: Period,
  throughout: Windows,
  throughout_count: Size,
  partly: List<Stay>,
}
  claim every at: Second {
    @throughout.open_at(at) == open_at_and_throughout(@stays, at, @whole)
  }
  claim @throughout_count == @stays.count(stay => stay.window.contains(@whole))
  claim identical(@partly, @stays.filter(stay => is_partly_open(stay, @whole)))

pub spec fn Nearby.serves(self, stays: [Stay], piece: Period) -> Bool {
  identical(@stays, stays) and @whole.contains(piece)
}

fn is_partly_open(stay: Stay, period: Period) -> Bool {
  stay.window.overlaps(period) and not stay.window.contains(period)
}

pub fn Nearby.of(stays: [Stay], whole: Period) -> Nearby {
  claim identical(result.stays, stays) and result.whole == whole

  throughout = stays.filter(stay => stay.window.contains(whole))
  Nearby {
    stays: proof_only(stays),
    whole,
    throughout: Windows.of(throughout),
    throughout_count: throughout.size,
    partly: stays.filter(stay => is_partly_open(stay, whole)),
  }
}

// The number of stays that are open at some time in the piece.
pub fn Nearby.count_during(self, piece: Period) -> Int {
  proved require @whole.contains(piece), piece.from < piece.until
  claim result == @stays.count(stay => stay.window.overlaps(piece))

  @throughout_count + @partly.count(stay => stay.window.overlaps(piece))
}

// The stays that are open throughout one piece.
pub type Throughout { whole: read Windows, only_piece: Windows }

pub spec fn Throughout.open_at(self, at: Second) -> Int {
  @whole.open_at(at) + @only_piece.open_at(at)
}

pub fn Nearby.open_throughout(self, piece: Period) -> Throughout {
  proved require @whole.contains(piece), piece.from < piece.until
  claim every at: Second {
    result.open_at(at) == open_at_and_throughout(@stays, at, piece)
  }

  only_piece = Windows.of(@partly.filter(stay => stay.window.contains(piece)))
  Throughout { whole: @throughout, only_piece }
}

pub fn Throughout.count_at(self, at: Second) -> Int {
  claim result == @open_at(at)

  @whole.count_at(at) + @only_piece.count_at(at)
}
