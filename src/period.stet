// Moments and stretches of time. The garage is followed to the second.

// Seconds since the start of 1970 in UTC.
pub type Second = Int

// From the start of one second up to, and not including, another.
pub data Period { from: Second, until: Second } where from <= until

pub fn Period.has(self, second: Second) -> Bool { @from <= second < @until }

pub fn Period.seconds(self) -> Int { @until - @from }

pub fn Period.just(second: Second) -> Period { Period { from: second, until: second + 1 } }

pub fn Period.overlaps(self, other: Period) -> Bool { @from < other.until and other.from < @until }

pub spec fn shared_seconds(one: Period, other: Period) -> Int {
  max(min(one.until, other.until) - max(one.from, other.from), 0)
}

pub fn Period.seconds_shared_with(self, other: Period) -> Int {
  claim result == shared_seconds(self, other)

  max(min(@until, other.until) - max(@from, other.from), 0)
}

pub fn Period.contains(self, other: Period) -> Bool {
  @from <= other.from and other.until <= @until
}

pub spec fn Period.is_cut_by(self, time: Int) -> Bool { @from < time < @until }

// The pieces follow each other from one time to the other, with no gap and no overlap.
pub spec fn tiles(pieces: [Period], from: Second, until: Second) -> Bool {
  last = pieces.last() else return from == until
  last.from < last.until
    and last.until == until
    and tiles(pieces[..pieces.size - 1], from, last.from)
}

// Where the pieces have got to, if they start at `from`.
pub spec fn end_of(pieces: [Period], from: Second) -> Second { pieces.last()?.until else from }

pub proof fn tiles_are_inside(pieces: [Period], from: Second, until: Second) {
  require tiles(pieces, from, until)
  claim from <= until and every piece in pieces { from <= piece.from < piece.until <= until }

  if pieces.last() is some(last) { tiles_are_inside(pieces[..pieces.size - 1], from, last.from) }
}

pub proof fn tiles_in_turn(pieces: [Period], from: Second, until: Second, index: Int) {
  require tiles(pieces, from, until), 0 <= index < pieces.size
  claim pieces[index].from == end_of(pieces[..index], from)

  if index < pieces.size - 1 {
    tiles_in_turn(pieces[..pieces.size - 1], from, pieces[pieces.size - 1].from, index)
  }
}

pub proof fn tiles_join(
  first: [Period],
  second: [Period],
  from: Second,
  middle: Second,
  until: Second,
) {
  require tiles(first, from, middle), tiles(second, middle, until)
  claim tiles(first + second, from, until)

  if second.last() is some(last) {
    tiles_join(first, second[..second.size - 1], from, middle, last.from)
  }
}

// Cuts the period at those of the times that are inside it.
pub fn Period.cut_at(self, times: [Second]) -> List<Period> {
  claim every piece in result { @from <= piece.from < piece.until <= @until }
  claim result.sum(piece => piece.until - piece.from) == @until - @from
  claim tiles(result, @from, @until)
  claim every piece in result {
    every time in times { not piece.is_cut_by(time) }
  }

  var pieces = List<Period>(), from = @from
  ordered = times.sorted()
  for index, until in ordered {
    invariant tiles(pieces, @from, from)
    invariant every time in ordered[..index] { time <= from or time >= @until }

    if from < until < @until {
      pieces.push(Period { from, until })
      from = until
    }
  }

  if from < @until { pieces.push(Period { from, until: @until }) }
  pieces
}

expect Period { from: 2, until: 9 }.cut_at([9, 5, 1, 5, 2])
  == [Period { from: 2, until: 5 }, Period { from: 5, until: 9 }]
