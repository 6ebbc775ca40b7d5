// Moments and stretches of time. The garage is followed to the second.

// Seconds since the start of 1970 in UTC.
pub type Second = Int

// From the start of one second up to, and not including, another.
pub data Period { from: Second, until: Second } where from <= until

pub fn Period.has(self, second: Second) -> Bool { @from <= second < @until }

pub fn Period.seconds(self) -> Int { @until - @from }

pub fn Period.just(second: Second) -> Period { Period { from: second, until: second + 1 } }

pub fn Period.overlaps(self, other: Period) -> Bool { @from < other.until and other.from < @until }

pub fn Period.contains(self, other: Period) -> Bool {
  @from <= other.from and other.until <= @until
}

// Cuts the period at those of the times that are inside it.
pub fn Period.cut_at(self, times: [Second]) -> List<Period> {
  claim every piece in result { @from <= piece.from < piece.until <= @until }
  claim result.sum(piece => piece.until - piece.from) == @until - @from

  var pieces = List<Period>(), from = @from
  for until in times.sorted() {
    if from < until < @until {
      pieces.push(Period { from, until })
      from = until
    }
  }

  if from < @until { pieces.push(Period { from, until: @until }) }
  pieces
}

expect Period { from: 2, until: 9 }.cut_at([9, 5, 1, 5, 2])
  == [Period { from: 2, until: 5 }, Period { from: 5, until: 9 }]
