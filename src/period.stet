// Moments and stretches of time. The garage is followed to the second.

// Seconds since the start of 1970 in UTC.
pub type Second = Int

// From the start of one second up to, and not including, another.
pub data Period { from: Second, until: Second } where from <= until

pub fn Period.has(self, second: Second) -> Bool { @from <= second < @until }

pub fn Period.seconds(self) -> Int { @until - @from }

pub fn Period.just(second: Second) -> Period { Period { from: second, until: second + 1 } }

pub fn Period.overlaps(self, other: Period) -> Bool { @from < other.until and other.from < @until }

pub fn Period.contains(self, other: Period) -> Bool {
  @from <= other.from and other.until <= @until
}
