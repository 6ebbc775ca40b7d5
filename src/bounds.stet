// A number that's only known to lie between two others, both included.
pub data Bounds { lower: Int, upper: Int }

pub fn Bounds.exactly(number: Int) -> Bounds { Bounds { lower: number, upper: number } }

pub spec fn is_within(number: Int, bounds: Bounds) -> Bool {
  bounds.lower <= number <= bounds.upper
}

// A lower and an upper figure as proofs work them out, with no limit on their size.
pub spec data Figures { lower: Int, upper: Int }

pub spec fn Bounds.equal(self, figures: Figures) -> Bool {
  @lower == figures.lower and @upper == figures.upper
}

// Bounds on the sum of two such numbers.
pub fn Bounds.plus(self, other: Bounds) -> Bounds {
  Bounds { lower: @lower + other.lower, upper: @upper + other.upper }
}

// Combines two pairs of bounds on the same number.
pub fn Bounds.within(self, other: Bounds) -> Bounds {
  Bounds { lower: max(@lower, other.lower), upper: min(@upper, other.upper) }
}

// Bounds on the difference between two such numbers.
pub fn Bounds.minus(self, other: Bounds) -> Bounds {
  Bounds { lower: @lower - other.upper, upper: @upper - other.lower }
}

pub fn Bounds.overlaps(self, other: Bounds) -> Bool {
  max(@lower, other.lower) <= min(@upper, other.upper)
}

// Bounds on the higher of two such numbers.
pub fn Bounds.higher(self, other: Bounds) -> Bounds {
  Bounds { lower: max(@lower, other.lower), upper: max(@upper, other.upper) }
}

pub fn Bounds.total(all: [Bounds]) -> Bounds {
  Bounds { lower: all.sum(bounds => bounds.lower), upper: all.sum(bounds => bounds.upper) }
}

// Bounds on the highest of some numbers of cars, which is 0 if there are none.
pub fn Bounds.highest(all: [Bounds]) -> Bounds {
  var highest = Bounds.exactly(0)
  for bounds in all { highest = highest.higher(bounds) }
  highest
}
