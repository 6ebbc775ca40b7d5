// A tenant's time over its allotment, as the unbroken stretches that its statement lists.
import ./crowd { Crowd }
import ./month { Garage, Month }
import ./period { Period }

pub data Spell {
  period: Period,
  allotment: Int,
  // The tenant's highest lower figure.
  most_cars: Int,
  seconds_while_full: Int,
  // For these, the tenant's complete stays alone don't exceed the allotment.
  seconds_by_hand_count: Int,
}

// The spells of the tenant at this position, earliest first.
pub fn spells_of(garage: Garage, month: Month, index: Size) -> List<Spell> {
  proved require month.is_made_from(garage), index < garage.tenants.size

  complete = Crowd.of(month.occupancy.tenants[index].stays.filter(stay => stay.kind == :complete))
  var pieces = List<Spell>()
  for hour in 0..month.hours.size {
    pieces.append(pieces_of(garage, month, hour, index, complete))
  }

  joined(pieces)
}

// The time over in the hour at this position, with a piece for each of the tenant's figures.
fn pieces_of(
  garage: Garage,
  month: Month,
  hour: Size,
  index: Size,
  complete: Crowd,
) -> List<Spell> {
  figures = month.hours[hour]
  allotment = garage.tenants[index].spaces_on(figures.hour.date)
  full = figures.during.garage.surely_full(garage.capacity)
  unexplained = complete.timeline(figures.hour.period).not_over(allotment)
  figures.overrun(garage.tenants, index).spans.map(span => Spell {
    period: span.period,
    allotment,
    most_cars: span.cars.lower,
    seconds_while_full: full.seconds_in(span.period),
    seconds_by_hand_count: unexplained.seconds_in(span.period),
  })
}

fn joined(pieces: [Spell]) -> List<Spell> {
  var spells = List<Spell>()
  for piece in pieces {
    if spells.last() is some(last) and last.runs_into(piece) {
      spells[spells.size - 1] = last.through(piece)
    } else {
      spells.push(piece)
    }
  }

  spells
}

fn Spell.runs_into(self, next: Spell) -> Bool {
  @period.until == next.period.from and @allotment == next.allotment
}

fn Spell.through(self, next: Spell) -> Spell {
  Spell {
    period: Period { from: @period.from, until: next.period.until },
    allotment: @allotment,
    most_cars: max(@most_cars, next.most_cars),
    seconds_while_full: @seconds_while_full + next.seconds_while_full,
    seconds_by_hand_count: @seconds_by_hand_count + next.seconds_by_hand_count,
  }
}

// Whether the period shares a second with any of the spells, which are in order of time.
pub fn meet(spells: [Spell], period: Period) -> Bool {
  ended = spells.partition_point(spell => spell.period.until <= period.from)
  spells.get(ended) is some(next) and next.period.seconds_shared_with(period) > 0
}
