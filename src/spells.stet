// A tenant's time over its allotment, as the unbroken stretches that its statement lists.
import ./crowd { Crowd, recorded_figures }
import ./month { Garage, Month }
import ./period { Period, Second }
import ./spell_rules {
  are_in_order, are_time_over, are_unbroken, cover, have, is_right, length_of, seconds_full,
  seconds_not_over, share_a_second,
}
import ./totals { surely_over }

pub data Spell {
  period: Period,
  allotment: Int,
  // The tenant's highest lower figure.
  most_cars: Int,
  seconds_while_full: Int,
  // For these, the tenant's complete stays alone don't exceed the allotment.
  seconds_by_hand_count: Int,
}

// The spells of the tenant at this position, earliest first.
pub fn spells_of(garage: Garage, month: Month, index: Size) -> List<Spell> {
  proved require month.is_made_from(garage), index < garage.tenants.size
  claim are_time_over(result, garage, month, index) and are_unbroken(result)

  pieces = pieces_of(garage, month, index)
  var spells = List<Spell>()
  for done, piece in pieces {
    invariant are_in_order(spells) and are_unbroken(spells)
    invariant every spell in spells {
      done > 0 and spell.period.until <= pieces[done - 1].period.until
    }

    invariant every second: Second {
      if have(pieces[..done], second) { have(spells, second) }
    }

    invariant length_of(spells) == length_of(pieces[..done])

    if spells.last() is some(last) and last.runs_into(piece) {
      proof joining_is_right(last, piece, garage, month, index)
      spells[spells.size - 1] = last.through(piece)
    } else {
      spells.push(piece)
    }
  }

  spells
}

// The time over, with a piece for each of the tenant's figures in each hour.
fn pieces_of(garage: Garage, month: Month, index: Size) -> List<Spell> {
  proved require month.is_made_from(garage), index < garage.tenants.size
  claim are_time_over(result, garage, month, index)

  complete = Crowd.of(month.occupancy.tenants[index].stays.filter(stay => stay.kind == :complete))
  prove every second: Second {
    complete.figures_at(second).lower
      == recorded_figures(month.occupancy.tenants[index].stays, second).lower
  } by {
    crowd.counts_only_tighten(complete, second)
  }

  spec periods = month.hours.map(hour => hour.clock.period)
  var pieces = List<Spell>()
  for hour_index in 0..month.hours.size {
    invariant every piece in pieces {
      piece.period.until <= period.end_of(periods[..hour_index], month.period.from)
    }

    proof period.tiles_in_turn(periods, month.period.from, month.period.until, hour_index)
    pieces.append(pieces_in(garage, month, hour_index, index, complete))
  }

  pieces
}

// Those of the hour at this position. `complete` has just the tenant's complete stays.
fn pieces_in(
  garage: Garage,
  month: Month,
  hour_index: Size,
  index: Size,
  complete: Crowd,
) -> List<Spell> {
  proved require month.is_made_from(garage),
    hour_index < month.hours.size,
    index < garage.tenants.size
  proved require every second: Second {
    complete.figures_at(second).lower
      == recorded_figures(month.occupancy.tenants[index].stays, second).lower
  }

  claim are_in_order(result)
  claim every piece in result { is_right(piece, garage, month, index) }
  claim every piece in result { month.hours[hour_index].clock.period.contains(piece.period) }
  claim cover(result, garage, month, index, month.hours[hour_index].clock)
  claim length_of(result) == surely_over(garage, month, month.hours[hour_index], index)

  hour = month.hours[hour_index]
  allotment = garage.tenants[index].spaces_on(hour.clock.date)
  full = hour.during.garage.surely_full(garage.capacity)
  recorded = complete.timeline(hour.clock.period)
  unexplained = recorded.not_over(allotment)
  over = hour.overrun(garage.tenants, index)
  pieces = over.spans.map(span => Spell {
    period: span.period,
    allotment,
    most_cars: span.cars.lower,
    seconds_while_full: full.seconds_in(span.period),
    seconds_by_hand_count: unexplained.seconds_in(span.period),
  })

  spec (cars, whole) = (month.occupancy.tenants[index], hour.clock.period)
  prove hour.during.follows(month.occupancy, whole)
  proof spell_rules.spans_over(cars, hour.during.tenants[index], whole, allotment)
  prove length_of(pieces) == over.spans.sum(span => span.period.until - span.period.from)
  prove every piece in pieces {
    whole.contains(piece.period) and piece.period.from < piece.period.until
  }

  prove every piece in pieces { cars.figures_at(piece.period.from).lower == piece.most_cars }
  prove every piece in pieces {
    piece.seconds_while_full == seconds_full(piece.period, month.occupancy.garage, garage.capacity)
  } by {
    spell_rules.spans_full(
      month.occupancy.garage, hour.during.garage, whole, piece.period, garage.capacity,
    )
  }

  prove every piece in pieces {
    piece.seconds_by_hand_count == seconds_not_over(piece.period, cars.stays, allotment)
  } by {
    spell_rules.spans_not_over(complete, cars.stays, recorded, whole, piece.period, allotment)
  }

  prove every at, span in over.spans { pieces[at].period == span.period }

  pieces
}

proof fn joining_is_right(last: Spell, next: Spell, garage: Garage, month: Month, index: Size) {
  require is_right(last, garage, month, index),
    is_right(next, garage, month, index),
    last.runs_into(next)
  claim is_right(last.through(next), garage, month, index)

  range_list_join(last.period.from, last.period.until, next.period.until)
}

fn Spell.runs_into(self, next: Spell) -> Bool {
  @period.until == next.period.from and @allotment == next.allotment
}

fn Spell.through(self, next: Spell) -> Spell {
  Spell {
    period: Period { from: @period.from, until: next.period.until },
    allotment: @allotment,
    most_cars: max(@most_cars, next.most_cars),
    seconds_while_full: @seconds_while_full + next.seconds_while_full,
    seconds_by_hand_count: @seconds_by_hand_count + next.seconds_by_hand_count,
  }
}

// Whether the period shares a second with any of the spells, which are in order of time.
pub fn meet(spells: [Spell], period: Period) -> Bool {
  proved require are_in_order(spells),
    every spell in spells { spell.period.from < spell.period.until }
  claim result == share_a_second(spells, period)

  ended = spells.partition_point(spell => spell.period.until <= period.from)
  spells.get(ended) is some(next) and next.period.seconds_shared_with(period) > 0
}
