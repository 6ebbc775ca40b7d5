// The figures for the whole garage, for each tenant and for the visitors.
import parallel
import ./bounds { Bounds, is_within }
import ./counts { MarkedCount, hold_as_taken }
import ./crowd { Crowd, Verdicts, recorded_figures }
import ./period { Period, Second }
import ./stays { Party, Stay, real_cars, stays_of_party }
import ./timeline { Timeline }

pub type Occupancy {
  pub readonly garage: Crowd,
  pub readonly tenants: List<Crowd>,
  pub readonly visitors: Crowd,
  pub readonly counts: Verdicts,
}
  claim every index, tenant in @tenants {
    identical(tenant.stays, stays_of_party(@garage.stays, :tenant(index)))
  }
  claim identical(@visitors.stays, stays_of_party(@garage.stays, :visitors))
  claim have_known_parties(@garage.stays, @tenants.size)
  claim if @used_counts_hold_as_taken() {
    @garage.is_right() and @visitors.is_right() and every tenant in @tenants { tenant.is_right() }
  }
  claim if @counts.used.is_empty() {
    @garage.is_uncounted()
      and @visitors.is_uncounted()
      and every tenant in @tenants { tenant.is_uncounted() }
  }

pub spec fn Occupancy.used_counts_hold_as_taken(self) -> Bool {
  hold_as_taken(@counts.used, @garage.stays)
}

fn is_known(party: Party, tenant_count: Int) -> Bool {
  match party {
    :visitors => true
    :tenant(index) => index < tenant_count
  }
}

pub spec fn have_known_parties(all_stays: [Stay], tenant_count: Int) -> Bool {
  every stay in all_stays { is_known(stay.party, tenant_count) }
}

pub fn Occupancy.of(
  take all_stays: List<Stay>,
  counts: [MarkedCount],
  tenant_count: Size,
) -> Occupancy {
  require all_stays.all(stay => is_known(stay.party, tenant_count))
  claim identical(result.garage.stays, old all_stays) and result.tenants.size == tenant_count
  claim result.counts.are_on(counts, result.garage.stays)

  var garage = Crowd.of(all_stays)
  verdicts = garage.tighten(counts)
  tenants = parallel.filled_by(tenant_count, index => garage.part(:tenant(index)))
  visitors = garage.part(:visitors)
  Occupancy { garage, tenants, visitors, counts: verdicts }
}

// Every car is one tenant's or a visitor's, so none is left out or counted twice.
pub proof fn real_cars_add_up(occupancy: Occupancy, second: Second) {
  claim occupancy.tenants.sum(tenant => real_cars(tenant.stays, second))
      + real_cars(occupancy.visitors.stays, second)
    == real_cars(occupancy.garage.stays, second)

  all_tenants_add_up(occupancy, stay => stays.was_there(stay, second))
}

proof fn first_tenants_add_up(occupancy: Occupancy, size: Int, is_counted: fn(Stay) -> Bool) {
  require 0 <= size <= occupancy.tenants.size
  claim occupancy.tenants[..size].sum(tenant => tenant.stays.count(is_counted))
      + occupancy.visitors.stays.count(is_counted)
    == occupancy.garage.stays.count(stay => is_known(stay.party, size) and is_counted(stay))

  if size > 0 {
    first_tenants_add_up(occupancy, size - 1, is_counted)
    one_more_tenant(occupancy.garage.stays, size - 1, is_counted)
  } else {
    visitors_come_first(occupancy.garage.stays, is_counted)
  }
}

proof fn visitors_come_first(all_stays: [Stay], is_counted: fn(Stay) -> Bool) {
  claim all_stays.count(stay => is_known(stay.party, 0) and is_counted(stay))
    == all_stays.filter(stay => stay.party == :visitors).count(is_counted)
}

proof fn one_more_tenant(all_stays: [Stay], index: Size, is_counted: fn(Stay) -> Bool) {
  claim all_stays.count(stay => is_known(stay.party, index + 1) and is_counted(stay))
    == all_stays.count(stay => is_known(stay.party, index) and is_counted(stay))
      + all_stays.filter(stay => stay.party == :tenant(index)).count(is_counted)
}

proof fn recorded_figures_add_up(occupancy: Occupancy, second: Second) {
  spec garage = recorded_figures(occupancy.garage.stays, second)
  spec visitors = recorded_figures(occupancy.visitors.stays, second)
  claim occupancy.tenants.sum(tenant => recorded_figures(tenant.stays, second).lower)
      + visitors.lower
    == garage.lower
  claim occupancy.tenants.sum(tenant => recorded_figures(tenant.stays, second).upper)
      + visitors.upper
    == garage.upper

  all_tenants_add_up(occupancy, stay => stays.is_complete_at(stay, second))
  all_tenants_add_up(occupancy, stay => stay.window.has(second))
}

proof fn all_tenants_add_up(occupancy: Occupancy, is_counted: fn(Stay) -> Bool) {
  claim occupancy.tenants.sum(tenant => tenant.stays.count(is_counted))
      + occupancy.visitors.stays.count(is_counted)
    == occupancy.garage.stays.count(is_counted)

  first_tenants_add_up(occupancy, occupancy.tenants.size, is_counted)
}

// What hand counts show about the garage without showing whose cars it concerns: cars that were
// surely there add to its lower figure, and cars that had surely gone come off its upper one.
pub data Unattributed { to_lower: Int, to_upper: Int }

// The figures at one moment.
pub data Snapshot {
  tenants: List<Bounds>,
  visitors: Bounds,
  unattributed: Unattributed,
  garage: Bounds,
}

pub spec fn Snapshot.holds_for(self, cars: Occupancy, second: Second) -> Bool {
  is_within(real_cars(cars.garage.stays, second), @garage)
    and is_within(real_cars(cars.visitors.stays, second), @visitors)
    and @tenants.size == cars.tenants.size
    and every index, tenant in cars.tenants {
      is_within(real_cars(tenant.stays, second), @tenants[index])
    }
}

pub spec fn Snapshot.follows(self, cars: Occupancy, second: Second) -> Bool {
  @garage.equal(cars.garage.figures_at(second))
    and @visitors.equal(cars.visitors.figures_at(second))
    and @tenants.size == cars.tenants.size
    and every index, tenant in cars.tenants { @tenants[index].equal(tenant.figures_at(second)) }
}

// The sums hold by the definition of what's unattributed, so the last part says that it hides no
// slip.
pub spec fn Snapshot.adds_up(self, cars: Occupancy) -> Bool {
  @garage.lower == @tenants.sum(own => own.lower) + @visitors.lower + @unattributed.to_lower
    and @garage.upper == @tenants.sum(own => own.upper) + @visitors.upper + @unattributed.to_upper
    and if cars.counts.used.is_empty() {
      @unattributed == Unattributed { to_lower: 0, to_upper: 0 }
    }
}

pub fn Occupancy.at(self, second: Second) -> Snapshot {
  claim result.follows(self, second)
  claim if @used_counts_hold_as_taken() { result.holds_for(self, second) }
  claim result.adds_up(self)

  garage = @garage.cars_at(second)
  tenants = @tenants.map(tenant => tenant.cars_at(second))
  visitors = @visitors.cars_at(second)
  prove if @counts.used.is_empty() {
    tenants.sum(cars => cars.lower) + visitors.lower == garage.lower
      and tenants.sum(cars => cars.upper) + visitors.upper == garage.upper
  } by {
    recorded_figures_add_up(self, second)
    crowd.counts_only_tighten(@garage, second)
    crowd.counts_only_tighten(@visitors, second)
    prove every index, tenant in @tenants {
      tenants[index].equal(recorded_figures(tenant.stays, second))
    } by {
      crowd.counts_only_tighten(tenant, second)
    }

    prove tenants.sum(cars => cars.lower)
      == @tenants.sum(tenant => recorded_figures(tenant.stays, second).lower)
    prove tenants.sum(cars => cars.upper)
      == @tenants.sum(tenant => recorded_figures(tenant.stays, second).upper)
  }

  unattributed = Unattributed {
    to_lower: garage.lower - tenants.sum(cars => cars.lower) - visitors.lower,
    to_upper: garage.upper - tenants.sum(cars => cars.upper) - visitors.upper,
  }

  Snapshot { tenants, visitors, unattributed, garage }
}

// The figures over a period.
pub data Timelines { tenants: List<Timeline>, visitors: Timeline, garage: Timeline }

pub spec fn Timelines.holds_for(self, cars: Occupancy) -> Bool {
  @garage.holds_for(cars.garage.stays)
    and @visitors.holds_for(cars.visitors.stays)
    and @tenants.size == cars.tenants.size
    and every index, tenant in cars.tenants { @tenants[index].holds_for(tenant.stays) }
}

pub spec fn Timelines.follows(self, cars: Occupancy, period: Period) -> Bool {
  cars.garage.is_followed_by(@garage, period)
    and cars.visitors.is_followed_by(@visitors, period)
    and @tenants.size == cars.tenants.size
    and every index, tenant in cars.tenants { tenant.is_followed_by(@tenants[index], period) }
}

pub fn Occupancy.during(self, period: Period) -> Timelines {
  claim result.follows(self, period)
  claim if @used_counts_hold_as_taken() { result.holds_for(self) }

  Timelines {
    tenants: @tenants.map(tenant => tenant.timeline(period)),
    visitors: @visitors.timeline(period),
    garage: @garage.timeline(period),
  }
}
