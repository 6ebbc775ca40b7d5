// The tenants, the spaces that they're allotted, and who holds their permits.
import time { Date }
import ./sheet { Sheet }
import ./stays { Party }

// A run of days, with both ends included. An end that's none is open.
data Term { from: Date?, to: Date? }

fn is_in_order(first: Date?, last: Date?) -> Bool {
  if first is some(earlier) and last is some(later) { earlier <= later } else { true }
}

spec fn Term.covers(self, date: Date) -> Bool { (@from else date) <= date <= (@to else date) }

fn Term.has(self, date: Date) -> Bool { is_in_order(@from, date) and is_in_order(date, @to) }

fn Term.overlaps(self, other: Term) -> Bool {
  is_in_order(@from, other.to) and is_in_order(other.from, @to)
}

const term_columns = ["from", "to"]

fn read_term(rows: Sheet) -> Term {
  term = Term { from: rows.optional_date("from"), to: rows.optional_date("to") }
  if not is_in_order(term.from, term.to) { fail rows.bad_row("from is after to") }
  term
}

data Allotment { term: Term, spaces: Size }

pub type Tenant { pub readonly name: Text, allotments: List<Allotment> = [] }
  claim every one in @allotments {
    every other in @allotments { one == other or not one.term.overlaps(other.term) }
  }

pub fn Tenant.spaces_on(self, date: Date) -> Size {
  claim every allotment in @allotments {
    if allotment.term.covers(date) { result == allotment.spaces }
  }

  claim result == 0 or any allotment in @allotments { allotment.term.covers(date) }

  @allotments.first_where(allotment => allotment.term.has(date))?.spaces else 0
}

// Returns the tenants in the order in which the allotments first name them.
pub fn read_allotments(text: Str) -> List<Tenant> {
  var rows = Sheet.open(text, ["tenant", "spaces"], optional: term_columns)
  var tenants = Map<Text, Tenant>()
  while rows.next() {
    name = rows.text("tenant")
    allotment = Allotment { term: read_term(rows), spaces: rows.number("spaces") }
    edit tenant = tenants.get_or_insert(name, Tenant { name })
    if tenant.allotments.any(other => other.term.overlaps(allotment.term)) {
      fail rows.bad_cell("tenant", "already has an allotment on some of those days")
    }

    tenant.allotments.push(allotment)
  }

  tenants.values()
}

// A permit, a ticket or a number plate, spelled the same way whichever file it came from.
pub data Card { key: Text }

pub fn read_card(rows: Sheet) -> Card { Card { key: rows.text("card").upper_ascii() } }

data Permit { term: Term, tenant: Size }

pub type Permits { by_card: Map<Card, List<Permit>> }
  claim every _, permits in @by_card { has_one_holder(permits) }

spec fn has_one_holder(permits: [Permit]) -> Bool {
  every one in permits {
    every other in permits {
      one.tenant == other.tenant or not one.term.overlaps(other.term)
    }
  }
}

spec fn Permits.gives(self, card: Card, date: Date, tenant: Size) -> Bool {
  @by_card.get(card) is some(permits)
    and any permit in permits { permit.tenant == tenant and permit.term.covers(date) }
}

// A card is a tenant's just on the days that one of that tenant's permits for it covers.
pub fn Permits.holder(self, card: Card, date: Date) -> Party {
  claim every tenant: Size { (result == :tenant(tenant)) == @gives(card, date, tenant) }

  permits = @by_card.get(card) else return :visitors
  permit = permits.first_where(permit => permit.term.has(date)) else return :visitors
  :tenant(permit.tenant)
}

pub fn read_permits(text: Str, tenants: [Tenant]) -> Permits {
  var rows = Sheet.open(text, ["card", "tenant"], optional: term_columns)
  var by_card = Map<Card, List<Permit>>()
  while rows.next() {
    name = rows.text("tenant")
    tenant = tenants.find_where(tenant => tenant.name == name)
      else fail rows.bad_cell("tenant", "isn't in the allotments")
    permit = Permit { term: read_term(rows), tenant }
    edit permits = by_card.get_or_insert(read_card(rows), [])
    if permits.any(other => other.tenant != tenant and other.term.overlaps(permit.term)) {
      fail rows.bad_cell("card", "is another tenant's on some of those days")
    }

    permits.push(permit)
  }

  Permits { by_card }
}
