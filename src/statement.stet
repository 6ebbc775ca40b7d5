// One tenant's statement. It's sent to that tenant, so it shows nobody else's stays.
import ./month { Garage, Month }
import ./reliability
import ./spell_rules { are_time_over, seconds_not_over, share_a_second }
import ./spells { Spell, spells_of }
import ./stays { Stay }
import ./wording { duration }

// For the tenant at this position.
pub fn statement_of(garage: Garage, month: Month, index: Size) -> Text {
  proved require month.is_made_from(garage), index < garage.tenants.size

  over = spells_of(garage, month, index)
  sections: List<Text> = [
    heading(garage, month, index),
    spells_section(garage, over),
    stays_section(garage, stays_during(garage, month, index, over)),
    missed_section(garage, missed_records(garage, month, index)),
  ]
  sections.join("\n")
}

fn heading(garage: Garage, month: Month, index: Size) -> Text {
  proved require month.is_made_from(garage), index < garage.tenants.size

  warnings = reliability.warning_lines(garage, month)
  """
    STATEMENT FOR {garage.tenants[index].name}, {wording.month_name(month.name)}
    {wording.days(garage.local, month.period)}
    {wording.limit_line(garage.visitor_limit)}{warnings}
    """
}

// The tenant's complete stays that share a second with a spell.
fn stays_during(garage: Garage, month: Month, index: Size, over: [Spell]) -> List<Stay> {
  proved require month.is_made_from(garage), index < garage.tenants.size
  proved require are_time_over(over, garage, month, index)

  // Rule 11.
  claim every stay in result { stay.party == :tenant(index) }

  // Each is listed once.
  claim is_permutation(result, month.occupancy.garage.stays.filter(stay => {
    stay.party == :tenant(index) and stay.kind == :complete and share_a_second(over, stay.window)
  }))

  // Rule 10.
  claim every spell in over {
    seconds_not_over(spell.period, result, spell.allotment) == spell.seconds_by_hand_count
  }

  own = month.occupancy.tenants[index].stays
  met = own.filter(stay => stay.kind == :complete and spells.meet(over, stay.window))
  listed = in_order(garage, met)
  prove identical(
    met,
    own.filter(stay => stay.kind == :complete and share_a_second(over, stay.window)),
  )
  prove every spell in over {
    seconds_not_over(spell.period, listed, spell.allotment)
      == seconds_not_over(spell.period, own, spell.allotment)
  } by {
    spell_rules.listed_stays_are_enough(over, spell, own, listed)
  }

  listed
}

// The tenant's stays that have only one record, if that's on a reported day.
fn missed_records(garage: Garage, month: Month, index: Size) -> List<Stay> {
  claim every stay in result { stay.party == :tenant(index) }
  claim is_permutation(result, month.occupancy.garage.stays.filter(stay => {
    stay.party == :tenant(index) and match stay.kind {
      :complete => false
      :missed_exit => month.period.has(stay.window.from)
      :missed_entry => month.period.has(stay.window.until)
    }
  }))

  missed = month.stays().filter(stay => stay.party == :tenant(index) and stay.kind != :complete)
  in_order(garage, missed)
}

fn in_order(garage: Garage, listed: [Stay]) -> List<Stay> {
  claim is_permutation(result, listed)

  listed.sorted_by(stay => (stay.first_record(), garage.gate.card(stay.card).key[..]))
}

fn spells_section(garage: Garage, over: [Spell]) -> Text {
  section(
    "TIME OVER ALLOTMENT",
    duration(over.sum(spell => spell.period.seconds())),
    ["From", "Until", "Length", "Allotment", "By up to", "While full", "By hand count"],
    over.map(spell => [
      garage.local.show_exactly(spell.period.from),
      garage.local.show_exactly(spell.period.until),
      duration(spell.period.seconds()),
      "{spell.allotment}",
      "{spell.most_cars - spell.allotment}",
      duration(spell.seconds_while_full),
      duration(spell.seconds_by_hand_count),
    ]),
  )
}

fn stays_section(garage: Garage, listed: [Stay]) -> Text {
  section(
    "STAYS IN THAT TIME",
    "{listed.size}",
    ["Card", "In", "Out", "Length"],
    listed.map(stay => [
      garage.gate.card(stay.card).key,
      garage.local.show_exactly(stay.window.from),
      garage.local.show_exactly(stay.window.until),
      duration(stay.window.seconds()),
    ]),
  )
}

fn missed_section(garage: Garage, missed: [Stay]) -> Text {
  section("MISSED RECORDS", "{missed.size}", ["Card", "Recorded", "Missing"], missed.map(stay => [
    garage.gate.card(stay.card).key,
    garage.local.show_exactly(stay.first_record()),
    if stay.kind == :missed_exit { "exit" } else { "entry" },
  ]))
}

fn section(title: Str, total: Str, take columns: List<Text>, take rows: List<List<Text>>) -> Text {
  if rows.is_empty() { return "{title}: none\n" }

  rows.insert(0, columns)
  "{title}: {total}\n{wording.table_of(rows)}"
}
