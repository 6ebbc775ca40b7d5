# Makes up a garage's traffic from the start of 2026, and writes the command's four input files.
# What really happened in each hour goes to truth.csv, and one total for February to while_full.csv.
#
# Variables: days, tenants, cards (for each tenant), visitors (each weekday), capacity, and missed,
# the share of exits that the gate misses. It misses a quarter as many entries. Times are minutes.
# If hidden is 1, a missed exit may be followed by a missed entry, and there are no hand counts.

function stamp(minute,    day, month) {
  day = int(minute / 1440)
  for (month = 1; day >= month_days[month]; month++) day -= month_days[month]
  return sprintf("2026-%02d-%02d %02d:%02d", month, day + 1, minute % 1440 / 60, minute % 60)
}

function between(low, high) { return int(low + (rand() + rand()) / 2 * (high - low)) }

function stay(group, card, from, until,    has_entry) {
  has_entry = (missed_exit[card] && !hidden) || rand() >= missed / 4

  # No program could tell a missed exit and then a missed entry from one long stay. As README.md says,
  # the figures then have the car while it was away, so here the truth has it too.
  if (missed_exit[card] && !has_entry) {
    from = left_at[card]
    print card > "hidden.txt"
  }

  change[group, from]++; change[group, until]--
  change["garage", from]++; change["garage", until]--
  left_at[card] = until
  missed_exit[card] = has_entry && rand() < missed
  if (has_entry) print stamp(from) ",in," card > "gate.csv"
  if (!missed_exit[card]) print stamp(until) ",out," card > "gate.csv"
}

function is_weekend(day) { return day % 7 == 2 || day % 7 == 3 }

function drive_to_work(group, card,    day, from, until) {
  for (day = 0; day < days - 1; day++) {
    from = day * 1440 + between(390, 630)
    if (from <= until || rand() > (is_weekend(day) ? 0.04 : 0.75)) continue
    until = from + (rand() < 0.02 ? between(1300, 1900) : between(300, 720))
    stay(group, card, from, until)
  }
}

# A row for each hour: the cars at its start, their peak, and the seconds at or above `limit`. Those
# minutes of February are listed in `reached`.
function write_truth(group, limit,    minute, cars, first, peak, seconds) {
  first_found[group] = found + 1
  for (minute = 0; minute < days * 1440; minute++) {
    if ((group, minute) in change) cars += change[group, minute]
    if (minute % 60 == 0) { first = cars; peak = 0; seconds = 0 }
    if (cars > peak) peak = cars
    if (cars >= limit) seconds += 60
    if (cars >= limit && minute >= 31 * 1440 && minute < 59 * 1440) reached[++found] = minute
    if (minute % 60 == 59) print stamp(minute - 59), group, first + 0, peak, seconds > "truth.csv"
    if (group == "garage" && (minute % 1440 == 660 || minute % 1440 == 1380) && rand() < 0.4) {
      if (!hidden) print stamp(minute), cars + 0 > "counts.csv"
    }
  }

  last_found[group] = found
}

# The seconds of February for which each tenant was over and the garage was full.
function write_while_full(    at, is_full, tenant, name, seconds) {
  for (at = first_found["garage"]; at <= last_found["garage"]; at++) is_full[reached[at]] = 1
  for (tenant = 1; tenant <= tenants; tenant++) {
    name = "Tenant " tenant
    seconds = 0
    for (at = first_found[name]; at <= last_found[name]; at++) seconds += 60 * is_full[reached[at]]
    print name, seconds > "while_full.csv"
  }
}

BEGIN {
  srand(1)
  OFS = ","
  split("31 28 31 30 31 30 31 31 30 31 30 31", month_days, " ")
  print "time,direction,card" > "gate.csv"
  print "tenant,spaces" > "allotments.csv"
  print "card,tenant" > "permits.csv"
  print "time,cars" > "counts.csv"

  for (tenant = 1; tenant <= tenants; tenant++) {
    name = "Tenant " tenant
    spaces = int(cards * (0.6 + 0.4 * tenant / tenants))
    print name, spaces > "allotments.csv"
    for (card = 1; card <= cards; card++) {
      print "P" tenant "-" card, name > "permits.csv"
      drive_to_work(name, "P" tenant "-" card)
    }

    write_truth(name, spaces + 1)
  }

  for (day = 0; day < days; day++) {
    for (left = is_weekend(day) ? visitors / 10 : visitors; left >= 1; left--) {
      from = day * 1440 + between(480, 1020)
      stay("visitors", "T" (++tickets), from, from + between(5, 200))
    }
  }

  write_truth("visitors", 1)
  write_truth("garage", capacity)
  write_while_full()
}
