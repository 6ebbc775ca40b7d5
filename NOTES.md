# Notes

## Open questions
- **How do the figures add up after a hand count?** A count can show that one of two cars with missed
  exits is still there, without showing whose. The garage's figure is then exact, while both owners'
  stay open. Giving the car to either could accuse a tenant wrongly, so the difference has a line of
  its own, "unattributed", with which the figures add up. Without hand counts it's always 0.
- **Which is right when a hand count and the gate records can't both be?** The spec doesn't say. The
  records win, and of two counts that contradict each other the earlier wins, or the lower if they
  have the same time. The report lists the counts that were set aside. So a count of an empty garage
  doesn't clear a tenant whose missed exit and missed entry look like one long stay. The alternative is
  to put the stays that such a count contradicts in doubt.
- **Should a hand count be able to put a tenant over?** It can now. If a counted car has no record at
  all, such as a tailgater's, or the count is one too high, it's taken for a car whose exit was missed,
  and that car's tenant can be reported over wrongly. The alternatives are a default margin, or to
  judge the time over from the gate records alone.
- **Is a car that leaves and comes back at one recorded time parked throughout?** It's only in the
  upper figure, even overnight, since the same records fit a car that was turned round between a missed
  exit and a missed entry. One complete stay would be right more often, but could accuse a tenant wrongly.
- **What about a time in the hour that the clocks repeat?** Without a UTC offset it's taken as the
  first, so a tenant can be reported over wrongly for up to that hour. The alternative is to refuse the
  row, which stops the month's report until someone adds the offset.
- **Is a day with no gate records quiet, or missing?** It counts as quiet, and is listed at the end of
  the report. So if a month's export is left out between two others, that month is "never full". The
  alternative is to refuse a long gap, or to leave its days out.

## Rules that must always hold
1. On the conditions below, the number of cars that were really there is never below the lower figure
   or above the upper one.
2. A tenant is reported over its allotment only when even the lower figure exceeds it. On the
   conditions below, it then really had more cars there than spaces.
3. Tenants' and visitors' cars add up to the garage's at every moment.
4. A car that's parked overnight is still counted the next day, and the next month, with no second entry.
5. Hand counts only ever tighten what the records give, and one that can't be true changes nothing.
6. A row that can't be understood stops the run, with its file and line. It's never skipped or guessed at.

What rules 1 and 2 say about the real cars rests on five conditions, which no records can confirm:
- Every visit has its entry or its exit on record, at its true time. Leaving and coming back at one
  recorded time doesn't end a visit.
- A card is one car at a time.
- No missed exit is followed by a missed entry of the same card. That looks like one long stay, so the
  lower figure has a car that was away, and its tenant can be reported over when it wasn't.
- No card comes in twice, or goes out twice, within one second, or one minute if the times have no
  seconds. That looks like a repeated row, so the upper figure can lack a car that was there.
- Each hand count that's used is true, within its margin.

## Other rules
- A stay belongs to whoever held the card on the day of its entry, or of its exit if the entry was missed.
- A tenant has no spaces on a day that none of its allotments covers.
- Overlapping allotments for one tenant, a card with two tenants on one day, and a permit for a tenant
  that isn't in the allotments are refused.
- Cards, column names and directions ignore ASCII case. Tenants' names have to match exactly.
  `entry` and `exit` are read as `in` and `out`. Spaces of any kind around a cell are ignored.
- Repeated gate rows count once, and rows that are all blank are passed over.
- A card's entry and exit at the same recorded time are a stay of no length. The car may have been
  turned round, or have left and come straight back. So they never complete another stay, and a car
  that's in doubt before or after them is in doubt across them. An entry and an exit with such a pair
  between them are taken as a missed exit and then a missed entry.
- A hand count is taken after any gate records of the same second.
- A hand count on a day that the gate records don't cover is set aside, unless it allows for no cars.
- A car with no exit by the end of the records is in doubt from its entry, since its exit may have
  been missed. A car with no earlier record before its exit is in doubt from the start of the records.
- The records are taken to cover whole days, from the first one's to the last one's. Only those days
  of the month are reported. A day between them with no records counts as quiet, and is listed.
- With `--zone`, a time that the clocks skipped is refused. One that they repeated is taken as the
  first, unless it has a UTC offset.
- The garage is full at or above its capacity. The capacity never caps a figure.
- Typical days split Monday to Friday from the weekend, and know nothing of holidays. Their averages
  are rounded to a tenth, so a row may miss its sum by that rounding.
