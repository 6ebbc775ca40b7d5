# Notes

## Open questions
None.

## Rules that must always hold
1. On the conditions below, the number of cars that were really there is never below the lower figure
   or above the upper one.
2. A tenant is reported over its allotment only when even the lower figure exceeds it. On the
   conditions below, it then really had more cars there than spaces.
3. Tenants' and visitors' cars add up to the garage's at every moment.
4. A car that's parked overnight is still counted the next day, and the next month, with no second entry.
5. Hand counts only ever tighten what the records give, and one that can't be true changes nothing.
6. A row that can't be understood stops the run, with its file and line. It's never skipped or guessed at.
7. A month with no gate record in it, by the garage's local date, never gets figures. One is enough.
8. A warning is given just when its rule says so, and the report, `--hourly` and `--statement` give the
   same ones. One is for reported days from Monday to Friday with no gate record. The other is for hand
   counts on reported days that are set aside because their cars plus their margin are below the lower
   figure.
9. A warning changes no figure.
10. A statement's spells are just the seconds for which the report has the tenant over, so their
    lengths add up to its time over.
11. At every second of a spell, more listed stays are under way than the allotment, except for just
    the time given under `By hand count`.
12. A statement never shows another tenant's or a visitor's stay.
13. Whatever the report refuses, the statement refuses too.
14. With `--visitor-limit`, a visitor's missed record never leaves a car in doubt for longer than the
    limit. Without it, no doubt is cut short.
15. Without hand counts, the limit changes no tenant's figures.
16. A hand count before the first gate record, after the last, or on a local day with none is never
    taken to show that a car was there.

What rules 1 and 2 say about the real cars rests on six conditions, which no records can confirm:
- Every visit has its entry or its exit on record, at its true time. Leaving and coming back at one
  recorded time doesn't end a visit.
- A card is one car at a time.
- No missed exit is followed by a missed entry of the same card. That looks like one long stay, so the
  lower figure has a car that was away, and its tenant can be reported over when it wasn't.
- No card comes in twice, or goes out twice, within one second, or one minute if the times have no
  seconds. That looks like a repeated row, so the upper figure can lack a car that was there.
- Each hand count that's used is true, within its margin. One under rule 16 may also include cars that
  have no record, which the figures then leave out.
- With `--visitor-limit`, no visitor's stay that's taken to have a missed record lasted longer than
  the limit.

## Other rules
The owner settled the first seven, and README.md gives the limit of each.
- What a hand count shows about the garage, but not about whose cars they are, has a line of its own,
  "unattributed". A car is never given to a tenant by a guess.
- The records win over a hand count. Of two counts that contradict each other the earlier wins, or the
  lower if they have the same time. The report lists the counts that were set aside.
- A hand count can put a tenant over. There's no default margin.
- A car that leaves and comes back at one recorded time stays in doubt.
- With `--zone`, a time that the clocks repeated is the first of the two, unless it has a UTC offset.
- A reported day with no gate records counts as quiet, and is listed, but see rules 7 and 8.
- A visitor's stay with both its records is counted whole, whatever `--visitor-limit` says.
- A stay belongs to whoever held the card on the day of its entry, or of its exit if the entry was missed.
- A tenant has no spaces on a day that none of its allotments covers.
- Overlapping allotments for one tenant, a card with two tenants on one day, and a permit for a tenant
  that isn't in the allotments are refused.
- Cards, column names and directions ignore ASCII case. Tenants' names have to match exactly.
  `entry` and `exit` are read as `in` and `out`. Spaces of any kind around a cell's text are ignored,
  but only plain spaces and tabs may stand outside its quotes. Any other stray quote is refused.
- Repeated gate rows count once, and rows that are all blank are passed over.
- A card's entry and exit at the same recorded time are a stay of no length. The car may have been
  turned round, or have left and come straight back. So they never complete another stay, and a car
  that's in doubt before or after them is in doubt across them. An entry and an exit with such a pair
  between them are taken as a missed exit and then a missed entry.
- A hand count is taken after any gate records of the same second.
- A hand count on a day before the first gate record's or after the last one's is set aside, unless it
  allows for no cars.
- A count under rule 16 can still show that cars had gone. That can settle whose car another count saw,
  and so put a tenant over, but only if the records reach that other count.
- A car with no exit by the end of the records is in doubt from its entry, since its exit may have
  been missed. A car with no earlier record before its exit is in doubt from the start of the records.
  For a visitor, `--visitor-limit` cuts both short.
- The visitors' limit runs from the entry, or back from the exit, even if the card has an entry and an
  exit at one recorded time in between. That pair doesn't start it again.
- The records are taken to cover whole days, from the first one's to the last one's. Only those days
  of the month are reported.
- With `--zone`, a time that the clocks skipped is refused.
- In a hand count, `-00:00` has a minus sign like any other offset, since a range can end at midnight.
- The garage is full at or above its capacity. The capacity never caps a figure.
- Typical days split Monday to Friday from the weekend, and know nothing of holidays. Their averages
  are rounded to a tenth, so a row may miss its sum by that rounding.
- A statement's spells are in order of time. Its stays are in order of entry and its missed records in
  order of time, and then both by card, character by character, so `A10` comes before `A2`.
- A statement shows cards with their ASCII letters in capitals, and its lengths are time that really
  passed, whatever the clocks did.
- A statement doesn't list a stay of no length, or a missed record whose own day isn't reported.
