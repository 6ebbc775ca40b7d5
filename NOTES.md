# Notes

## Open questions
None.

## Rules that must always hold
Comments in src/ cite these by number. "The six conditions" are in README.md.

1. On the six conditions, the number of cars that were really there is never below the lower figure or
   above the upper one.
2. A tenant is reported over its allotment only when even the lower figure exceeds it. On the six
   conditions, it then really had more cars there than spaces.
3. Tenants' and visitors' cars add up to the garage's at every moment.
4. A car that's parked overnight is still counted the next day, and the next month, with no second entry.
5. Hand counts only ever tighten what the records give, and one that can't be true changes nothing.
6. A row that can't be understood stops the run, with its file and line. It's never skipped or guessed at.
7. A month with no gate record in it, by the garage's local date, never gets figures. One is enough.
8. A warning is given just when README.md's rule for it says so, and changes no figure. The report,
   `--hourly` and `--statement` give the same ones.
9. A statement's spells are just the seconds for which the report has the tenant over, so their
   lengths add up to its time over.
10. At every second of a spell, more listed stays are under way than the allotment, except for just
    the time given under `By hand count`.
11. A statement never shows another tenant's or a visitor's stay.
12. Whatever the report refuses, the statement refuses too.
13. With `--visitor-limit`, a visitor's missed record never leaves a car in doubt for longer than the
    limit. Without hand counts, the limit changes no tenant's figures.
14. A hand count before the first gate record, after the last, or on a local day with none is never
    taken to show that a car was there.

## Other rules

### Reading the files
- Cards, column names and directions ignore ASCII case. Tenants' names have to match exactly. `entry`
  and `exit` are read as `in` and `out`.
- Spaces of any kind around a cell's text are ignored, but only plain spaces and tabs may stand outside
  its quotes. Any other stray quote is refused.
- Repeated gate rows count once, and rows that are all blank are passed over.
- Overlapping allotments for one tenant, a card with two tenants on one day, and a permit for a tenant
  that isn't in the allotments are refused.
- With `--zone`, a time that the clocks skipped is refused.
- In a hand count, `-00:00` has a minus sign like any other offset, since a range can end at midnight.

### Stays
- A stay belongs to whoever held the card on the day of its entry, or of its exit if the entry was missed.
- The records are taken to cover whole days, from the first one's to the last one's. A car with no exit
  is in doubt to the end of those days, and one with no record before its exit is in doubt from their
  start, unless the visitors' limit cuts that short.
- A card's entry and exit at one recorded time are a stay of no length, which a statement doesn't list.
  The car may have been turned round, or have left and come straight back. So the pair never completes
  another stay, and doubt runs on across it, with no new start for the visitors' limit.

### Hand counts
- A hand count is taken after any gate records of the same second.
- A hand count on a day before the first gate record's or after the last one's is set aside, unless it
  allows for no cars.
- A count under rule 14 can still show that cars had gone. That can settle whose car another count saw,
  and so put a tenant over, but only if the records reach that other count.

### The report and the statement
- A tenant has no spaces on a day that none of its allotments covers.
- The garage is full at or above its capacity. The capacity never caps a figure.
- Typical days split Monday to Friday from the weekend, and know nothing of holidays. Their averages
  are rounded to a tenth, so a row may miss its sum by that rounding.
- A statement's spells are in order of time. Its stays are in order of entry and its missed records in
  order of time, and then both by card, character by character, so `A10` comes before `A2`.
- A statement shows cards with their ASCII letters in capitals, and its lengths are time that really
  passed, whatever the clocks did.
