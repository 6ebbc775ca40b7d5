# Reviews

## 2027-01-07, at c0067dc

One bug, of speed. No panic was found, and no figure that SPEC.md, README.md or NOTES.md rules out.

### What was tried
- 36,000 made-up garages through the built program, in all three forms, with missed records, true and
  false hand counts and visitors' limits, across clock changes and the ends of months. Where the counts
  were true, the hourly figures were checked against the real cars. For 6,500 small ones, they and the
  number of counts set aside were checked against every possible history.
- The hours of every named zone around its clock changes, from 2024 to 2028, against Python's. A few
  zones differ, such as Havana and Vancouver. The program's zone data is the newer (2026f, to 2025b).
- Odd times, numbers, limits and zone names, years 1 and 9998, a byte order mark, CRLF, UTF-16, stray
  quotes, and the line numbers of bad rows.
- A file that's empty, cut short, named twice, linked or piped in, the hourly table fed back in, and a
  full disk.
- A year of records for 400 and for 1,700 spaces, and the gaps below.

### Bug 1: a year's hand counts make one month's report take minutes
Make a year of a garage whose visitors leave by a free exit, so that only their entries are recorded.
It has 1.0 million records and 297 true hand counts, which is under one a day.

    awk -v days=364 -v tenants=40 -v cards=50 -v visitors=1000 -v capacity=1700 \
      -v missed=0.03 -v hidden=0 -f test/simulate.awk
    grep -v ',out,T' gate.csv > free_exit.csv
    tmp/main free_exit.csv --month 2026-06 --capacity 1700 \
      --allotments allotments.csv --permits permits.csv --counts counts.csv

It should take seconds. These are SPEC.md's "occasional hand counts", and README.md gives 9 seconds for
a year, and 5 for two months with no visitor's exit. **It took 290 seconds,** and printed nothing
meanwhile. On a busier machine it took 360, against 19 without `--counts`, 62 with
`--visitor-limit 4`, and 9 with the visitors' exits left in.

A small garage with ordinary records does the same if it's counted often. Use `cards=10`,
`visitors=200` and a capacity of 400 (260,000 records), and count it hourly from 08:00 to 17:00:

    awk -F, 'BEGIN { print "time,cars" }
      $2 == "garage" && $1 ~ / (0[89]|1[0-7]):00/ { print $1 "," $3 }' truth.csv > counts.csv

With those 3,640 counts, **June's report took 121 seconds,** against 0.4 with none. The 1,700-space
garage took over 200. README.md does say that the time grows faster than the number of counts, but the
longest that it gives is half a minute. Passing only June's counts is quick, but widens June's figures.

### For the owner to decide
README.md or NOTES.md names or implies each of these, so none is counted as a bug. Each was seen, and
could hurt a user. Unless it says otherwise, tenant A has 1 space and the cards P1 and P2, the dates are
in January 2026, every hand count is true, and **there was no warning**.

1. **An export that ends in mid-day can put a tenant over in the month before.** P1 comes on the 29th,
   and its exit is missed. P2 parks on the 30th from 09:00 to 17:00. The export is taken on the morning
   of 2 February, and ends with a visitor's entry at 07:00. A count at 11:00 finds that car and a later
   one. The later one is taken for P1, and A is over for 8h on the 30th. With the whole day's export,
   it isn't over. README.md advises a few days past the month's end, but not that they be whole days.
2. **A visitor with all its records can be cut by the limit, and put a tenant over.** With a limit of
   4, a visitor comes at 07:00, goes out and in at 12:00, and leaves at 19:00. P1 comes at 08:00, leaves
   unrecorded before 09:00, and P2 parks from 09:00 to 18:00. A count of 2 at 13:00 puts A over for
   4h 00m 01s. Without the limit, it isn't over.
3. **A statement doesn't say that it rests on a limit.** With P1 and P2 as in 2, a visitor comes at
   09:00, stays past 15:00, and has no exit. With a limit of 4, a count of 2 at 15:00 gives A a
   statement of 6h 00m 01s over, all `By hand count`. Without the limit, it isn't over.
4. **A missed exit and then a missed entry are one long stay, even when the card has changed hands.**
   A's lease and its permit for P1 end on the 5th, and P1 is B's from the 6th. It has an entry on the
   5th at 08:00 and an exit on the 7th at 17:00. A's statement has it over for 41h, and shows the time
   at which B's car left. A missing weekend's export does the same to a card that stays with its tenant.
5. **The limit doesn't cut that long stay for a visitor.** A plate has an entry on the 5th at 09:00
   and an exit on the 9th at 15:00. With a limit of 4 it's in the lower figure for all 102h. (The only
   warning was for the days between, which had no records.) This is NOTES.md's open question, and the
   ticket's first bullet reads the other way.
6. **A count that's one too high puts a tenant over.** With P1 and P2 as in 2 and no visitor, a count
   of 2 at 15:00 gives 6h 00m 01s over.
7. **Permits that match no card make every car a visitor's.** If a spreadsheet has turned `0071` and
   `0072` into `71` and `72`, A shows no cars and no time over, though both parked all day. In the same
   way, a permit's last day is ignored if its column is named `until`.
8. **Leaving and coming back within a minute hides a day's time over.** P1 and P2 park from 08:00 to
   17:00, and P2 goes out and in at 12:00. A's time over is `none`, where it was really 9h.
9. **The repeated hour can put a tenant over.** In Chicago on 1 November, P1 leaves at the first 01:40
   and P2 comes at the second 01:10, with no offsets. A is over for 30m.

## 2027-01-07, second review, at 5d7c492

The code is the same as above, so the numbers go on from there. Two bugs: another slow case, and a
small one in reading. No panic was found, and no figure that SPEC.md, README.md or NOTES.md rules out.

### What was tried
- 6,000 made-up garages with up to 25 hand counts each, most of them at the very edge of what's possible
  or one car past it. They had margins, limits, clock changes, a leap day, and cards and allotments that
  change in mid-month. The garage's figures, its time and days full, and the counts set aside all matched
  an exact solver. Typical days, each tenant's row and its statement agreed with that solver, the hourly
  table and each other.
- Text that resembles a time: ranges, AM and PM, zone names, fractions, 24:00 and a leap second.
- Tenants' names with commas, quotes, line breaks, wide letters and control characters, in all three
  forms. Empty options, no tenants at all, and the largest numbers.
- Up to 2,000 tenants, a year of counts that are each off by up to 3 cars, and the gaps below.

### Bug 2: with hundreds of tenants, occasional hand counts make a report take minutes
Unlike bug 1, this has ordinary records and under one count a day. Make that year of 1,700 spaces, leave
the visitors' exits in, and let 500 of its 2,000 permit holders rent one space each in their own name.

    awk -v days=364 -v tenants=40 -v cards=50 -v visitors=1000 -v capacity=1700 \
      -v missed=0.03 -v hidden=0 -f test/simulate.awk
    awk -F, 'NR > 1 && NR <= 501 { print $1 ",1" }' permits.csv >> allotments.csv
    awk -F, 'NR == 1 { print; next } { print $1 "," (NR <= 501 ? $1 : $2) }' permits.csv > own.csv
    tmp/main gate.csv --month 2026-06 --capacity 1700 \
      --allotments allotments.csv --permits own.csv --counts counts.csv

It should take seconds. These are the records and counts for which README.md gives 9 seconds, and it
doesn't say that the number of tenants matters. **It took 99 seconds, or 131 with a margin of 3 on each
count,** against 2 without `--counts`. With the same cars and counts, February's report took 11 seconds
for 40 tenants and 45 for 200. Try a cure for bug 1 on this too.

### Bug 3: a space beside a quoted cell is refused
With both tenants in the allotments, give these permits:

    card, tenant
    P1, A
    P2, "Smith, Jones"

They should be read, since NOTES.md says that spaces of any kind around a cell are ignored, and this name
can't be written without quotes. The program exits with 1 and `line 3: an unquoted cell contains a
quote`. A space after the closing quote is refused too. It's a small bug, as it gives no wrong figure.

### For the owner to decide
README.md or NOTES.md names or implies each of these, so none is counted as a bug. Each was seen, with
**no warning**, and every hand count is true. Unless it says otherwise, tenant A has 1 space, and on
5 January its P1 comes at 08:00 and leaves unrecorded before 09:00, and its P2 parks from 09:00 to 18:00.
So A is never really over.

10. **A count's time that's written as a range is read as a UTC offset.** A visitor parks from 09:30 to
    11:00, and the attendant writes `2026-01-05 10:00-10:30,2`. Without `--zone`, the error says to add
    it. With `--zone America/Chicago`, the count moves to 14:30, and A is over for 5h 30m 01s. With
    `10:00` or `10:30`, it isn't. Even an offset that no zone has is taken, as in `22:00-23:00`.
11. **One mistyped year, or an export that's missing from the next month, can put a tenant over.** Move
    P1 and P2 to the 30th, and count 1 car on 2 February at 11:00. With January's records alone, A isn't
    over. Add one visitor's record dated 2062, or one visitor's stay on 9 February, and it's over for
    9h. The count is then used though its day has no records, and only January's days get a warning.
12. **Cars that share one card are taken for one car.** A plate reader writes `NOREAD` for three cars
    that come at 09:00, 09:10 and 09:20, and leave six hours later. A garage of 3 spaces "was never
    full", with at most 1 car, and a count of 3 at noon is set aside. With the first two of them, P1 and
    P2, that count puts A over for 3h 00m 01s.
13. **A car that's stored for the whole of the records is charged to a tenant.** It has no record, so a
    count of 1 at 23:00 takes it for P1, and A is over for 9h.
14. **A count in the next month that disproves a stay gives no warning.** Move P1 and P2 to the 30th,
    and give P1 an exit on 2 February whose entry was missed. A count of 0 on 1 February shows that it
    wasn't one stay, but A's January statement has 9h over, and no word of that count. The same count
    on 31 January gives the warning.
15. **A card that's read twice shows as missed records.** P1 alone is read in at 08:00:00 and 08:00:02,
    and out at 17:00:00 and 17:00:03. The statement that goes to A lists a missed exit and a missed entry.
16. **A car can be unattributed when only one tenant could own it.** The only cars are A's: P1 with just
    an entry at 08:00, P2 with just an exit at 18:00, and P3 from 07:00 to 19:00. Counts of 2 at 10:00,
    12:00 and 14:00 each show that A was over, but it has "1 to 3" cars and no time over.
