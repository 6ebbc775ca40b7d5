# Garage occupancy by tenant

Turns an office garage's gate records into a monthly report: how long the garage was full, each
tenant's time over its allotment, typical days and lengths of stay. Where the gate missed a car, a
figure is a range from a lower to an upper one, and hand counts tighten it.

## Running it

    stet build
    tmp/main example/gate.csv --month 2026-01 --capacity 14 \
      --allotments example/allotments.csv --permits example/permits.csv \
      --counts example/counts.csv

The report has lines like these:

    The garage was full for 5h 03m 00s to 5h 26m 00s.

    Tenant        Allotment  Most cars    Time over  While full  Days  By up to
    Acme Legal            3          4  10h 41m 00s  2h 47m 00s     2         1
    Birch Dental          4          5   9h 33m 00s  2h 16m 00s     2         1
    Cobalt Labs           5          5         none

- `--hourly` prints CSV in place of the report. Each hour has a row for each tenant, the visitors,
  what's unattributed and the garage. `lower` and `upper` are the cars at the start of the hour, and
  add up to the garage's. The other columns cover the whole hour.
- `--zone America/Chicago` follows the garage's clock changes, and allows times with a UTC offset.
  Without it, times are taken as they're written.
- You can name several gate files. Include a few days on each side of the month, so that cars that
  are parked across its ends have both their records.

It exits with 1 for input that it can't use, with 2 for a wrong command line, and with 3 if output
was lost.

## The files

Each is CSV in UTF-8, with a header. Rows may come in any order, and other columns are ignored.
Times look like `2026-01-05 08:15`, with or without seconds.

| File | Columns | Optional columns |
|-|-|-|
| gate records | `time`, `direction` (`in` or `out`), `card` (a permit, ticket or plate) | |
| `--allotments` | `tenant`, `spaces` | `from`, `to`: the first and last day |
| `--permits` | `card`, `tenant` | `from`, `to`: the first and last day |
| `--counts` (optional) | `time`, `cars` in the whole garage | `margin`: how many cars it may be off by |

A card with no permit is a visitor's. Give a hand count a margin unless it's exact for that moment,
since a wrong count that the records can't rule out makes the figures wrong.

## How the figures are made

A car with an entry and an exit is in both figures between them. If its exit was missed, it left at
some time before its card's next entry, so until then it's only in the upper figure. A missed entry
is the same in reverse.

A hand count shows how many of those doubtful cars were there. The ones that had gone stay gone, and
the ones that were there had been there since their entry. What a count shows about the garage but
not about any one tenant, or about the visitors, is listed as *unattributed*.

All this takes it that a card is one car at a time, and that every stay left a record of its own. A
missed exit that's followed by a missed entry of the same card looks like one long stay.

## What's proved

These start from the stays. They hold no matter when the missed cars came and went, as long as the
hand counts that were used are true.

- The number of cars that were really there is within the lower and upper figures, for the garage,
  each tenant and the visitors.
- At any second for which a tenant is found over, it really had more cars there than that day's
  allotment. Any time for which its lower figure exceeds the allotment is found.
- Every car is exactly one tenant's or a visitor's, so the real numbers add up to the garage's. The
  figures add up too, with what's unattributed, which is defined as the difference.
- If all the hand counts are true, none is set aside.

## What's only tested

- Reading the files, looking up permits and allotments, and pairing records into stays, which is
  what carries a car overnight.
- That the figures are tight. Against every possible history of small garages, the garage's are the
  tightest possible, and exactly the impossible counts are set aside. So are a tenant's the tightest
  if only exits were missed. With missed entries too, they may be wider than they need be.
- That nothing is unattributed without hand counts, and that counts never widen a figure.
- Covering each hour, and the report's totals, peaks, averages and lengths of stay. A script compares
  the hourly table with what really happened in a simulated garage of 1,700 spaces.

That the counts in use don't contradict each other is also checked on every run.

Two months of that garage (210,000 records) take half a second, and a year (1.3 million) takes 12
seconds and 190 MB.
