# Garage occupancy by tenant

This command is for the manager of an office garage who needs to know how often it really fills, and
which tenants use more spaces than they're allotted. It reads the gate's records, the permits, the
allotments and any hand counts. It prints a month's report, which gives the time for which the garage
was full, each tenant's time over its allotment, typical days and lengths of stay. Where the gate missed
a car, a figure is a range from a lower to an upper one.

## Running a month's report

Run these commands from the project's top folder. They build the program and report on the small garage
in example/.

    stet build
    tmp/main example/gate.csv --month 2026-01 --capacity 14 \
      --allotments example/allotments.csv --permits example/permits.csv \
      --counts example/counts.csv

The report includes these lines:

    The garage was full for 5h 03m 00s to 5h 26m 00s.

    Tenant        Allotment  Most cars    Time over  While full  Days  By up to
    Acme Legal            3          4  10h 41m 00s  2h 47m 00s     2         1
    Birch Dental          4          5   9h 33m 00s  2h 16m 00s     2         1
    Cobalt Labs           5          5         none

`--capacity` is the number of cars that fill the garage, and `--counts` may be left out. Add a zone, as
in `--zone America/Chicago`, to follow the garage's clock changes and to allow times with a UTC offset.
Without it, times are taken as they're written. Each option can be given only once.

The command exits with 1 for input that it can't use, with 2 for a wrong command line, and with 3 if
output was lost. A closed pipe ends it quietly with 141.

## The input files

Each file is CSV in UTF-8, with a header. Rows may come in any order, and other columns are ignored.
Times look like `2026-01-05 08:15` or `2026-01-05 8:15`, with or without seconds. Spaces and tabs around a
cell are ignored, even if it's in quotes.

| File | Columns | Optional columns |
|-|-|-|
| gate records | `time`, `direction` (`in` or `out`), `card` (a permit, ticket or plate) | |
| `--allotments` | `tenant`, `spaces` | `from`, `to`: the first and last day |
| `--permits` | `card`, `tenant` | `from`, `to`: the first and last day |
| `--counts` (optional) | `time`, `cars` in the whole garage | `margin`: how many cars it may be off by |

You can name several gate files. Include a few days on each side of the month, so that cars that are
parked across its ends have both their records. A month with no gate record of its own, by the garage's
local date, is refused. One record is enough for a report, and cars carry into it from any earlier month.

A card with no permit is a visitor's. Give a hand count a margin unless it's exact for that moment,
since a wrong count that the records can't rule out makes the figures wrong.

A hand count has one time, and not a range. The end of `10:00-10:30` looks like a UTC offset, so in a
count, an offset with a minus sign is refused unless it's the garage's own at that moment. A range that
ends at just that offset, as `05:00-06:00` does in a Chicago winter, is read as its start.

## Lower and upper figures

A *lower* figure counts the cars that were surely there, and an *upper* figure counts those that may
have been. The two are the same until the gate misses a record. A tenant is *over* only while even its
lower figure exceeds its allotment.

A car with an entry and an exit has a *complete* stay, and is in both figures between them. If its exit
was missed, it left at some time before its card's next entry, so until then it's only in the upper
figure. A missed entry is the same in reverse. An entry and an exit at the same recorded time may have
come in either order, so they don't settle whether the car was there.

A hand count shows how many of those doubtful cars were there. The ones that had gone stay gone, and
the ones that were there had been there since their entry. What a count shows about the garage but
not about any one tenant, or about the visitors, is listed as *unattributed*.

The records can't tell a quiet gate from a missing export. So they don't *reach* a count that's before
the first gate record, after the last, or on a local day that has none, in any month. Such a count shows
only that there were no more cars than it says, plus its margin, and never that a car was there. It's
still set aside if the records and earlier counts rule it out as it's written, and is otherwise among
those used. A count at the very second of the first or last record has its full force.

### The six conditions

What the figures say about the real cars rests on six conditions, which no records can confirm.

1. Every visit has its entry or its exit on record, at its true time. Leaving and coming back at one
   recorded time doesn't end a visit.
2. A card is one car at a time.
3. No missed exit is followed by a missed entry of the same card. That looks like one long stay, so the
   lower figure has a car that was away, and its tenant can be reported over when it wasn't.
4. No card comes in twice, or goes out twice, within one second, or one minute if the times have no
   seconds. That looks like a repeated row, so the upper figure can lack a car that was there.
5. Each hand count that's used is true, within its margin. One that the records don't reach may also
   include cars that have no record, which the figures then leave out.
6. With `--visitor-limit`, no visitor's stay that's taken to have a missed record lasted longer than
   the limit.

## Other options

### The hourly table

`--hourly` prints CSV in place of the report. Each hour has a row for each tenant, the visitors, what's
unattributed and the garage. `lower` and `upper` are the cars at the start of the hour, and add up to
the garage's. The other columns cover the whole hour.

### A tenant's statement

`--statement TENANT` shows a tenant its time over, and can be sent to it, since it has nobody else's
stays. The name has to be just as it is in the allotments. It can't be used with `--hourly`. Adding
`--statement 'Acme Legal'` to the example prints this:

    STATEMENT FOR Acme Legal, January 2026
    2026-01-01 to 2026-01-09

    TIME OVER ALLOTMENT: 10h 41m 00s
    From                               Until      Length  Allotment  By up to  While full  By hand count
    2026-01-02 09:57:00  2026-01-02 16:26:00  6h 29m 00s          3         1  2h 47m 00s     0h 00m 00s
    2026-01-08 09:48:00  2026-01-08 14:00:00  4h 12m 00s          3         1  0h 00m 00s     0h 00m 00s

    STAYS IN THAT TIME: 8
    Card                   In                  Out      Length
    P1-4  2026-01-02 08:16:00  2026-01-02 16:26:00  8h 10m 00s
    ...

    MISSED RECORDS: none

- The first section has a row for each *spell*: an unbroken stretch of the reported days in which the
  tenant is over, with one number of spaces. `Until` is the first second after it. `By hand count` is
  the part for which the tenant's complete stays alone don't exceed the allotment. No card is named
  for the cars that the counts add.
- The second has each of the tenant's complete stays that shares a second with a spell. It's shown
  whole, even if it begins or ends in another month.
- The third has the tenant's entries with no exit and exits with no entry on the reported days,
  whether or not it was over.

### The visitors' limit

A ticket is used once, so a visitor whose exit was missed stays in the upper figure to the end of the
records. `--visitor-limit HOURS`, a whole number from 1 up, ends that doubt in the report, the hourly
table or a statement. With a limit of 4:

- A visitor that came at 09:00:00 and has no exit is last counted at 12:59:59.
- A visitor that left at 15:00:00 and has no entry is first counted at 11:00:00.
- Doubt that's already shorter stays as it is, and tenants' cars have no limit.
- A visitor with both its records is counted for its whole stay, however long, since the records show
  that it was there.

The hours are time that really passed, whatever the clocks did. Hand counts are weighed against what
the limit leaves. A missed record is still counted as missed, and its stay's length is still unknown.
The report's last section and a statement's third line give the limit, but the hourly table doesn't.

**The figures then rest on the limit.** Where a record was missed, it's your word for what happened,
as a hand count is. If such a visitor stayed longer, the upper figure lacks its car. A true hand count
can then be set aside, or can take that car for a tenant's and put the tenant over wrongly.

## Warnings

When the records may not be trusted, the report or the statement says so straight after its heading.
With `--hourly`, the same lines go to standard error. They change no figure, and the exit code is
still 0. They're about the whole garage, even in a statement.

    Warning: an export may be missing. Weekdays with no gate records: 2.

That counts the reported days from Monday to Friday that have no gate record, holidays included. The
report's last section lists them.

    Warning: a time over may be too high. Hand counts below the lower figure: 1.

That counts the rows of hand counts, on reported days, that were set aside because their cars plus
their margin are below the garage's lower figure at that time. The report's last section lists those
too. A count that's too high gives no warning.

## Limits

- **A car is never given to a tenant by a guess.** So with hand counts, the tenants' and visitors'
  figures add up to the garage's only with the unattributed line, and a tenant that was really over
  may not be shown so.
- **The records win over a hand count, and an earlier count over a later one.** Of two at the same time,
  the lower wins. So a true count can be among those that the report lists as set aside. If a missed
  exit and a missed entry look like one long stay, even a count of an empty garage doesn't clear the
  tenant. It gives a warning, but only if its own day is reported.
- **A hand count can put a tenant over, and has no margin unless you give one.** If it's one too high,
  or includes a car with no record at all, that car can be taken for one whose exit was missed. Its
  tenant can then be reported over wrongly.
- **A gap in the records within a day goes unseen.** If an export lacks some hours of a day, and there
  are records before and after them, a count in those hours has its full force. Cars that came in the
  gap can then put a tenant over wrongly.
- **A car that leaves and comes back at one recorded time stays in doubt.** The records put it only in
  the upper figure, even overnight, so its tenant's time over can be too low. Its entry before and its
  exit after each count as having a missed record, so for a visitor the limit applies to both.
- **A time in the hour that the clocks repeat is the first of the two,** unless it has a UTC offset. If
  it was the second, a tenant can be reported over wrongly for up to that hour.
- **A day with no gate records counts as quiet.** If its export was left out, the figures lack that
  day's cars, and keep those that left on it. A missing weekend, or part of a day, gives no warning.
  Nor do days before the first record or after the last, which aren't reported, so check the dates in
  the report's heading.
- **A statement may not show the cars behind `By hand count`.** They're stays with a missed record,
  and one whose only record is in another month isn't under `MISSED RECORDS` either.
- **Cars that share a card are taken for one car.** If a plate reader writes `NOREAD` for several cars
  that are there together, the figures lack all but one. A true hand count can then be set aside, or
  can put a tenant over wrongly.
- **Permits that match no card make those cars visitors', with no warning.** That happens when a
  spreadsheet drops leading zeros, and turns `0071` into `71`.
- **A misnamed optional column is ignored.** If the permits have `until` in place of `to`, none of them
  ever ends.
- **A card that's read twice, seconds apart, shows as a missed record,** in the report and in its
  tenant's statement.

## What's proved

The proofs start from the records and hand counts as they were read, and end at the month's figures.
**Reading the files, giving each record its card's holder, local time and printing are only tested,**
and every rule here relies on them. The proofs assume that repeats of a row were given one holder.

SPEC.md's three rules are proved:

1. **A tenant is reported over only when even its lower figure exceeds its allotment.** Its time over
   is just those seconds. On the six conditions, it then really had more cars there than spaces, so its
   time over is never more than the real one, though it can be less.
2. **The tenants' and visitors' counts add up to the garage's at every moment.** Without hand counts,
   their figures do. With hand counts, they add up with what's unattributed, but only because that's
   defined as the difference. On the six conditions, the real cars add up too.
3. **A car that's parked overnight carries into the next day without a second entry.** A complete stay
   is in the lower figure from its entry until its exit, however many nights later. Without hand counts,
   no other car is.

These are also proved, on the six conditions:

- The real number of cars is within the figures at every second, for the garage, each tenant and the
  visitors. The real time full is within its range. Unrecorded cars in a count that the records don't
  reach never put a tenant over.
- If every hand count is true as it's written, none is set aside from the first record's day to the
  last one's, and none is taken for too low.

These are proved whatever really happened:

- A month gets figures just when it has a gate record. Pairing drops no record, and makes up or repeats
  no stay. A day's allotment, or a card's holder, is the one whose dates cover that day.
- The time surely or possibly full is just the seconds at which the lower or the upper figure reaches
  the capacity.
- Hand counts never widen a figure, and one that the records rule out is never used.
- The visitors' limit cuts just the visitors' doubt that's beyond it. Without hand counts, it changes
  none of a tenant's figures, and nobody's lower figure.
- A statement's spells are just the tenant's time over, and each has the right figures. It lists just
  that tenant's complete stays in the spells and its missed records on the reported days. A stay is the
  holder's at its entry, so if the card changed hands, the exit may be the next holder's.
- The check for a missing export trips just when a reported weekday has no gate record. The check for
  low counts always trips if a count on a reported day, plus its margin, is below the cars with complete
  stays.

The main claims are in src/rules.stet, src/totals.stet, src/reliability.stet, src/spell_rules.stet,
src/lapse_rules.stet and src/statement.stet. `stet prove` checks them.

Every run checks that the counts in use agree and are taken in order, that each record and reported day
is within the recorded days, and that each stay's tenant is listed. It would stop if one of those checks
failed, and it isn't proved that this never happens.

## What's only tested

`stet test --scripts` runs the tests. No proof covers these things:

- **Input is read, and output is written, correctly.** That includes the command line, each record's
  holder, local time and which of the month's days are reported.
- **The figures are no wider than they need be.** Against every possible history of small garages, the
  garage's are the tightest possible, and just the impossible counts are set aside. A tenant's are the
  tightest if only exits were missed, but may be wider if entries were too. Busier garages are compared
  with a slow model.
- **Each hand count has the right force.** One that the records reach has all of it, any other still
  caps the figures, and one that's set aside has none. Their order makes no difference.
- **The rest of the report is right.** Most cars, while full, days, by up to, typical days, lengths of
  stay and missed records are compared with a plain model on generated records, without hand counts.
  So are a statement's heading, cards and order.
- **The warnings have the right numbers,** are the same in all three forms and change no figure.
- **A large garage comes out right.** A script simulates 1,700 spaces, and compares the output with
  what really happened.

## Speed

These are times on four cores for one month's report from a year of records, with 40 tenants and 1,700
spaces (1.3 million records) unless the row says otherwise. On one core, allow up to four times as long.

| Garage | Hand counts | Seconds | MB |
|-|-:|-:|-:|
| Ordinary | 297 | 0.8 | 160 |
| 400 spaces | 3,640 | 0.4 | 50 |
| 540 tenants | 297 | 1.6 | 230 |
| No visitors' exits | 297 | 3 to 5 | 280 |
| 540 tenants and no visitors' exits | 8,736, one every hour | 16 | 640 |

**What's still slow** is those together, and missed records by the hundred thousand:

- With hand counts, each tenant goes through all the garage's missed records and all the counts.
- Each reported hour goes through the missed records and the counts of every month. So with no
  visitors' exits, the report takes over 2 seconds even without counts, and longer late in the year.

A statement takes about as long as the report, unless it's huge: one with 600,000 spells takes 4
seconds and 600 MB. A visitors' limit didn't slow any run that was timed. slow/year_of_counts.sh times
the table's middle three garages.
