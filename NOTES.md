# Notes

## Open questions
- **How do the figures add up after a hand count?** A count can show that one of two cars with missed
  exits is still there, without showing whose. The garage's figure is then exact, while both owners'
  stay open. Giving the car to either could accuse a tenant wrongly, so the difference has a line of
  its own, "unattributed", with which the figures add up. Without hand counts it's always 0.
- **Which is right when a hand count and the gate records can't both be?** The spec doesn't say. The
  records win, and of two counts that contradict each other the earlier wins. The report lists the
  counts that were set aside.

## Rules that must always hold
1. The number of cars that were really there is never below the lower figure or above the upper one.
2. A tenant is reported over its allotment only when even the lower figure exceeds it.
3. Tenants' and visitors' cars add up to the garage's at every moment.
4. A car that's parked overnight is still counted the next day, and the next month, with no second entry.
5. A hand count only ever tightens the figures, and one that can't be true changes nothing.
6. A row that can't be understood stops the run, with its file and line. It's never skipped or guessed at.
