# Notes

## Open questions about the spec
- **Should spreading forward with the same terms change nothing?** Today it rounds what's left
  afresh, and that adds up if it's repeated. Spread 100 over 365 days, and apply the same terms
  after closing each day: the first 165 days get 0, where they'd have had 45. The total stays exact.
  The alternative is to keep the schedule if the terms are equal and no correction is open. That
  would be an exception to rule 6, and wouldn't help a caller whose terms change a little each day.
- **May a revision start the span before the first period?** Today it may, and that time counts as
  closed, though `Schedule.new` refuses the same terms. So catching up can put a correction in the
  first period, even a paused one, when nothing has closed. The alternative is to refuse it.
- **Should a saved schedule carry a checksum?** It has none, so reading misses damage to periods
  that closed under unknown terms, and a lowered `closed_count` reopens a period. A checksum would
  catch accidents, though not forgery. It would change the format, and old saves would have none.
- **What if a revision spreads forward, and the open periods have no weight?** The money can neither
  go to a paused period nor vanish, so the revision is refused. The caller can catch up instead.
- **Where does a catch-up go if the first open period is paused?** It goes there anyway, marked as
  a correction. That's how "an explicit correction" is read here.
- **What do overlapping busy stretches mean?** They could add, multiply or replace each other, so
  they're refused. A pause may overlap anything, and wins.
- **Which way does a half round?** Away from zero, so that a refund mirrors its charge.

## Rules that must always hold
1. The periods add up to the current amount, exactly.
2. Dividing one period in two never changes any other period's share.
3. A closed period never changes, and never opens again.
4. A fully paused period gets nothing, except a correction that's marked as one.
5. Until a revision, the running total at each boundary is the exact one, rounded to the nearest
   whole number. So rounding never drifts, and a charge never turns into a credit.
6. Catching up puts the running total back where the new terms would have had it from the start.
   Spreading forward makes no correction, and divides what's left by the weight that's left.
7. Extending changes no period that was there, and the new ones get nothing until a revision.
8. A call is refused only for a reason that README.md lists.
9. Every schedule that's saved reads back as it was, in later versions too. One that's read keeps
   rule 1, and its running totals fit in an Int. It keeps rules 4 and 6 in its open periods, and in
   those that closed after it spread forward, apart from the case that README.md names.

## Other rules
- A closed period keeps its share even if a revision pauses its time.
- A revision replaces any correction that's still in an open period.
- If the closed periods hold more than the new amount, spreading forward gives the open ones
  negative shares.
- An empty pause or stretch has no effect. An empty or fully paused span can only hold an amount
  of 0.
