# Notes

## Open questions about the spec
None.

## Rules that must always hold
1. The periods add up to the current amount, exactly.
2. Dividing one period in two never changes any other period's share.
3. A closed period never changes, and never opens again.
4. A fully paused period gets nothing, except a correction that's marked as one.
5. Until a revision, the running total at each boundary is the exact one, rounded to the nearest
   whole number. So rounding never drifts, and a charge never turns into a credit.
6. Catching up puts the running total back where the new terms would have had it from the start.
   Spreading forward makes no correction, and divides what's left by the weight that's left, unless
   rule 10 applies.
7. Extending changes no period that was there, and the new ones get nothing until a revision.
8. A call is refused only for a reason that README.md lists.
9. Every schedule that's saved, or was saved before, reads back with the same terms and periods, in
   later versions too. One that's read keeps rule 1, and its running totals fit in an Int. Every
   period that was open at its last revision, or every period if there was none, has the share and
   the correction that the terms gave it. That includes divided and added periods. For a save with
   no `settled` field, it covers at least the periods that were open when it was read.
10. Spreading forward with unchanged terms and no open correction changes no period, however often
    it's done, nor what a later close, division or extension gives. It isn't a revision. Terms are
    unchanged if they have the same amount and span, and the same weight for each unit of time in it.

## Other rules
- A closed period keeps its share even if a revision pauses its time.
- A revision replaces any correction that's still in an open period.
- Terms have changed even if only closed time has another weight, or every weight is scaled alike.
- If the closed periods hold more than the new amount, spreading forward gives the open ones
  negative shares.
- An empty pause or stretch has no effect. An empty or fully paused span can only hold an amount
  of 0.
- A revision may start the span before the first period, since contracts do get backdated. That time
  counts as closed, so catching up can make a correction when no period has closed.
- Spreading forward is refused when something is left to spread and no open time has weight.
- A catch-up goes to the first open period, even a paused one, and is marked as a correction.
- Overlapping stretches are refused. A pause may overlap anything, and wins.
- Halves round away from zero, so that a refund mirrors its charge.
- Catching up is a revision even with unchanged terms, so the periods that have closed by then are
  checked only by their totals.
- A save has no checksum.
