# Notes

## Rules that must always hold
README.md defines *unchanged* terms, the terms *in force* and a *cancellation*.

1. The periods add up to the current amount, exactly.
2. Dividing one period in two never changes any other period's share.
3. A closed period never changes, and never opens again.
4. A fully paused period gets nothing, except a correction that's marked as one. A change's pauses
   and stretches count only from its date on.
5. Until a revision or a change, the running total at each boundary is the exact one, rounded to the
   nearest whole number. So rounding never drifts, and a charge never turns into a credit.
6. At the end of every open period, the shares so far add up to what's earned by then. The first
   open period's correction is what's earned by its start, less what the closed periods hold.
7. Catching up puts the running total back where the new terms would have had it from the start.
   Spreading forward makes no correction, and divides what's left by the weight that's left. Both
   drop every dated change. Spreading forward with unchanged terms has two exceptions:
   - With no open correction, it isn't a revision. It drops no change and alters no period, however
     often it's done, nor what a later close, division or extension gives.
   - With an open correction, it's refused if a change is dated after the closed time.
8. After spreading forward, and until the next catch-up, a date before the point that it spread from
   is refused, unless that point was the span's start with nothing given.
9. A change or a cancellation never alters what was earned by its date, or by any earlier one. The
   rest is spread by the new terms' weight from that date on. It drops the changes that are dated on
   or after it, and adds none if its terms are unchanged from those in force.
10. While a cancellation is listed, a change with an earlier date is refused if its span holds any
    time from the cancellation's date on. Where the cancellation's terms are in force, cancelling is
    refused, and so is a change that would be listed as a second cancellation.
11. Closing, dividing, extending and trimming aren't revisions. They keep the terms, the changes and
    what's earned by every date. Extending and trimming leave each period that they don't add or
    remove with its span, share and correction. An added one gets nothing until a revision or a
    change.
12. Trimming removes the last period for as long as it starts at or after the current span's end,
    isn't the first, is open, holds no correction, and has nothing earned in any part of it. It's
    never refused, and trimming again changes nothing.
13. Closing through the last period's end or later, and then extending, gives the same periods, open
    and closed, as extending first. The latest time that's past the last period is remembered until
    the periods reach it. It survives every other call, and saving. Earlier saves remember none.
14. Every schedule that's saved, or was saved before, reads back with the same terms, changes and
    periods, in later versions too. One that's read keeps rule 1, and its running totals fit in an
    Int. Every period that was open at its last revision, or every period if there was none, has the
    share and the correction that the terms gave it. That includes divided and added periods. Adding
    or dropping a change counts as a revision here. For a save with no `settled` field, it covers at
    least the periods that were open when it was read.
15. A call is refused only for a reason that README.md lists.

## Other rules
- Halves round away from zero.
- An empty pause or stretch has no effect. An empty or fully paused span can only hold what was
  already given or earned, which is 0 for a new schedule or a catch-up.
- A revision or a change may start the span before the first period, since contracts do get
  backdated. That time counts as closed, so there can be a correction when no period has closed.
- A correction goes to the first open period even if that's paused, and a revision replaces any
  that's still in an open period.
- If the closed periods hold more than the new amount, spreading forward gives the open ones
  negative shares.
- Only the latest spreading forward limits the dates, and it goes by the span that it was given.
- Unchanged terms that are listed another way replace the listing of the terms in force, so the
  latest change then shows them as they were last passed.
- A contract that's cancelled before its span starts keeps that start, and ends there too. That
  empty span still has to end by the last boundary.
- Trimming can leave no period open. A call that changes the amount then needs an extension first.
- Malformed terms are reported first, and then a date with no history. A cancellation or a future
  change that's in the way comes next, ahead of a span that isn't covered or an amount with nowhere
  to go.
- For the checks on reading, catching up with unchanged terms counts as a revision. So does giving a
  change again with the same date and terms, which drops it and adds it.
- An earlier save may list one cancellation straight after another. It still reads, and
  `:already_cancelled` gives the date of the one that's in force.
