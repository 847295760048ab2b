# Notes

## Open questions about the spec
- Should a cancellation outlast an earlier change that ends by its date? Cancel from 25, and change
  from 15 to a span of 0..25. That drops the cancellation (rule 11), and isn't one itself. So rule
  17 doesn't stop a further change from 10 from running to 40.
- Should a time inside an open period be remembered, if trimming then removes that period? Cancel
  from 15, close through 25, trim to 20, and extend to 25. That period is open, since 25 wasn't past
  the last period when it was given. Trimming before closing would leave it closed.
- Does rule 20 cover `changed_from`? It's taken to, when the change would be listed as a
  cancellation, since that would undercharge just as silently. Going back to the cancellation's own
  terms lists nothing, and is accepted, since that's how a reinstatement is withdrawn.

## Rules that must always hold
1. The periods add up to the current amount, exactly.
2. Dividing one period in two never changes any other period's share.
3. A closed period never changes, and never opens again.
4. A fully paused period gets nothing, except a correction that's marked as one. A change's pauses
   and stretches count only from its date on, and earlier time stays as it was.
5. Until a revision or a change, the running total at each boundary is the exact one, rounded to the
   nearest whole number. So rounding never drifts, and a charge never turns into a credit.
6. Catching up puts the running total back where the new terms would have had it from the start.
   Spreading forward makes no correction, and divides what's left by the weight that's left, unless
   rule 10 applies. Both drop every dated change, unless rule 10 or 19 applies.
7. Extending changes no period that was there, and the new ones get nothing until a revision or a
   change.
8. A call is refused only for a reason that README.md lists.
9. Every schedule that's saved, or was saved before, reads back with the same terms, changes and
   periods, in later versions too. One that's read keeps rule 1, and its running totals fit in an
   Int. Every period that was open at its last revision, or every period if there was none, has the
   share and the correction that the terms gave it. That includes divided and added periods. Adding
   or dropping a change counts as a revision here. For a save with no `settled` field, it covers at
   least the periods that were open when it was read.
10. Spreading forward with unchanged terms and no open correction changes no period, however often
    it's done, nor what a later close, division or extension gives. It isn't a revision. Terms are
    unchanged if they have the same amount and span, and the same weight for each unit of time in it.
11. A change or a cancellation never alters what was earned by its date, or by any earlier one. The
    rest is spread by the new terms' weight from that date on. It drops the changes that are dated
    on or after it, and adds none if its terms are unchanged from those in force.
12. At the end of every open period, the shares so far add up to what's earned by then. The first
    open period's correction is what's earned by its start, less what the closed periods hold.
13. Closing, dividing and extending keep the changes, and what's earned by every date.
14. After spreading forward, and until the next catch-up, a date before the point that it spread
    from is refused, unless that point was the span's start with nothing given.
15. Trimming removes the last period for as long as it starts at or after the current span's end,
    isn't the first, is open, holds no correction, and has nothing earned in any part of it. It's
    never refused, and trimming again changes nothing.
16. Every period that remains after trimming has the span, the share and the correction that it had.
    Trimming isn't a revision. It keeps the terms, the changes, and what's earned by every date.
17. A change never charges for time on or after a later cancellation's date, unless that
    cancellation was withdrawn first. It's refused if its span holds any such time. A *cancellation*
    is any listed change whose span holds no time from its own date on, whichever call made it.
18. Closing through the last period's end or later, and then extending, gives the same periods, open
    and closed, as extending first. The latest time that's past the last period is remembered until
    the periods reach it. It survives every other call, and saving. Earlier saves remember none.
19. Spreading forward with unchanged terms never drops a change that's dated after the closed time.
    With an open correction it's refused, and with none, rule 10 applies.
20. A cancellation is refused if the terms in force for its date are a cancellation's.

## Other rules
- A closed period keeps its share even if a revision pauses its time.
- A revision replaces any correction that's still in an open period.
- Terms have changed even if only closed time has another weight, or every weight is scaled alike.
- If the closed periods hold more than the new amount, spreading forward gives the open ones
  negative shares.
- An empty pause or stretch has no effect. An empty or fully paused span can only hold what was
  already given or earned, which is 0 for a new schedule or a catch-up.
- A revision or a change may start the span before the first period, since contracts do get
  backdated. That time counts as closed, so there can be a correction when no period has closed.
- Spreading forward is refused when something is left to spread and no open time has weight.
- A catch-up goes to the first open period, even a paused one, and is marked as a correction.
- Overlapping stretches are refused. A pause may overlap anything, and wins.
- Halves round away from zero, so that a refund mirrors its charge.
- Catching up is a revision even with unchanged terms, so the periods that have closed by then are
  checked only by their totals.
- A save has no checksum.
- Unchanged terms that are listed another way replace the listing of the terms in force, so the
  latest change then shows them as they were last passed.
- A contract that's cancelled before its span starts keeps that start, and ends there too.
- Dividing a period is refused if a part wouldn't fit in an Int. That can only follow a dated
  change, and takes running totals that are 2^63 or more apart.
- Only the latest spreading forward limits the dates, and it goes by the span that it was given.
- Giving a change again, with the same date and terms, drops it and adds it. So it counts as a
  revision for the checks on reading.
- Terms that a change has replaced may have a span that runs past the last period, in a save too, as
  long as nothing is earned there. Going back to them is refused until the schedule is extended. So
  is a cancellation under them whose span would still end after the last period, even an empty one.
- Trimming can leave no period open. A call that changes the amount then needs an extension first.
- Malformed terms and a date with no history are reported first. A cancellation or a future change
  that's in the way comes next, ahead of a span that isn't covered or an amount with nowhere to go.
- An earlier save may list one cancellation straight after another. It still reads, and
  `:already_cancelled` gives the date of the one that's in force.
