# Reviews
Since these were written, cases 1, 2, 9 and 10 have been fixed. The owner has decided that the
others stay as they are.

## 2027-01-06, at 8b0e4ea (after trimming was added)
**No bug found.**

### What I tried
- 312,000 calls in 12,000 random histories, from a program that had added the package, against a
  model in exact fractions that I wrote for this review. They mixed every call, with many tied
  dates, empty and backdated spans, and amounts, times and weights at the limits of an Int. The
  shares, corrections, terms, changes' dates and earnings all agreed, as did which calls failed.
- 40,086 saves of trimmed schedules, each with one value edited or removed, and some cut short. None
  panicked. Those that were still read added up, and no remaining period had another share.
- The date helpers in February 2000 and 2100, across 1970, and at both ends of the calendar.
- Closing, trimming and `earned_by` on 100,000 and on a million periods. The times fit README.md.
- The gaps that README.md and NOTES.md name. Those that could hurt a user are below.

### For the owner to decide
I saw each of these, and none goes against README.md or NOTES.md. Unless it says otherwise, each
starts from 400 over 0..40, with boundaries at 0, 10, 20, 30 and 40.

1. **Late news of a change undoes a cancellation, with no warning.** Cancel from 25, and it's
   [100, 100, 50, 0]. Then record an upgrade from 15, to 650 over 0..40. It's [100, 150, 200, 200],
   so a customer who has left is charged to the end.
2. **Moving a cancellation later succeeds and does nothing.** Cancel from 15 and then from 25. It
   stays [100, 50, 0, 0]. The caller has to withdraw the first one, and if the schedule was
   trimmed, extend it before that.
3. **An open period can keep its share after a revision that pauses it.** Take the same terms with a
   pause of 10..20. Spreading forward with them gives [133, 0, 134, 133]. But after a change to them
   from 25, that call counts as unchanged terms, and leaves [100, 100, 100, 100].
4. **Trimming keeps some periods that the ticket would remove** (the open question in NOTES.md).
   Cancel from 15, close through 40 and trim. It's still [100, 50, 0, 0], so a contract whose empty
   months have already closed can never shed them. In the other two cases, removing the period
   could lose money.
5. **Trimming can leave nowhere for a refund to go.** Cancel from 20, close through 20 and trim. A
   cancellation from 15 then fails with `:all_closed`, until the schedule is extended.
6. **Some damaged saves are read.**
   - Spread 300 with a pause of 10..20, and close through 20. A save with its first two shares
     edited from 100 and 0 to 40 and 60 is refused. But it's read, with 60 in the pause, if the
     schedule was first cancelled from 35, though that touched no closed time. It's also read if
     `settled` is removed.
   - Close through 20, and edit `closed_count` to 0. It's read, and catching up to 800 then gives
     [200, 200, 200, 200], which alters two periods that had closed.
   - Spread 100 over the one period 0..10, with a pause of 0..5, and remove `pauses` from the save.
     It's read, and a cancellation from 5 then charges 50 for paused time.
7. **Rounding drifts when only closed time gets another weight.** Spread 20 over 52 weeks. After
   each close, spread forward with the closed weeks' weight set to 101. The quarters get 1, 6, 7
   and 6, and not 5 each. A job that replaces forecast weights with actual ones would meet this.
8. **Many changes under a detailed curve are costly.** With a weight for each hour of a year, 365
   daily changes take 11 s in all, and the save is 152 MB. With a weight and a change for each day,
   one year takes 0.3 s and three years take 13 s.

## 2027-01-07, at 5a9e81c (where the last review didn't look)
**No bug found.**

### What I tried
- Saves that earlier versions really wrote. I built six, from 4bc0bf4 to 0dd12ad, and ran random
  histories through each. All 138,684 saves read back with every field as it was, even with their
  keys shuffled. So did 24,278 of today's.
- 168,000 further calls on those schedules, with and without saving and reading before each one.
  The answers and the problems were the same.
- 112,870 calls, repeated with the times shifted below zero, the times in nanoseconds, the amounts
  negated, and the times and weights scaled to near an Int's limit. No share moved, but for its
  sign. And 5,000 curves that were built from known shares gave those shares back.
- JSON with a repeated key, a null, a fraction, an exponent, a byte order mark or an unknown field.
  Two saves joined together, one inside another, and a list of a caller's records that hold them.
- Times for a million identical, nested or empty pauses, and for closing a schedule that's held in
  a field, a list or a map. They fit README.md. `closed_total()`, whose cost it doesn't give, adds
  the periods up again: calling it after each of 100,000 closes takes 7 s in all.
- `stet release` and slow/caller.sh, which the gate doesn't run. Both pass.

### For the owner to decide
I saw each of these, and none goes against README.md or NOTES.md. They're numbered on from the last
review's, and start from the same schedule unless they say otherwise.

9. **A trimmed schedule forgets how far the books have closed.** Cancel from 15, trim, and close
   through 40. Then reinstate it: extend to 30, 40, 50 and 60, and spread forward with 450 over
   0..60. It's [100, 50, 75, 75, 75, 75], with 150 in time that the caller had closed through, and
   no warning. Untrimmed, it's [100, 50, 0, 0, 150, 150]. README.md advises trimming before closing,
   but doesn't say to close again after extending.
10. **Applying the current terms again can undo a future change.** Close through 20, and change to
    500 from 15 and to 700 from 35. It's [100, 100, 160, 340], with a correction of 20. Spreading
    forward with the same 700 gives [100, 100, 250, 250], and drops both changes. So 90 moves a
    period early, to spread a correction of 20. A job that does this after each close would meet it.
11. **A contract that hasn't started may refuse a cancellation.** Spread 350 over 5..40, close
    nothing, and spread forward with 700. A cancellation from -5 fails with `:no_history`, though
    nothing was ever given. It's accepted if the span starts at 0. With monthly periods, that's any
    contract that starts mid-month, is repriced this way, and is cancelled the month before.
12. **A month's last day doesn't close it.** `days(first, last)` includes `last`, but the calls that
    take a time mean the start of that day. With 36,500 over 2027 by month, `closed_through` of 31
    January closes nothing, and `earned_by` gives 3,000 and not 3,100. Spreading forward with 73,000
    then takes January to 6,200. README.md's examples pass the next day, but don't say why.
13. **A misspelled field in terms that are read from JSON is ignored.** With `"pause"` for
    `"pauses"`, 300 with a pause of 10..20 is [75, 75, 75, 75]. That's how `json.decode` treats any
    unknown field.
14. **A save that loses its `changes` is read, if they moved no share.** Change from 35 to 400 over
    0..38, and remove `changes` from the save. It's read as ending at 40, and has earned 380 by 38
    and not 400. The version at 3ded135 drops that field by itself, if it reads the save and writes
    it again, so going back to that version could cause this.
