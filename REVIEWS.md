# Reviews

## 2027-01-06, at 8b0e4ea (after trimming was added)
**No bug found.**

### What I tried
- 312,000 calls in 12,000 random histories, from a program that had added the package, against a
  model in exact fractions that I wrote for this review. They mixed every call, with many tied
  dates, empty and backdated spans, and amounts, times and weights at the limits of an Int. The
  shares, corrections, terms, changes' dates and earnings all agreed, as did which calls failed.
- 40,086 saves of trimmed schedules, each with one value edited or removed, and some cut short. None
  panicked. Those that were still read added up, and no remaining period had another share.
- The date helpers in February 2000 and 2100, across 1970, and at both ends of the calendar.
- Closing, trimming and `earned_by` on 100,000 and on a million periods. The times fit README.md.
- The gaps that README.md and NOTES.md name. Those that could hurt a user are below.

### For the owner to decide
I saw each of these, and none goes against README.md or NOTES.md. Unless it says otherwise, each
starts from 400 over 0..40, with boundaries at 0, 10, 20, 30 and 40.

1. **Late news of a change undoes a cancellation, with no warning.** Cancel from 25, and it's
   [100, 100, 50, 0]. Then record an upgrade from 15, to 650 over 0..40. It's [100, 150, 200, 200],
   so a customer who has left is charged to the end.
2. **Moving a cancellation later succeeds and does nothing.** Cancel from 15 and then from 25. It
   stays [100, 50, 0, 0]. The caller has to withdraw the first one, and if the schedule was
   trimmed, extend it before that.
3. **An open period can keep its share after a revision that pauses it.** Take the same terms with a
   pause of 10..20. Spreading forward with them gives [133, 0, 134, 133]. But after a change to them
   from 25, that call counts as unchanged terms, and leaves [100, 100, 100, 100].
4. **Trimming keeps some periods that the ticket would remove** (the open question in NOTES.md).
   Cancel from 15, close through 40 and trim. It's still [100, 50, 0, 0], so a contract whose empty
   months have already closed can never shed them. In the other two cases, removing the period
   could lose money.
5. **Trimming can leave nowhere for a refund to go.** Cancel from 20, close through 20 and trim. A
   cancellation from 15 then fails with `:all_closed`, until the schedule is extended.
6. **Some damaged saves are read.**
   - Spread 300 with a pause of 10..20, and close through 20. A save with its first two shares
     edited from 100 and 0 to 40 and 60 is refused. But it's read, with 60 in the pause, if the
     schedule was first cancelled from 35, though that touched no closed time. It's also read if
     `settled` is removed.
   - Close through 20, and edit `closed_count` to 0. It's read, and catching up to 800 then gives
     [200, 200, 200, 200], which alters two periods that had closed.
   - Spread 100 over the one period 0..10, with a pause of 0..5, and remove `pauses` from the save.
     It's read, and a cancellation from 5 then charges 50 for paused time.
7. **Rounding drifts when only closed time gets another weight.** Spread 20 over 52 weeks. After
   each close, spread forward with the closed weeks' weight set to 101. The quarters get 1, 6, 7
   and 6, and not 5 each. A job that replaces forecast weights with actual ones would meet this.
8. **Many changes under a detailed curve are costly.** With a weight for each hour of a year, 365
   daily changes take 11 s in all, and the save is 152 MB. With a weight and a change for each day,
   one year takes 0.3 s and three years take 13 s.
