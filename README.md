# prorate
This Stet package spreads a whole amount, such as an annual fee in cents, over periods of any
lengths, such as months. It's for billing, revenue recognition, sales targets and meter readings.
Each period gets a share for its time, and some of that time can be busier than usual, or paused.
Later you can close the periods that are past, and revise, change or cancel the contract.

The package rounds the running total at each boundary and takes the differences. It's proved that
the shares always add up to the amount exactly, that a closed period never changes, that dividing a
period changes no other, and that an open period that's fully paused gets nothing but a correction.
The date helpers, which error is reported, and the speed are only tested. The full lists are in
[What's proved](#whats-proved) and [What's only tested](#whats-only-tested).

## Getting started
Make a program with `stet new fees tool empty`. In its folder, run `stet add DIR acme/prorate`,
where DIR is this package's folder and `acme` is any scope that you like. Then save this example as
src/main.stet, and run it with `stet run`. Its comments show what it prints.

```stet
import acme/prorate { Schedule, Terms, days, month_boundaries }
import time { Date }

fn date(text: Str) -> Date { Date.read(text) else panic("that isn't a date") }

fn main() {
  // $1,000.00 from January to April, with February paused.
  (first, last) = (date("2027-01-01"), date("2027-04-30"))
  february = days(date("2027-02-01"), date("2027-02-28"))
  terms = Terms { amount: 100_000, span: days(first, last), pauses: [february] }
  schedule = Schedule.new(terms, month_boundaries(first, last))
  Console.print("{schedule.shares()}")  // [33696, 0, 33695, 32609]

  // January and February are closed, and then the fee rises.
  closed = schedule.closed_through(february.end)
  raised = Terms { ..terms, amount: 130_000 }
  Console.print("{closed.revised(raised, :catch_up).shares()}")  // [33696, 0, 53913, 42391]
  Console.print("{closed.revised(raised, :spread_forward).shares()}")  // [33696, 0, 48941, 47363]
}
```

For a longer example with a busy season, run `stet run demo/main.stet` in this folder.

## Everyday use

### Times and dates
Amounts and times are Ints, in units that you choose. An amount may be negative. A
`Span { start, end }` includes its start and not its end.

For dates, `days(first, last)` gives a span that includes both days, and
`month_boundaries(first, last)` gives the boundaries of the months that hold them. Both count in
`Date.day_number()`, and fail with `:backward_span` if `last` is before `first`.

**A call that takes a day means the start of that day.** So closing through 31 January doesn't close
January, and what's earned by 31 January leaves that day out. To include it, pass 1 February, which
is the `end` of January's span. Only `last`, in those two helpers, stands for a whole day.

### Terms
`Terms` say what there is to spread.

| Field of `Terms` | What it is |
|-|-|
| `amount`, `span` | What to spread, and over what time. |
| `stretches` | Optional. Each `Stretch { span, weight }` sets the weight of every unit of time in it, so 200 is twice as busy as usual. They can't overlap each other. |
| `pauses` | Optional spans that have no weight. They can overlap anything. |
| `usual_weight` | The weight of all other time, which is 100 unless you set it. |

A weight can't be negative, and building one that is panics. For a number from outside, use
`Weight.of(number)`, which returns none instead.

### Schedules
A `Schedule` holds the periods. Each of these calls returns a new one, or fails with a `Problem`
that says why.

| Call | What it does |
|-|-|
| `Schedule.new(terms, boundaries)` | Makes a period between each boundary and the next. They have to rise, and cover the span. |
| `closed_through(time)` | Closes every period that has ended by `time`. A time past the last period is remembered for those that are added. |
| `revised(terms, :catch_up)` | Gives the open periods their shares under the new terms, and puts a correction for the closed ones in the first open period. |
| `revised(terms, :spread_forward)` | Spreads what the closed periods haven't received over the rest of the span. |
| `changed_from(date, terms)` | Keeps what was earned by `date`, and spreads the rest from then on. |
| `cancelled_from(date)` | Ends the contract at `date`, with what it had earned by then. |
| `divided_at(time)` | Divides an open period in two. The first part keeps any correction. |
| `extended(ends)` | Adds periods at the end. Do this first if a revision or a change runs past the last period, or if all are closed. Those that end by a remembered time are closed at once. |
| `trimmed()` | Removes the periods that start at or after the end of the span, but never a closed one or one with money in it. It can't fail. |

You can read a schedule with `periods`, `shares()`, `boundaries`, `terms()`, `closed_count`,
`closed_periods()`, `closed_until()`, `closed_total()`, `earned_by(date)` and `changes()`. A period
has a `span`, a `share` and a `correction`. **The share includes the correction.**

To keep a schedule for later, save it with `json.encode(schedule)`, and read it back with
`json.decode<Schedule>(text)`.

### Changes and cancellations
A revision goes by the periods that are closed. A change or a cancellation goes by a date, which is
any time in your units, and may be inside a period or in closed time.

```stet
import acme/prorate { Schedule, Terms, days, month_boundaries }
import time { Date }

fn date(text: Str) -> Date { Date.read(text) else panic("that isn't a date") }

fn main() {
  // $1,200.00 for 2027, closed through June.
  (first, last) = (date("2027-01-01"), date("2027-12-31"))
  terms = Terms { amount: 120_000, span: days(first, last) }
  schedule = Schedule.new(terms, month_boundaries(first, last))
  closed = schedule.closed_through(date("2027-07-01").day_number())

  // An upgrade from 16 July makes the whole year $1,500.00.
  july_16 = date("2027-07-16").day_number()
  upgraded = closed.changed_from(july_16, Terms { ..terms, amount: 150_000 })
  Console.print("{upgraded.earned_by(july_16)}")  // 64438
  Console.print("{upgraded.shares()[6..]}")  // [13032, 15694, 15189, 15695, 15188, 15695]

  // After September has closed, news comes of a cancellation from 21 September.
  autumn = upgraded.closed_through(date("2027-10-01").day_number())
  cancelled = autumn.cancelled_from(date("2027-09-21").day_number())
  Console.print("{cancelled.terms().amount}")  // 98359
  Console.print("{cancelled.shares()[6..]}")  // [13032, 15694, 15189, -5063, 0, 0]
  Console.print("{cancelled.periods[9].correction}")  // -5063

  // Trimming removes November and December. October stays, since it holds the correction.
  Console.print("{cancelled.trimmed().shares()[6..]}")  // [13032, 15694, 15189, -5063]
}
```

`earned_by(date)` is the rounded running total that a boundary there would have, before any
correction. Catching up works it out again from the start.

**A change's amount is the new total for the whole contract.** What was earned by its date stands.
The rest, which may be negative, is spread by the new terms' weight from that date on, so their
pauses and stretches count only from then. No period is divided or closed. If the date is in closed
time, the first open period gets a correction: what's earned by its start, less what the closed
periods hold. `terms()` returns the terms just given, and `changes()` lists each
`Change { date, terms }` that stands, in order.

### How long the calls take
Closing takes time only for the periods that it closes, if you don't keep the old schedule. The
other calls in the table work out the whole schedule again, in O(n log n) for n periods, changes,
stretches and pauses. `earned_by` takes O(log n).

**`closed_total()` adds up the closed periods each time.** If you need that total after each of very
many closes, keep your own.

## The fine print

### Closing past the last period
**Closing through a far-off time closes later extensions too.** A schedule that's closed through a
time past its last period remembers the latest such time, until its periods reach it. Added periods
that have ended by then are closed at once, with nothing in them, and that can't be undone. So to
close just the periods that it has, pass its last boundary, and not `Int.max_value()`. A time inside
an open period isn't remembered, even if trimming then removes that period.

### Spreading forward
**Spreading forward with unchanged terms changes no period,** unless an open one holds a correction,
which is then spread. Terms are unchanged if they have the schedule's amount and span, and give each
unit of time in that span the same weight, however the stretches and pauses are listed. Such a call
doesn't count as a revision, though `terms()` returns the terms as they were last passed.

**Spread a correction before you record future changes.** Spreading it drops every change. So with
unchanged terms and an open correction, a change that's dated after the first open period's start
makes the call fail with `:future_change`, which gives the earliest such date.

**Terms that differ at all are rounded afresh.** So spreading forward with slightly different terms
after every period lets the rounding drift, by up to half a unit each time. Catching up never
drifts.

### How changes and cancellations combine
- The *terms in force* for a date are those of the latest change that's dated earlier, or else those
  that the schedule was made or last revised with.
- **A change drops any that are dated on or after its own date.** If its terms are unchanged from
  those in force, it adds none and rounds nothing afresh, so that withdraws a mistake.
- `cancelled_from` changes to the terms in force, with the amount cut to what was earned and the
  span cut to end at the date. The span never grows, and is empty if it hadn't started. A later
  change can reinstate the contract.
- A *cancellation* is any listed change whose span holds no time from its own date on, whichever
  call made it. A change from that same date withdraws it, and a revision drops it.
- **A change can't undo a later cancellation.** If its span holds any time from that one's date on,
  it fails with `:later_cancellation`, which gives the earliest such date. If it holds none, it
  drops the cancellation like any other change.
- **Only a cancellation that's still listed is protected.** Once an earlier change has dropped it, a
  further change may run past its date.
- **To move a cancellation later, withdraw the first one.** If the terms in force for a date are a
  cancellation's, cancelling from it fails with `:already_cancelled`, which gives that one's date.
  So does a change that would be listed as a cancellation. Cancelling again from the same date or an
  earlier one replaces it.
- **A revision drops every change,** unless it spreads forward with unchanged terms and no open
  correction.
- **Spreading forward keeps no earlier history.** Until the next catch-up, `earned_by`,
  `changed_from` and `cancelled_from` fail with `:no_history` for a date before the point that it
  spread from, unless that was the span's start with nothing given.

To record late news, withdraw the cancellation, make the change, and cancel again:

```stet
import acme/prorate { Schedule, Span, Terms }

fn main() {
  terms = Terms { amount: 400, span: Span { start: 0, end: 40 } }
  cancelled = Schedule.new(terms, [0, 10, 20, 30, 40]).cancelled_from(25)
  Console.print("{cancelled.shares()}")  // [100, 100, 50, 0]

  // News comes of an upgrade from 15, before the customer left.
  withdrawn = cancelled.changed_from(25, terms)
  upgraded = withdrawn.changed_from(15, Terms { ..terms, amount: 650 })
  Console.print("{upgraded.cancelled_from(25).shares()}")  // [100, 150, 100, 0]
}
```

### Trimming
`trimmed()` goes by the span of `terms()`. The period in which that ends stays whole, and so do all
earlier ones, even if they're paused. The first period always stays. Trimming isn't a revision.

**A period after the span stays too, with those before it,** if it's closed, if it holds a
correction, or if anything is earned in any part of it. That last case takes a change whose span
ends before its own date. So trim before you close the periods that you don't want.

A revision or a change whose span runs past the new last period fails with `:span_not_covered` until
you extend the schedule. That includes withdrawing a cancellation, and a cancellation under earlier
terms whose span would still end that late.

### What's checked when a save is read
A schedule that's read from JSON is refused unless it passes all seven of these checks. Here, adding
or dropping a change counts as a revision.

1. It has at least one period, and each starts where the one before it ends.
2. No more periods are closed than it has. A remembered time is past the last boundary, with every
   period closed.
3. The periods that had closed at its last revision are still closed. Their running totals fit in an
   Int, and come to the total that was saved for them.
4. All of its terms are well formed, and have weight for what they spread. The changes are in order.
   Each starts from what was earned by its date, and has other terms than those in force.
5. It spreads the whole amount over the whole span, or else it spreads forward from a boundary,
   and from what had been given by then. Every period before that boundary had closed by its last
   revision.
6. The boundaries rise, the current span ends by the last one, and nothing is earned after that.
7. Every period that was open at its last revision has the share and the correction that this
   revision gave it. That includes the parts of a divided period and added periods. If there has
   been no revision, it goes for every period. Their running totals fit in an Int too.

These limits remain:
- Periods that closed before the last revision are checked only by their totals, since the terms
  that they closed under aren't saved. So reading can't detect money moved between them, even into a
  pause, or a change to their corrections.
- A save has no checksum, so one that's replaced by another valid one can't be detected. An example
  is a `closed_count` that's lowered, though not to below what it was at the last revision.
  Another is a save with no changes whose `settled` field is removed, which is then checked only as
  an older one is. A third is an edit to the terms that moves no share, such as losing a pause. That
  can still alter what's earned inside a period, and so what a cancellation charges. A fourth is a
  remembered time that's removed, or moved to another past the last period.

### Saved fields and older saves
A save's `settled` field says how many periods had closed at the last revision, and their total. If
a save has `changes`, its `terms` are those from before the first of them. A remembered time is
saved as `closed_ahead`. Those last two fields are left out when there's nothing to put in them.

An older save has no `settled` field and no `changes`, and still reads. If it last spread forward,
it's checked from there. Otherwise, or if that was from the start of the span with nothing given, it
counts as revised when it's read. So the periods that are open then are covered from then on.

A save from before there was a `closed_ahead` field remembers no time, so close it again if it was
closed past its last period.

## What's proved
The claims are on the calls in prorate.stet and saved.stet, and in the laws in laws/. They hold for
every input and any series of calls. `stet prove` checks them.

**The shares**
- The periods add up to the current amount exactly, and adding them in order never overflows.
- Revising, changing, cancelling, dividing, extending and trimming never change a closed period.
  Closing changes no share, and never reopens a period.
- A period that's fully paused, by the terms in force for each part of it, gets nothing but its
  correction. That leaves out periods that had closed by the last revision, or by the time a change
  was last added or dropped.
- Of the open periods, only the first can have a correction. It's what's earned by that period's
  start, less the closed total. Neither a new schedule nor spreading forward makes one.
- Until the first revision or change, and in the open periods after catching up, each running total
  is within a half of the exact one, which comes from adding up the weights one unit of time at a
  time. Spreading forward with new terms, or changing to them, divides what's left just as closely.
- Spreading forward with unchanged terms and no open correction changes no period, however often
  it's done, nor what any later closing, dividing and extending give. It's refused only if the terms
  are malformed.
- Spreading forward with unchanged terms never drops a change that's dated after the closed time.
- Until the first revision or change, no share has the opposite sign to the amount. A new schedule
  for a refund mirrors the one for its charge.

**Changes and cancellations**
- Neither alters what was earned by its date, or by any earlier one.
- At the end of every open period, the shares so far add up to what's earned by then.
- From the last boundary on, the whole amount is earned. Nothing is earned before the earliest of
  the contract's spans starts, unless spreading forward has dropped that history.
- A change keeps just the changes that are dated earlier, and adds itself unless its terms are
  unchanged from those in force.
- If a change dropped no others, changing straight back from the same date is always accepted. It
  restores every period, and what's earned by every date. That doesn't cover other calls in between:
  a period that has closed keeps its share, and a trimmed schedule may need extending first.
- A cancellation changes to the terms in force, cut to its date and to what was earned by then.
  Nothing more is earned after that date.
- If a change is accepted while a cancellation with a later date stands, nothing is earned after
  the cancellation's date.
- Closing, dividing and extending keep the changes, and what's earned by every date. A revision
  drops the changes, unless it spreads forward with unchanged terms and no open correction.

**Dividing and extending**
- Dividing a period changes no other period. The two parts add up to it, and the first keeps its
  correction. Dividing at a boundary changes nothing.
- Extending changes no period that was there, and the new ones start with nothing.
- Closing through any time and then extending gives the same periods, open and closed, as extending
  first. The latest time that's past the last period is remembered until an extension reaches it,
  and no other call or save loses it.
- Take two schedules that start with the same terms and first boundary. The periods that they share
  go on agreeing however each is divided, extended or trimmed, as long as both accept the same
  revisions, changes and cancellations, and have the same `closed_until()` after each close and
  each extension. Giving both the same time to close through isn't enough, since only one may have a
  period that ends then.

**Trimming**
- Every period that remains has the span, the share and the correction that it had.
- It keeps the terms, the changes, and what's earned by every date.
- It removes every period that starts at or after the span's end, apart from those that the section
  on trimming says stay, and no others. Each was open, with no share and no correction.
- With nothing to trim, the schedule comes back as it was. Trimming twice is the same as once.

**What's accepted**

A number is *ordinary* here if it's less than 2^62 from zero.
- `Schedule.new` refuses only a backward span, overlapping stretches, boundaries that are too few,
  don't rise or don't cover the span, or an amount with no weight to go to.
- `revised` refuses *bad terms*, which have a backward span, overlapping stretches, or a span that
  ends after the last period. It also refuses to spread forward with unchanged terms if there's an
  open correction and a change after the closed time. Otherwise it refuses only a *lack of room*:
  an amount has no weight or no open period to go to, or a share or a correction wouldn't fit in an
  Int. Neither happens if the new terms give some open time weight, and the new amount and the
  closed total are ordinary.
- `earned_by` refuses only a date whose history was dropped by spreading forward. `changed_from` and
  `cancelled_from` refuse only such a date, bad terms, a lack of room, or one of these two:
  - A change is always refused if its span holds time from a later cancellation's date on.
  - If the terms in force are a cancellation's, `cancelled_from` is always refused, and so is a
    change that would be listed as another.
- Suppose that a date's history was kept, a period is open, and the closed total and what's earned
  by every date are ordinary. Then a cancellation from that date is accepted, unless the contract is
  already cancelled or its span would end in time that was trimmed. A change is accepted too, if its
  terms aren't bad, undo no later cancellation, have an ordinary amount, and have some weight from
  that date on.
- `divided_at` accepts every boundary and every time in an open period, unless there has been a
  dated change and one of the two parts wouldn't fit in an Int. `extended` accepts any ends that go
  on rising. Neither accepts anything else.
- Every call ends, and none panics or overflows, as long as memory lasts.

**Saves**
- The fields that are saved of any schedule pass the checks on reading, and give that schedule back,
  with its changes. Those fields also read back unchanged from their JSON text.
- A save that fails any of the seven checks is never read. One that's read has just the terms,
  changes and periods that its fields give, since nothing is repaired.
- A schedule that has had no change also comes back from the older form of save, which has no
  `settled` field, with the same terms and periods.
- If only a save's periods or closed count are edited and it's still read, each period that was open
  at the last revision, and has kept its place and its span, has kept its share and its correction.
  Adding or dropping a change counts as a revision here.

## What's only tested
`stet test --scripts` runs the tests. These things are tested, and not proved:

- Which `Problem` is reported, the date that it gives, and its message.
- The date helpers.
- That `json.encode` and `json.decode` of a schedule go through its saved fields, and that the
  format stays the same.
- That the claims mean what was intended. Generated histories are compared with a slow model that
  shares no code with the package. They close, revise, change, cancel, list the terms anew, divide,
  extend, trim, and save and read back in either form, with each period damaged in turn. Their new
  spans may start before the first period, or run into or past the added ones.
- A million periods, stretches and pauses go through every call in a few seconds, and so does a
  series of 3,000 changes (test/large.stet).
- The examples above print what they say (test/examples.sh). They also run in a program that has
  added the package, and `stet add` warns of no panic or endless loop. That takes over a minute, so
  run `sh slow/caller.sh` by hand.
- AGENTS.md, the guide for programmers, names only files that are there, and leaves no top source
  file or folder of code off its map (test/guide.sh).
