# prorate
A Stet package that spreads a whole amount, such as an annual fee in cents, over periods of any
lengths. It goes by elapsed time or a weighting curve, passes over pauses, and can revise the amount
or the span without touching closed periods. It rounds the running total at each boundary and takes
the differences.

Add it to a program with `stet add DIR acme/prorate`, where DIR is this folder and `acme` is any
scope that you like.

```stet
import acme/prorate { Schedule, Terms, days, month_boundaries }
import time { Date }

fn date(text: Str) -> Date { Date.read(text) else panic("that isn't a date") }

fn main() {
  // $1,000.00 from January to April, with February paused.
  (first, last) = (date("2027-01-01"), date("2027-04-30"))
  february = days(date("2027-02-01"), date("2027-02-28"))
  terms = Terms { amount: 100_000, span: days(first, last), pauses: [february] }
  schedule = Schedule.new(terms, month_boundaries(first, last))
  Console.print("{schedule.shares()}")  // [33696, 0, 33695, 32609]

  // January and February are closed, and then the fee rises.
  closed = schedule.closed_through(february.end)
  raised = Terms { ..terms, amount: 130_000 }
  Console.print("{closed.revised(raised, :catch_up).shares()}")  // [33696, 0, 53913, 42391]
  Console.print("{closed.revised(raised, :spread_forward).shares()}")  // [33696, 0, 48941, 47363]
}
```

demo/main.stet is a longer example, with a busy season.

## Terms
Amounts and times are Ints, in units that you choose. An amount may be negative. A
`Span { start, end }` includes its start and not its end. For dates, `days(first, last)` includes
both days, and `month_boundaries(first, last)` gives the months that hold them. Both count in
`Date.day_number()`.

| Field of `Terms` | What it is |
|-|-|
| `amount`, `span` | What to spread, and over what time. |
| `stretches` | Optional. Each `Stretch { span, weight }` sets the weight of every unit of time in it, so 200 is twice as busy as usual. They can't overlap each other. |
| `pauses` | Optional spans that have no weight. They can overlap anything. |
| `usual_weight` | The weight of all other time, which is 100 unless you set it. |

A weight can't be negative, and building one that is panics. For a number from outside, use
`Weight.of(number)`, which returns none instead.

## Schedules
Each call returns a new schedule, or fails with a `Problem` that says why.

| Call | What it does |
|-|-|
| `Schedule.new(terms, boundaries)` | Makes a period between each boundary and the next. They have to rise, and cover the span. |
| `closed_through(time)` | Closes every period that has ended by `time`. |
| `revised(terms, :catch_up)` | Gives the open periods their shares under the new terms, and puts a correction for the closed ones in the first open period. |
| `revised(terms, :spread_forward)` | Spreads what the closed periods haven't received over the rest of the span. |
| `divided_at(time)` | Divides an open period in two. The first part keeps any correction. |
| `extended(ends)` | Adds periods at the end. Do this first if a revision runs past the last period, or if all are closed. |

**Spreading forward with unchanged terms changes no period,** unless an open one holds a correction,
which is then spread. Terms are unchanged if they have the schedule's amount and span, and give each
unit of time in that span the same weight, however the stretches and pauses are listed. Such a call
doesn't count as a revision, though `terms()` returns the terms as they were last passed.

**Terms that differ at all are rounded afresh.** So spreading forward with slightly different terms
after every period lets the rounding drift, by up to half a unit each time. Catching up never drifts.

Read one with `periods`, `shares()`, `boundaries`, `terms()`, `closed_count`, `closed_periods()`,
`closed_until()` and `closed_total()`. A period has a `span`, a `share` and a `correction`. **The
share includes the correction.** To keep a schedule for later, use `json.encode(schedule)` and
`json.decode<Schedule>(text)`.

Closing takes time only for the periods that it closes, if you don't keep the old schedule. The
other changes work out the whole schedule again, in O(n log n) for n periods, stretches and pauses.

## What's proved
The claims are in prorate.stet, laws.stet and saved.stet. They hold for every input and any series
of calls.

**The shares**
- The periods add up to the current amount exactly, and adding them in order never overflows.
- Revising, dividing and extending never change a closed period. Closing changes no share, and never
  reopens a period.
- A fully paused period gets nothing but its correction, unless it closed before the last revision.
  Of the open periods, only the first can have one, and neither a new schedule nor spreading forward
  makes any. That one is what was due before its period and hadn't been given, to within a half.
- Until the first revision, and in the open periods after catching up, each running total is within
  a half of the exact one. After a revision that spreads forward, that holds for what was left. The
  exact one is defined by adding up the weights one unit of time at a time.
- Spreading forward with unchanged terms and no open correction changes no period, however often
  it's done, nor what any later closing, dividing and extending give. It's refused only if the terms
  are malformed.
- Until the first revision, no share has the opposite sign to the amount. A new schedule for a
  refund mirrors the one for its charge.

**Dividing and extending**
- Dividing a period changes no other period. The two parts add up to it, and the first keeps its
  correction. Dividing at a boundary changes nothing.
- Extending changes no period that was there, and the new ones start with nothing.
- Take two schedules that start with the same terms and first boundary. The periods that they share
  go on agreeing however each is divided or extended, as long as both accept the same revisions and
  are closed up to the same times.

**What's accepted**
- `Schedule.new` refuses only a backward span, overlapping stretches, boundaries that are too few,
  don't rise or don't cover the span, or an amount with no weight to go to.
- `revised` refuses only a backward span, overlapping stretches, a span that ends after the last
  period, an amount with no weight or no open period to go to, or a share or a correction that
  wouldn't fit in an Int. Only the first three apply if some open time has weight, and the new
  amount and the closed total are both less than 2^62 from zero.
- `divided_at` accepts every boundary and every time in an open period, and `extended` accepts any
  ends that go on rising. Neither accepts anything else.
- The fields that are saved of any schedule pass the checks below, and give that schedule back.
  Those fields also read back unchanged from their JSON text. Without `settled`, as in an older
  save, they give the same terms and periods.
- If a save's periods or closed count are edited and it's still read, each period that was open at
  the last revision, and has kept its place and its span, has kept its share and its correction.
- Every call ends, and none panics or overflows, as long as memory lasts.

## What's checked at run time
A schedule that's read from JSON is refused unless every period that was open at its last revision
has the share and the correction that this revision gave it, by either method. That includes the
parts of a divided period and added periods. If there has been no revision, it goes for every
period. Every running total has to fit in an Int. It's proved that nothing else gets through.

These limits remain:
- Periods that closed before the last revision are checked only by their totals, since the terms
  that they closed under aren't saved. So reading can't detect money moved between them, even into a
  pause, or a change to their corrections.
- A save has no checksum, so one that's replaced by another valid one can't be detected. An example
  is a `closed_count` that's lowered, though not to below what it was at the last revision.
  Another is a save whose `settled` field is removed, which is then checked only as an older one is.

A save's `settled` field says how many periods had closed at the last revision, and their total. An
older save has no such field, and still reads. If it last spread forward, it's checked from there.
Otherwise, or if that was from the start of the span with nothing given, it counts as revised when
it's read. So the periods that are open then are covered from then on.

## What's only tested
- Which `Problem` is reported, and its message.
- The date helpers.
- That `json.encode` and `json.decode` of a schedule go through its saved fields, and that the
  format stays the same.
- That the claims mean what was intended. Generated histories are compared with a slow model that
  shares no code with the package. They close, revise, restate the terms, divide, extend, and save
  and read back in either form, with each period damaged in turn. Their revised spans may start
  before the first period, or run into or past the added ones.
- A million periods, stretches and pauses go through every call in a few seconds (test/large.stet).
- The example above runs in a program that has added the package, and `stet add` warns of no panic
  or endless loop (test/caller.sh).
