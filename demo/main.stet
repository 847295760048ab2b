// Spreads a $1,200 membership over 2027, with a busy spring and a pause in August. Then the fee
// rises to $1,500 after July has closed, and the two ways of revising are shown side by side.

import prorate { Schedule, Stretch, Terms, days, month_boundaries }
import time { Date }

type Usd = Decimal(2)

fn date(month: Int, day: Int) -> Date { Date.of(2027, month, day) else panic("that isn't a date") }

fn dollars(cents: Int) -> Text { Usd.units(cents).text().pad_start(10) }

fn main() {
  terms = Terms {
    amount: 120_000,
    span: days(date(1, 1), date(12, 31)),
    stretches: [Stretch { span: days(date(4, 1), date(5, 15)), weight: 150 }],
    pauses: [days(date(8, 1), date(8, 31))],
  }

  original = Schedule.new(terms, month_boundaries(date(1, 1), date(12, 31)))
  closed = original.closed_through(date(8, 1).day_number())
  raised = Terms { ..terms, amount: 150_000 }
  caught_up = closed.revised(raised, :catch_up)
  spread = closed.revised(raised, :spread_forward)

  schedules = [original, spread, caught_up]
  Console.print("Month    Original    Spread  Catch up")
  for i, period in caught_up.periods {
    month = Date.from_day_number(period.span.start).year_month()
    shares = schedules.map(schedule => dollars(schedule.periods[i].share)).join("")
    note = if i < caught_up.closed_count {
      "  closed"
    } else if period.correction != 0 {
      "  includes a correction of {Usd.units(period.correction)}"
    } else {
      ""
    }

    Console.print("{month}{shares}{note}")
  }

  Console.print("Total  {schedules.map(schedule => dollars(schedule.shares().sum())).join("")}")
}
