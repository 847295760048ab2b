import prorate { Problem, Schedule, Terms, days, month_boundaries }
import time { Date }
import ./helpers { date, span }

fn by_month(amount: Int, first: Str, last: Str) -> List<Int> {
  terms = Terms { amount, span: days(date(first), date(last)) }
  Schedule.new(terms, month_boundaries(date(first), date(last))).shares()
}

test "each month gets a share for its days, including the first and the last" {
  expect by_month(366, "2028-01-01", "2028-12-31")
    == [31, 29, 31, 30, 31, 30, 31, 31, 30, 31, 30, 31]
  expect by_month(46, "2026-12-18", "2027-02-01") == [14, 31, 1]
  expect by_month(5, "2027-03-31", "2027-03-31") == [5]
}

test "months reach both ends of the calendar" {
  shares = by_month(3_652_425, "0000-01-01", "9999-12-31")
  expect shares.size == 120_000 and shares.first() == 31 and shares.last() == 31
}

test "dates in the wrong order are refused" {
  expect by_month(5, "2027-03-20", "2027-03-10") fails :backward_span(_)
  expect by_month(5, "2027-03-11", "2027-03-10") fails :backward_span(_)
}

test "months in the wrong order are refused, even within one month" {
  (may_1, may_20) = (date("2027-05-01"), date("2027-05-20"))
  expect month_boundaries(may_20, may_1) fails :backward_span(_)
  expect month_boundaries(may_1, date(each("2027-04-30", "2027-02-01"))) fails :backward_span(_)
  expect month_boundaries(may_20, may_20) == [may_1.day_number(), date("2027-06-01").day_number()]
}

test "a day means its start, so a month's last day doesn't close it" {
  (first, last) = (date("2027-01-01"), date("2027-12-31"))
  terms = Terms { amount: 36_500, span: days(first, last) }
  schedule = Schedule.new(terms, month_boundaries(first, last))
  (january_31, february_1) = (date("2027-01-31").day_number(), date("2027-02-01").day_number())
  expect schedule.closed_through(january_31).closed_count == 0
  expect schedule.closed_through(february_1).closed_count == 1
  expect schedule.earned_by(january_31) == 3_000 and schedule.earned_by(february_1) == 3_100
}

type Gap = Int where 0 <= it <= 800

test "the months' boundaries are just the days that begin a month" (first: Date, gap: Gap) {
  last = first.plus_days(gap) else return
  dates = first.through(last)
  whole = days(first, last)
  expect whole.start == first.day_number() and whole.end == whole.start + dates.size

  // They run from the start of the first month to the day after the end of the last.
  var expected: List<Int> = [whole.start - (first.day - 1)]
  for it in dates[1..] {
    if it.day == 1 { expected.push(it.day_number()) }
  }

  var end = whole.end
  while last.plus_days(end - whole.end + 1) is some(next) and next.day != 1 { end += 1 }
  expect month_boundaries(first, last) == expected + [end]
}

type Offset = Int where -70 <= it <= 70

test "days and months refuse just the dates that are reversed, and alike" (
  first: Date,
  offset: Offset,
) {
  last = first.plus_days(offset) else return
  if offset >= 0 {
    expect days(first, last).start >= month_boundaries(first, last)[0]
  } else {
    problem: Problem = :backward_span(span(first.day_number(), last.day_number()))
    expect days(first, last) fails problem
    expect month_boundaries(first, last) fails problem
  }
}
