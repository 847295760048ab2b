import prorate { Schedule, Terms, days, month_boundaries }
import time { Date }

fn date(text: Str) -> Date { Date.read(text) else panic("that isn't a date") }

fn by_month(amount: Int, first: Str, last: Str) -> List<Int> {
  terms = Terms { amount, span: days(date(first), date(last)) }
  Schedule.new(terms, month_boundaries(date(first), date(last))).shares()
}

test "each month gets a share for its days, including the first and the last" {
  expect by_month(366, "2028-01-01", "2028-12-31")
    == [31, 29, 31, 30, 31, 30, 31, 31, 30, 31, 30, 31]
  expect by_month(46, "2026-12-18", "2027-02-01") == [14, 31, 1]
  expect by_month(5, "2027-03-31", "2027-03-31") == [5]
}

test "months reach both ends of the calendar" {
  shares = by_month(3_652_425, "0000-01-01", "9999-12-31")
  expect shares.size == 120_000 and shares.first() == 31 and shares.last() == 31
}

test "dates in the wrong order are refused" {
  expect by_month(5, "2027-03-20", "2027-03-10") fails :backward_span(_)
  expect by_month(5, "2027-03-11", "2027-03-10") fails :backward_span(_)
  expect month_boundaries(date("2027-03-01"), date("2027-02-01")).size == 1
}
