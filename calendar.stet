// Helpers for callers who count time in days, as `Date.day_number` does.

part of prorate

// Returns the span from the start of the day `first` to the end of the day `last`.
pub fn days(first: Date, last: Date) -> Span fails Problem {
  check_order(first, last)
  Span { start: first.day_number(), end: last.day_number() + 1 }
}

// Returns the boundaries of the calendar months from the one that holds `first` to the one that
// holds `last`.
pub fn month_boundaries(first: Date, last: Date) -> List<Int> fails Problem {
  check_order(first, last)

  var boundaries: List<Int> = [first.year_month().first_day().day_number()]
  for month in first.year_month().through(last.year_month()) {
    boundaries.push(month.last_day().day_number() + 1)
  }

  boundaries
}

// Dates in the wrong order could otherwise go unnoticed, as an empty span or a whole month.
fn check_order(first: Date, last: Date) fails Problem {
  if last < first {
    fail :backward_span(Span { start: first.day_number(), end: last.day_number() })
  }
}
