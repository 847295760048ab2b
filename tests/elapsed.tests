import prorate { Schedule }
import ./helpers { even, span }

test "the running total is rounded, and not each share" {
  expect Schedule.new(even(100, 0, 3), [0, 1, 2, 3]).shares() == [33, 34, 33]
  expect Schedule.new(even(2, 0, 5), [0, 1, 2, 3, 4, 5]).shares() == [0, 1, 0, 1, 0]
}

test "a period gets a share for the part of the span that it holds" {
  schedule = Schedule.new(even(300, 15, 45), [0, 10, 20, 23, 50, 60])
  expect schedule.shares() == [0, 50, 30, 220, 0]
  expect schedule.periods[2].span == span(20, 23)
  expect schedule.terms() == even(300, 15, 45)
}

test "a half rounds away from zero, so a refund mirrors its charge" {
  expect Schedule.new(even(5, 0, 2), [0, 1, 2]).shares() == [3, 2]
  expect Schedule.new(even(-5, 0, 2), [0, 1, 2]).shares() == [-3, -2]
}

test "the largest amounts and the longest span are exact" {
  low = Int.min_value()
  high = Int.max_value()
  expect Schedule.new(even(high, low, high), [low, 0, high]).shares() == [1 << 62, (1 << 62) - 1]
  expect Schedule.new(even(low, low, high), [low, 0, high]).shares() == [low / 2, low / 2]
}

test "only nothing can be spread over an empty span" {
  expect Schedule.new(even(0, 5, 5), [0, 10]).shares() == [0]
  expect Schedule.new(even(1, 5, 5), [0, 10]) fails :no_weight
}

test "the span has to run forward, inside the periods" {
  expect Schedule.new(even(9, 6, 5), [0, 10]) fails :backward_span(_)
  expect Schedule.new(even(9, -1, 10), [0, 10]) fails :span_not_covered
  expect Schedule.new(even(9, 0, 11), [0, 10]) fails :span_not_covered
}

test "there have to be at least two boundaries, and they have to rise" {
  expect Schedule.new(even(0, 0, 0), []) fails :too_few_boundaries
  expect Schedule.new(even(0, 0, 0), [0]) fails :too_few_boundaries
  expect Schedule.new(even(9, 0, 9), [0, 5, 5, 9]) fails :boundary_out_of_order(5)
  expect Schedule.new(even(9, 0, 9), [0, 5, 4, 9]) fails :boundary_out_of_order(4)
}
