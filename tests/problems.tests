import prorate { Method, Problem, Schedule, Terms }
import ./helpers { even, half_closed, plain, span, stretch }

fn message(problem: Problem) -> Text { "{problem}" }

test message {
  :backward_span(span(6, 5))                   => "6..5 ends before it starts"
  :stretches_overlap(span(0, 10), span(9, 12)) => "the stretches 0..10 and 9..12 overlap"
  :too_few_boundaries                          => "a schedule needs at least two boundaries"
  :boundary_out_of_order(4)                    => "the boundary at 4 isn't later than the one before it"
  :span_not_covered                            => "part of the span is outside the periods"
  :no_weight                                   => "there's an amount to spread, but no time with any weight to spread it over"
  :all_closed                                  => "every period is closed, so there's none to take the difference"
  :not_in_open_period(5)                       => "5 isn't in an open period"
  :too_large                                   => "a period's share or correction doesn't fit in an Int"
  :no_history(9, 10)                           => "spreading forward from 10 kept no history for 9"
  :later_cancellation(25)                      => "the change would undo the cancellation from 25"
  :future_change(35)                           => "spreading the correction would drop the change from 35"
  :already_cancelled(15)                       => "the contract is already cancelled from 15"
}

test "bad terms are reported in the same way, whether they're new, revised or changed" {
  good = even(400, 0, 40)
  (terms, problem): (Terms, Problem) = each(
    (even(400, 30, 29), :backward_span(span(30, 29))),
    (Terms { ..good, pauses: [span(1, 2), span(9, 8)] }, :backward_span(span(9, 8))),
    (Terms { ..good, stretches: [stretch(1, 2, 1), stretch(7, 6, 1)] }, :backward_span(span(7, 6))),
    (
      Terms { ..good, stretches: [stretch(30, 35, 1), stretch(0, 5, 1), stretch(20, 31, 1)] },
      :stretches_overlap(span(20, 31), span(30, 35)),
    ),
    (Terms { ..good, usual_weight: 0 }, :no_weight),
    (even(400, 0, 41), :span_not_covered),
  )
  expect Schedule.new(terms, [0, 20, 40]) fails problem
  expect half_closed().revised(terms, each(Method.all)) fails problem
  expect half_closed().changed_from(15, terms) fails problem
}

test "a later cancellation is reported after malformed terms, and before an uncovered span" {
  cancelled = plain().cancelled_from(25)
  overlong = even(650, 0, 50)
  expect cancelled.changed_from(15, overlong) fails :later_cancellation(25)

  malformed = Terms { ..overlong, pauses: [span(9, 8)] }
  expect cancelled.changed_from(15, malformed) fails :backward_span(span(9, 8))
}

test "a date with no history is reported after malformed terms, and before a later cancellation" {
  spread = plain().closed_through(10).revised(even(700, 0, 40), :spread_forward)
  cancelled = spread.cancelled_from(25)
  expect cancelled.changed_from(5, even(650, 0, 40)) fails :no_history(5, 10)

  malformed = Terms { ..even(650, 0, 40), pauses: [span(9, 8)] }
  expect cancelled.changed_from(5, malformed) fails :backward_span(span(9, 8))
}
