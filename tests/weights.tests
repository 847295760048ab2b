import prorate { Schedule, Terms }
import ./helpers { even, span, stretch }

fn thirds(terms: Terms) -> List<Int> { Schedule.new(terms, [0, 10, 20, 30]).shares() }

test "a stretch's weight is a percentage of the usual one" {
  expect thirds(Terms { ..even(400, 0, 30), stretches: [stretch(10, 20, 200)] }) == [100, 200, 100]
  expect thirds(Terms { ..even(250, 0, 30), stretches: [stretch(5, 15, 50)] }) == [75, 75, 100]
}

test "stretches can be in any order, touch, and reach outside the span" {
  stretches = [stretch(20, 99, 3), stretch(-99, 10, 1), stretch(10, 20, 2), stretch(-200, -100, 9)]
  expect thirds(Terms { ..even(60, 0, 30), stretches }) == [10, 20, 30]
}

test "with no usual weight, only the stretches count" {
  stretches = [stretch(0, 1, 1), stretch(29, 30, 2)]
  expect thirds(Terms { ..even(30, 0, 30), stretches, usual_weight: 0 }) == [10, 0, 20]
}

test "overlapping stretches are refused, but an empty one overlaps nothing" {
  terms = Terms { ..even(30, 0, 30), stretches: [stretch(9, 12, 5), stretch(0, 10, 5)] }
  expect thirds(terms) fails :stretches_overlap(span(0, 10), span(9, 12))
  expect thirds(Terms { ..terms, stretches: [stretch(0, 30, 5), stretch(9, 9, 7)] }) == [10, 10, 10]
}

test "a paused period gets nothing, wherever it is" {
  expect thirds(Terms { ..even(7, 0, 30), pauses: [span(0, 10)] }) == [0, 4, 3]
  expect thirds(Terms { ..even(7, 0, 30), pauses: [span(10, 20)] }) == [4, 0, 3]
  expect thirds(Terms { ..even(7, 0, 30), pauses: [span(20, 30)] }) == [4, 3, 0]
}

test "pauses can overlap each other, and win over a stretch" {
  pauses = [span(14, 25), span(11, 12), span(10, 16), span(3, 3)]
  stretches = [stretch(0, 20, 200)]
  expect thirds(Terms { ..even(250, 0, 30), pauses, stretches }) == [200, 0, 50]
}

test "only nothing can be spread over a span that's all paused" {
  expect thirds(Terms { ..even(0, 0, 30), pauses: [span(0, 30)] }) == [0, 0, 0]
  expect thirds(Terms { ..even(1, 0, 30), pauses: [span(0, 30)] }) fails :no_weight
}

test "a backward pause or stretch is refused, even outside the span" {
  expect thirds(Terms { ..even(1, 0, 30), pauses: [span(50, 40)] }) fails :backward_span(_)
  expect thirds(Terms { ..even(1, 0, 30), stretches: [stretch(5, 4, 1)] }) fails :backward_span(_)
}

test "the largest weight over the longest span is exact" {
  low = Int.min_value()
  high = Int.max_value()
  terms = Terms { ..even(high, low, high), usual_weight: high }
  expect Schedule.new(terms, [low, 0, high]).shares() == [1 << 62, (1 << 62) - 1]
}
