// What a caller asks to have spread, and the reasons why that can be refused.

import json { Json }

// The time from `start` up to, but not including, `end`. The unit is the caller's: days, seconds or
// anything else that can be counted.
pub data Span is Json { start: Int, end: Int }

Span is Shown {
  fn text(self) -> Text { "{@start}..{@end}" }
}

// How much each unit of time counts. Only the ratios between weights matter.
pub type Weight = Int where it >= 0

// Time that's busier or quieter than usual.
pub data Stretch is Json { span: Span, weight: Weight }

// Stretches and pauses may be in any order, and may reach outside the span. Stretches can't overlap
// each other. A pause can overlap anything, and its time has no weight.
pub data Terms is Json {
  amount: Int,
  span: Span,
  stretches: List<Stretch> = [],
  pauses: List<Span> = [],
  // The weight of time that's in no stretch. By default, a stretch's weight is a percentage.
  usual_weight: Weight = 100,
}

pub spec fn Span.holds(self, time: Int) -> Bool { @start <= time < @end }

pub spec fn Span.holds_time_from(self, date: Int) -> Bool { max(@start, date) < @end }

// Says that no span runs backward, and that no two stretches share any time.
pub spec fn Terms.is_well_formed(self) -> Bool {
  @span.start <= @span.end
    and (every pause in @pauses { pause.start <= pause.end })
    and (every stretch in @stretches { stretch.span.start <= stretch.span.end })
    and are_apart(@stretches)
}

pub spec fn are_apart(stretches: [Stretch]) -> Bool {
  every j in 0..stretches.size {
    every i in 0..j { not stretches[i].span.overlaps(stretches[j].span) }
  }
}

spec fn Span.overlaps(self, other: Span) -> Bool { max(@start, other.start) < min(@end, other.end) }

// Says whether `time` is outside the span or in a pause.
pub spec fn Terms.is_idle_at(self, time: Int) -> Bool {
  not @span.holds(time) or any pause in @pauses { pause.holds(time) }
}

// The weight of the one unit of time that starts at `time`.
pub spec fn Terms.weight_at(self, time: Int) -> Int {
  claim result >= 0

  if @is_idle_at(time) { return 0 }
  index = @stretches.find_where(stretch => stretch.span.holds(time)) else return @usual_weight
  @stretches[index].weight
}

// Says that two terms have the same amount, span and weights, however those are listed.
pub spec fn Terms.is_equivalent_to(self, other: Terms) -> Bool {
  @amount == other.amount
    and @span == other.span
    and every time in @span.start..@span.end { @weight_at(time) == other.weight_at(time) }
}

// The weight of all the time before `time`, added up one unit at a time.
pub spec fn Terms.weight_before(self, time: Int) -> Int {
  claim result >= 0
  decreases time - @span.start

  if time <= @span.start { 0 } else { @weight_before(time - 1) + @weight_at(time - 1) }
}

pub proof fn steady_weight_multiplies(terms: Terms, start: Int, end: Int, weight: Int) {
  require start <= end, every time in start..end { terms.weight_at(time) == weight }
  claim terms.weight_before(end) == terms.weight_before(start) + (end - start) * weight
  decreases end - start

  if start < end { steady_weight_multiplies(terms, start, end - 1, weight) }
}

pub proof fn weight_is_at_most_the_whole(terms: Terms, time: Int) {
  claim terms.weight_before(time) <= terms.weight_before(terms.span.end)
  claim if time >= terms.span.end {
    terms.weight_before(time) == terms.weight_before(terms.span.end)
  }
}

pub proof fn equivalent_terms_weigh_the_same(a: Terms, b: Terms, time: Int) {
  require a.is_equivalent_to(b)
  claim a.weight_before(time) == b.weight_before(time)
  decreases time - a.span.start

  if time > a.span.start { equivalent_terms_weigh_the_same(a, b, time - 1) }
}

pub type Problem =
  | backward_span(Span)
  | stretches_overlap(Span, Span)
  | too_few_boundaries
  | boundary_out_of_order(Int)
  | span_not_covered
  | no_weight
  | all_closed
  | not_in_open_period(Int)
  | too_large
  | no_history(date: Int, since: Int)
  | later_cancellation(Int)
  | future_change(Int)
  | already_cancelled(Int)

pub Problem is Shown {
  fn text(self) -> Text {
    match self {
      :backward_span(span) => "{span} ends before it starts"
      :stretches_overlap(first, second) => "the stretches {first} and {second} overlap"
      :too_few_boundaries => "a schedule needs at least two boundaries"
      :boundary_out_of_order(at) => "the boundary at {at} isn't later than the one before it"
      :span_not_covered => "part of the span is outside the periods"
      :no_weight => "there's an amount to spread, but no time with any weight to spread it over"
      :all_closed => "every period is closed, so there's none to take the difference"
      :not_in_open_period(time) => "{time} isn't in an open period"
      :too_large => "a period's share or correction doesn't fit in an Int"
      :no_history(date, since) => "spreading forward from {since} kept no history for {date}"
      :later_cancellation(date) => "the change would undo the cancellation from {date}"
      :future_change(date) => "spreading the correction would drop the change from {date}"
      :already_cancelled(date) => "the contract is already cancelled from {date}"
    }
  }
}
