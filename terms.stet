// What a caller asks to have spread, and the reasons why that can be refused.

// The time from `start` up to, but not including, `end`. The unit is the caller's: days, seconds or
// anything else that can be counted.
pub data Span { start: Int, end: Int }

Span is Shown {
  fn text(self) -> Text { "{@start}..{@end}" }
}

pub data Terms { amount: Int, span: Span }

pub type Problem =
  | backward_span(Span)
  | too_few_boundaries
  | boundary_out_of_order(Int)
  | span_not_covered
  | no_weight

pub Problem is Shown {
  fn text(self) -> Text {
    match self {
      :backward_span(span) => "{span} ends before it starts"
      :too_few_boundaries => "a schedule needs at least two boundaries"
      :boundary_out_of_order(at) => "the boundary at {at} isn't later than the one before it"
      :span_not_covered => "part of the span is outside the periods"
      :no_weight => "there's an amount to spread, but no time with any weight to spread it over"
    }
  }
}
