import prorate { Span, Stretch, Terms, Weight }

pub fn span(start: Int, end: Int) -> Span { Span { start, end } }

// Returns terms that spread an amount evenly from `start` to `end`.
pub fn even(amount: Int, start: Int, end: Int) -> Terms { Terms { amount, span: span(start, end) } }

pub fn stretch(start: Int, end: Int, weight: Weight) -> Stretch {
  Stretch { span: span(start, end), weight }
}
