import prorate { Span, Terms }

pub fn span(start: Int, end: Int) -> Span { Span { start, end } }

// Returns terms that spread an amount evenly from `start` to `end`.
pub fn even(amount: Int, start: Int, end: Int) -> Terms { Terms { amount, span: span(start, end) } }
