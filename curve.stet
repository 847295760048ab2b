// Adds up the weight of a span's time, with its stretches and pauses.

import ./terms { Problem, Span, Stretch, Terms, Weight }

// An i128 holds the largest weight times the longest span, so no total needs a limit.
type Piece { stretch: Stretch, weight_before: i128 }

// The span, cut into consecutive pieces that each have one weight.
pub type Curve { pub readonly terms: Terms, pieces: List<Piece>, pub readonly total: i128 }

pub fn Curve.new(take terms: Terms) -> Curve fails Problem {
  check_spans(terms)
  stretches = sorted_stretches(terms.stretches)
  pauses = sorted_pauses(terms.pauses)

  var pieces = List<Piece>(), total: i128 = 0
  var time = terms.span.start, next_stretch = 0, next_pause = 0
  while time < terms.span.end {
    next_stretch = skip_ended(stretches, next_stretch, time)
    next_pause = skip_ended(pauses, next_pause, time)

    usual = Stretch { span: Span { start: time, end: terms.span.end }, weight: terms.usual_weight }
    unpaused = overlay(usual, stretches, next_stretch)
    stretch = overlay(unpaused, pauses, next_pause)
    pieces.push(Piece { stretch, weight_before: total })
    total += (i128(stretch.span.end) - time) * stretch.weight
    time = stretch.span.end
  }

  Curve { terms, pieces, total }
}

// Returns the weight of the part of the span that comes before `time`.
pub fn Curve.weight_before(self, time: Int) -> i128 {
  index = @pieces.partition_point(piece => piece.stretch.span.end <= time)
  piece = @pieces.get(index) else return @total
  start = piece.stretch.span.start
  if time <= start { return piece.weight_before }
  piece.weight_before + (i128(time) - start) * piece.stretch.weight
}

fn check_spans(terms: Terms) fails Problem {
  check_span(terms.span)
  for stretch in terms.stretches { check_span(stretch.span) }
  for pause in terms.pauses { check_span(pause) }
}

fn check_span(span: Span) fails Problem {
  if span.end < span.start { fail :backward_span(span) }
}

// Returns the stretches that hold any time, in order. Two that overlap are refused, since their
// weights could be meant to add, to multiply or to replace each other.
fn sorted_stretches(stretches: [Stretch]) -> List<Stretch> fails Problem {
  sorted = stretches.filter(it => it.span.start < it.span.end).sorted_by(it => it.span.start)
  for i in 1..sorted.size {
    if sorted[i].span.start < sorted[i - 1].span.end {
      fail :stretches_overlap(sorted[i - 1].span, sorted[i].span)
    }
  }

  sorted
}

// Returns the pauses as stretches with no weight, in order of their starts.
fn sorted_pauses(pauses: [Span]) -> List<Stretch> {
  pauses.map(span => Stretch { span, weight: 0 }).sorted_by(it => it.span.start)
}

// Returns the position of the first stretch, at or after `from`, that hasn't ended by `time`.
fn skip_ended(stretches: [Stretch], from: Int, time: Int) -> Int {
  var next = from
  while next < stretches.size and stretches[next].span.end <= time { next += 1 }
  next
}

// Lays sorted stretches over `under`, and returns the first part of it that has a single weight.
// `next` is the first of them that ends after `under` starts.
fn overlay(under: Stretch, stretches: [Stretch], next: Int) -> Stretch {
  over = stretches.get(next) else return under
  Span { start, end } = under.span
  if over.span.start <= start {
    Stretch { span: Span { start, end: min(end, over.span.end) }, weight: over.weight }
  } else {
    Stretch { span: Span { start, end: min(end, over.span.start) }, weight: under.weight }
  }
}
