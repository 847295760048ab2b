// Adds up the weight of a span's time, with its stretches and pauses.

import ./terms {
  Problem, Span, Stretch, Terms, Weight, are_apart, steady_weight_multiplies,
  weight_is_at_most_the_whole,
}

// An i128 holds the largest weight times the longest span, so no total needs a limit.
type Piece { stretch: Stretch, weight_before: i128 }

// The span, cut into consecutive pieces that each have one weight.
pub type Curve { pub readonly terms: Terms, pieces: List<Piece>, pub readonly total: i128 }
  claim @total == @terms.weight_before(@terms.span.end)
  claim covers(@terms, @pieces, @terms.span.end)
  claim @terms.is_well_formed()

// Says that the pieces run from the start of the span to `end`, with the weights that the terms
// give.
spec fn covers(terms: Terms, pieces: [Piece], end: Int) -> Bool {
  end == start_of(terms, pieces, pieces.size) and every i in 0..pieces.size {
    start_of(terms, pieces, i) == pieces[i].stretch.span.start < pieces[i].stretch.span.end
      and pieces[i].weight_before == terms.weight_before(pieces[i].stretch.span.start)
      and is_steady(terms, pieces[i].stretch)
  }
}

spec fn start_of(terms: Terms, pieces: [Piece], index: Int) -> Int {
  if 0 < index <= pieces.size { pieces[index - 1].stretch.span.end } else { terms.span.start }
}

spec fn is_steady(terms: Terms, stretch: Stretch) -> Bool {
  every time in stretch.span.start..stretch.span.end { terms.weight_at(time) == stretch.weight }
}

spec fn is_in_order(stretches: [Stretch]) -> Bool {
  every j in 0..stretches.size {
    every i in 0..j { stretches[i].span.start <= stretches[j].span.start }
  }
}

spec fn have_ended(stretches: [Stretch], count: Int, time: Int) -> Bool {
  0 <= count <= stretches.size and every i in 0..count { stretches[i].span.end <= time }
}

pub fn Curve.new(take terms: Terms) -> Curve fails Problem {
  claim terminates
  claim succeeds == terms.is_well_formed()
  claim if succeeds { result.terms == old terms }

  check_spans(terms)
  stretches = sorted_stretches(terms.stretches)
  pauses = sorted_pauses(terms.pauses)

  var pieces = List<Piece>(), total: i128 = 0
  var time = terms.span.start, next_stretch = 0, next_pause = 0
  while time < terms.span.end {
    invariant terms.span.start <= time <= terms.span.end
    invariant covers(terms, pieces, time) and total == terms.weight_before(time)
    invariant have_ended(stretches, next_stretch, time) and have_ended(pauses, next_pause, time)
    invariant total <= (time - terms.span.start) * Int.max_value()
    decreases terms.span.end - time

    next_stretch = skip_ended(stretches, next_stretch, time)
    next_pause = skip_ended(pauses, next_pause, time)

    usual = Stretch { span: Span { start: time, end: terms.span.end }, weight: terms.usual_weight }
    unpaused = overlay(usual, stretches, next_stretch)
    stretch = overlay(unpaused, pauses, next_pause)
    prove every t in time..unpaused.span.end {
      terms.is_idle_at(t) or terms.weight_at(t) == unpaused.weight
    }

    prove is_steady(terms, stretch)
    proof steady_weight_multiplies(terms, time, stretch.span.end, stretch.weight)
    prove (stretch.span.end - time) * stretch.weight <= (stretch.span.end - time) * Int.max_value()
    pieces.push(Piece { stretch, weight_before: total })
    total += (i128(stretch.span.end) - time) * stretch.weight
    time = stretch.span.end
  }

  Curve { terms, pieces, total }
}

// Returns the weight of the part of the span that comes before `time`.
pub fn Curve.weight_before(self, time: Int) -> i128 {
  claim result == @terms.weight_before(time)

  index = @pieces.partition_point(piece => piece.stretch.span.end <= time)
  piece = @pieces.get(index) else return @total
  start = piece.stretch.span.start
  if time <= start { return piece.weight_before }
  proof steady_weight_multiplies(@terms, start, time, piece.stretch.weight)
  proof weight_is_at_most_the_whole(@terms, time)
  prove 0 <= piece.weight_before + (time - start) * piece.stretch.weight <= @total
  piece.weight_before + (i128(time) - start) * piece.stretch.weight
}

// Says whether two curves' terms differ only in how they're listed. The two may be cut at different
// times, so this compares each pair of pieces that share any time.
pub fn Curve.is_equivalent_to(self, other: Curve) -> Bool {
  claim result == @terms.is_equivalent_to(other.terms)

  if @terms.amount != other.terms.amount or @terms.span != other.terms.span { return false }

  var i = 0, j = 0
  spec var time = @terms.span.start
  while i < @pieces.size and j < other.pieces.size {
    invariant time == max(start_of(@terms, @pieces, i), start_of(other.terms, other.pieces, j))
    invariant if i < @pieces.size { time < @pieces[i].stretch.span.end }
    invariant if j < other.pieces.size { time < other.pieces[j].stretch.span.end }
    invariant every t in @terms.span.start..time { @terms.weight_at(t) == other.terms.weight_at(t) }
    decreases @pieces.size - i + other.pieces.size - j

    (mine, theirs) = (@pieces[i].stretch, other.pieces[j].stretch)
    prove @terms.weight_at(time) == mine.weight and other.terms.weight_at(time) == theirs.weight
    if mine.weight != theirs.weight { return false }
    if mine.span.end <= theirs.span.end { i += 1 }
    if theirs.span.end <= mine.span.end { j += 1 }
    spec time = min(mine.span.end, theirs.span.end)
  }

  true
}

fn check_spans(terms: Terms) fails Problem {
  check_span(terms.span)
  for stretch in terms.stretches { check_span(stretch.span) }
  for pause in terms.pauses { check_span(pause) }
}

fn check_span(span: Span) fails Problem {
  if span.end < span.start { fail :backward_span(span) }
}

// Returns the stretches that hold any time, in order. Two that overlap are refused, since their
// weights could be meant to add, to multiply or to replace each other.
fn sorted_stretches(stretches: [Stretch]) -> List<Stretch> fails Problem {
  claim succeeds == are_apart(stretches)
  claim if succeeds { is_in_order(result) }
  claim if succeeds {
    every stretch in result { stretches.has(stretch) }
  }

  claim if succeeds {
    every stretch in stretches {
      stretch.span.start >= stretch.span.end or result.has(stretch)
    }
  }

  claim if succeeds {
    every j in 0..result.size {
      every i in 0..j { result[i].span.end <= result[j].span.start }
    }
  }

  sorted = stretches.filter(it => it.span.start < it.span.end).sorted_by(it => it.span.start)
  for i in 1..sorted.size {
    if sorted[i].span.start < sorted[i - 1].span.end {
      fail :stretches_overlap(sorted[i - 1].span, sorted[i].span)
    }
  }

  sorted
}

// Returns the pauses as stretches with no weight, in order of their starts.
fn sorted_pauses(pauses: [Span]) -> List<Stretch> {
  claim is_in_order(result)
  claim every stretch in result { stretch.weight == 0 and pauses.has(stretch.span) }
  claim every pause in pauses {
    any stretch in result { stretch.span == pause }
  }

  pauses.map(span => Stretch { span, weight: 0 }).sorted_by(it => it.span.start)
}

// Returns the position of the first stretch, at or after `from`, that hasn't ended by `time`.
fn skip_ended(stretches: [Stretch], from: Int, time: Int) -> Int {
  proved require have_ended(stretches, from, time)
  claim have_ended(stretches, result, time)
  claim result == stretches.size or stretches[result].span.end > time

  var next = from
  while next < stretches.size and stretches[next].span.end <= time { next += 1 }
  next
}

// Lays sorted stretches over `under`, and returns the first part of it that has a single weight.
// `next` is the first of them that ends after `under` starts.
fn overlay(under: Stretch, stretches: [Stretch], next: Int) -> Stretch {
  proved require is_in_order(stretches), have_ended(stretches, next, under.span.start)

  // These are proved too. They're plain so that `stet add`, which leaves proofs out, can see that
  // the sweep moves forward.
  require next == stretches.size or stretches[next].span.end > under.span.start
  require under.span.start < under.span.end
  claim under.span.start == result.span.start < result.span.end <= under.span.end
  claim if next < stretches.size and stretches[next].span.start <= under.span.start {
    result.weight == stretches[next].weight and result.span.end <= stretches[next].span.end
  } else {
    result.weight == under.weight and every other in stretches {
      other.span.end <= result.span.start or result.span.end <= other.span.start
    }
  }

  over = stretches.get(next) else return under
  Span { start, end } = under.span
  if over.span.start <= start {
    Stretch { span: Span { start, end: min(end, over.span.end) }, weight: over.weight }
  } else {
    Stretch { span: Span { start, end: min(end, over.span.start) }, weight: under.weight }
  }
}
