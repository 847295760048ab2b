// Takes a million periods, with a stretch and a pause each in no useful order, through every call.
// Anything that took quadratic time would never finish.

import json
import prorate { Schedule, Span, Stretch, Terms }

const count = 1_000_000

fn check(schedule: Schedule, amount: Int) {
  if schedule.shares().sum() != amount { panic("the shares don't add up") }
}

fn main() {
  var terms = Terms { amount: 1 << 60, span: Span { start: 0, end: count * 10 } }
  for i in 0..count {
    start = i * 7919 % count * 10
    terms.stretches.push(Stretch { span: Span { start, end: start + 6 }, weight: i })
    terms.pauses.push(Span { start: start + 4, end: start + 8 })
  }

  var schedule = Schedule.new(terms, List.filled_by(count + 1, i => i * 10))
  check(schedule, terms.amount)
  for i in 0..count / 2 { schedule = schedule.closed_through(i * 10) }

  schedule = schedule.revised(Terms { ..terms, amount: 12_345 }, :catch_up)
  check(schedule, 12_345)
  schedule = schedule.revised(terms, :spread_forward)

  // The same terms, listed backward, have to be compared to their last piece.
  terms.stretches.reverse()
  again = schedule.closed_through(count * 6).revised(terms, :spread_forward)
  if again.periods != schedule.periods { panic("unchanged terms moved a share") }

  schedule = again.divided_at(count * 10 - 1).extended([count * 20])
  check(json.decode<Schedule>(json.encode(schedule)), terms.amount)
}
