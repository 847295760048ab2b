// Takes a million periods, with a stretch and a pause each in no useful order, through every call.
// Anything that took quadratic time would never finish. Then it makes thousands of changes.

import json
import prorate { Schedule, Span, Stretch, Terms }

const count = 1_000_000
const change_count = 3_000

fn check(schedule: Schedule, amount: Int) {
  if schedule.shares().sum() != amount { panic("the shares don't add up") }
}

fn main() {
  var terms = Terms { amount: 1 << 60, span: Span { start: 0, end: count * 10 } }
  for i in 0..count {
    start = i * 7919 % count * 10
    terms.stretches.push(Stretch { span: Span { start, end: start + 6 }, weight: i })
    terms.pauses.push(Span { start: start + 4, end: start + 8 })
  }

  var schedule = Schedule.new(terms, List.filled_by(count + 1, i => i * 10))
  check(schedule, terms.amount)
  for i in 0..count / 2 { schedule = schedule.closed_through(i * 10) }

  schedule = schedule.revised(Terms { ..terms, amount: 12_345 }, :catch_up)
  check(schedule, 12_345)
  schedule = schedule.revised(terms, :spread_forward)

  // The same terms, listed backward, have to be compared to their last piece.
  terms.stretches.reverse()
  again = schedule.closed_through(count * 6).revised(terms, :spread_forward)
  if again.periods != schedule.periods { panic("unchanged terms moved a share") }

  schedule = again.divided_at(count * 10 - 1).extended([count * 20])
  check(json.decode<Schedule>(json.encode(schedule)), terms.amount)

  schedule = schedule.changed_from(count * 5, Terms { ..terms, amount: 54_321 })
  check(schedule, 54_321)
  for i in count / 2..count { _ = schedule.earned_by(i * 10) }
  schedule = schedule.cancelled_from(count * 8)
  check(json.decode<Schedule>(json.encode(schedule)), schedule.earned_by(count * 8))

  schedule = schedule.trimmed()
  if schedule.periods.size != count * 8 / 10 { panic("trimming left the wrong periods") }
  check(schedule, schedule.terms().amount)

  // Half of the added periods have ended by the time that's remembered.
  ends = List.filled_by(count, i => count * 10 + i + 1)
  schedule = schedule.closed_through(ends[count / 2 - 1]).extended(ends)
  if schedule.periods.size - schedule.closed_count != count / 2 { panic("a close was lost") }
  change_daily()
}

// Each change builds on all those before it.
fn change_daily() {
  span = Span { start: 0, end: change_count }
  var schedule = Schedule.new(Terms { amount: 0, span }, List.filled_by(change_count + 1, i => i))
  for day in 0..change_count {
    schedule =
      schedule.closed_through(day).changed_from(day, Terms { amount: 1_000 * (day + 1), span })
  }

  read_back = json.decode<Schedule>(json.encode(schedule))
  if read_back.changes().size != change_count { panic("a change was lost") }
  check(read_back, 1_000 * change_count)
  check(read_back.trimmed(), 1_000 * change_count)
}
