// Leaves out the spells that ended before the stock came in.
import time
import ./order { steps_between }
import ./readings { Point }
import ./record { ClockTime, Record, longest_wait }
import ./spans
import ./spells { Spell }
import ./words

// Reads a time such as "2027-01-07 21:05".
pub fn read_time(typed: Str) -> ClockTime? {
  (date, some(time_of_day)) = typed.trim().cut(' ') else return none
  [_, _, ':', _, _] = time_of_day.bytes else return none
  day = try time.Date.parse(date)
  hour = try time_of_day.bytes[..2].parse_digits(10)
  minute = try time_of_day.bytes[3..].parse_digits(10)
  if 2020 <= day.year <= 2050 and hour < 24 and minute < 60 {
    words.clock_at(day, hour, minute)
  } else {
    none
  }
}

// The spells that count against the stock, from oldest to newest. With no time, they all do.
pub fn counted_spells(points: [Point], limit: Int, came_in: ClockTime?) -> List<Spell> {
  earlier = if came_in is some(clock) { count_earlier(points, clock) } else { 0 }
  spells.find(points, limit).filter(spell => spell.to >= earlier)
}

// The time from which "Within" runs.
pub fn start_of_period(points: [Point], came_in: ClockTime?) -> ClockTime? {
  first = points.get(spells.first_judged(points))?.clock()
  clock = came_in else return first
  max(clock, first else clock)
}

// What's said under the decision.
pub fn note(points: [Point], limit: Int, came_in: ClockTime) -> Text {
  opening = "Stock came in {words.moment(came_in)}."
  if start_of_period(points, came_in) is some(start) and start > came_in {
    return "{opening} Nothing before {words.moment(start)} is judged."
  }

  left_out = spells.find(points, limit).size - counted_spells(points, limit, came_in).size
  "{opening} Earlier spells left out: {left_out.with_commas()}."
}

// How many of the oldest points are known to be from no later than the stock. A clock that has gone
// back can show an early time on a late record, so this goes by the records' order, and stops at
// the first place where the stock could have come in.
fn count_earlier(points: [Point], came_in: ClockTime) -> Size {
  var count: Size = 0, previous: Record? = none, lost_at: ClockTime = 0
  for index, point in points {
    :intact(found) = point.slot else continue
    if found.clock > came_in { break }
    if previous is some(before) and spans.minutes_between(before, found) is none {
      // The clock may have run on unseen, until the next record was due.
      due = before.clock + steps_between(before.counter, found.counter) * longest_wait
      if due > came_in { break }
      if spans.may_lose_clock(before, found) { lost_at = max(lost_at, before.clock) }
    }

    // A lost clock makes every record look early, until it's set again.
    if found.clock >= lost_at { count = index + 1 }
    previous = found
  }

  count
}
