// Leaves out the spells that ended before the stock came in.
import ./order { steps_between }
import ./readings { Point, is_next }
import ./record { ClockTime, Record, longest_wait }
import ./spans { are_readings_at_one_time, can_be_timed }
import ./spells { Spell }

// Those of the log's spells that count against the stock. With no time, they all do.
pub fn counted_spells(all: [Spell], points: [Point], came_in: ClockTime?) -> List<Spell> {
  // A spell that counts is just as it would be with no time.
  claim result == all.filter(spell => not is_left_out(spell, points, came_in))

  // Time since the stock came in is never left out, whatever the clock did afterward.
  claim every spell in all {
    every moment in 0..spell.to {
      if is_since_stock(points, moment, came_in) { result.has(spell) }
    }
  }

  // Once the clock is in doubt, no later spell is left out until it's set forward, to no later than
  // the stock's time.
  claim if came_in is some(clock) {
    every spell in all {
      every doubt in 0..=spell.to {
        if casts_doubt(points, doubt) and not result.has(spell) {
          any set in doubt + 1..points.size {
            is_set_forward(points, set) and points[set].clock() is some(shown) and shown <= clock
          }
        }
      }
    }
  }

  earlier = if came_in is some(clock) { count_earlier(points, clock) } else { 0 }
  all.filter(spell => spell.to >= earlier)
}

// How many of the oldest points are known to be from no later than the stock. A clock that has gone
// back can show an early time on a late record, so this goes by the records' order, and stops at
// the first place where the stock could have come in.
fn count_earlier(points: [Point], came_in: ClockTime) -> Size {
  claim result == 0 or is_earlier(points, result - 1, came_in)
  claim every i in result..points.size { not is_earlier(points, i, came_in) }

  var count: Size = 0, previous: Record? = none, lost_at: ClockTime = 0, is_in_doubt = false
  for index, point in points {
    invariant previous == record_before(points, index)
    invariant stays_before(points, index, came_in)
    invariant every clock: ClockTime { is_caught_up(points, index, clock) == (clock >= lost_at) }
    invariant is_in_doubt == not is_settled(points, index)

    :intact(found) = point.slot else continue
    if found.clock > came_in { break }
    if previous is some(before) {
      // A clock that stood still at the stock's time showed it for any length of time.
      if spans.is_stopped(before, found) and found.clock == came_in { break }

      // Before it went back, the clock may have run on unseen, until the next record was due.
      may_have_lost = spans.may_lose_clock(before, found)
      has_gone_back = found.clock < before.clock
      due = before.clock + steps_between(before.counter, found.counter) * longest_wait
      if (has_gone_back or may_have_lost) and due > came_in { break }
      if may_have_lost { lost_at = max(lost_at, before.clock) }

      // In a power cut it may have run on for any time, and a lost record can hide one.
      may_follow_cut = found.event is :restart(_) or not is_next(points[index - 1].slot, point.slot)
      if has_gone_back and may_follow_cut { is_in_doubt = true }

      // Only setting the clock forward settles that.
      if found.clock > due and spans.minutes_between(before, found) is none { is_in_doubt = false }
    }

    // A lost clock makes every record look early, until it's set again.
    if found.event == :restart(true) { is_in_doubt = true }
    if found.clock >= lost_at and not is_in_doubt { count = index + 1 }
    previous = found
  }

  count
}

// A spell is left out if its last record, or any after it, is known to be no later than the stock.
pub spec fn is_left_out(spell: Spell, points: [Point], came_in: ClockTime?) -> Bool {
  came_in is some(clock) and any i in spell.to..points.size { is_earlier(points, i, clock) }
}

spec fn is_earlier(points: [Point], index: Int, came_in: ClockTime) -> Bool {
  0 <= index < points.size
    and points[index].slot is :intact(found)
    and stays_before(points, index + 1, came_in)
    and is_caught_up(points, index + 1, found.clock)
    and is_settled(points, index + 1)
}

// Whether the clock can't have passed the stock's time in the oldest `count` points, and didn't
// stand still at it.
spec fn stays_before(points: [Point], count: Int, came_in: ClockTime) -> Bool {
  count <= points.size and every i in 0..count {
    if points[i].slot is :intact(b) {
      b.clock <= came_in
        and if record_before(points, i) is some(a) {
          unseen = if b.clock < a.clock or may_be_lost(a, b) {
            5 * steps_between(a.counter, b.counter)
          } else {
            0
          }

          a.clock + unseen <= came_in and not stands_still_at(a, b, came_in)
        }
    }
  }
}

// Whether `clock` is at or past each time at which the clock was lost in the oldest `count` points.
spec fn is_caught_up(points: [Point], count: Int, clock: ClockTime) -> Bool {
  count <= points.size and every i in 0..count {
    if record_before(points, i) is some(a) and points[i].slot is :intact(b) and may_be_lost(a, b) {
      a.clock <= clock
    }
  }
}

// Whether the clock has been set forward since each doubt in the oldest `count` points.
spec fn is_settled(points: [Point], count: Int) -> Bool {
  every doubt in 0..count {
    if casts_doubt(points, doubt) {
      any set in doubt + 1..count { is_set_forward(points, set) }
    }
  }
}

// Whether this is a restart that lost the clock, or shows that the clock has gone back across a
// restart or a damaged or missing record.
spec fn casts_doubt(points: [Point], index: Int) -> Bool {
  0 <= index < points.size and points[index].slot is :intact(b) and {
    has_gone_back = record_before(points, index) is some(a) and b.clock < a.clock
    has_hole = index > 0 and not is_next(points[index - 1].slot, points[index].slot)
    b.event == :restart(true) or (has_gone_back and (b.event is :restart(_) or has_hole))
  }
}

// Whether the clock has jumped ahead to this point, and made a gap of unknown length.
spec fn is_set_forward(points: [Point], index: Int) -> Bool {
  0 <= index < points.size
    and points[index].slot is :intact(b)
    and record_before(points, index) is some(a)
    and b.clock > a.clock + 5 * steps_between(a.counter, b.counter)
    and not can_be_timed(a, b)
}

spec fn stands_still_at(before: Record, after: Record, clock: ClockTime) -> Bool {
  are_readings_at_one_time(before, after) and after.clock == clock
}

spec fn may_be_lost(before: Record, after: Record) -> Bool {
  unread = steps_between(before.counter, after.counter) - 1
  after.event == :restart(true) or (unread > 0 and after.clock <= 5 * unread)
}

// The nearest intact record that's older than this point.
spec fn record_before(points: [Point], index: Int) -> Record? {
  claim if result is some(found) {
    any i in 0..index { points.get(i)?.slot == :intact(found) }
  }

  if not (0 < index <= points.size) { return none }
  if points[index - 1].slot is :intact(found) { found } else { record_before(points, index - 1) }
}

// Whether the time just after this point comes no sooner than the minutes in which the clock first
// passes the stock's time. It goes by the records' order, whatever the clock says later.
pub spec fn is_since_stock(points: [Point], moment: Int, came_in: ClockTime?) -> Bool {
  clock = came_in else return true
  any later in 0..points.size {
    points[later].slot is :intact(found)
      and found.clock > clock
      and every i in moment + 1..later { i >= 0 and points[i].slot is not :intact(_) }
  }
}

// Stock that came in at the minute at which the clock stood still may have been there throughout.
pub proof fn stop_at_stock_counts(
  points: [Point],
  spell: Spell,
  came_in: ClockTime,
  from: Int,
  to: Int,
) {
  require spans.is_standstill(points, from, to)
    and points[from].clock() == came_in
    and from < spell.to
  claim not is_left_out(spell, points, came_in)
}

// A spell is left out just when it ends at or before the stock's time, unless the clock goes back,
// may be lost, or stands still at the stock's very minute.
pub proof fn end_time_decides(points: [Point], spell: Spell, came_in: ClockTime) {
  require spell.to < points.size
    and (spell.to == points.size - 1 or points[spell.to].slot is :intact(_))
  require every point in points { point.slot.record()?.event != some(:restart(true)) }
  require every later in 0..points.size {
    every earlier in 0..later {
      if points[earlier].slot is :intact(a) and points[later].slot is :intact(b) {
        a.clock <= b.clock
          and if record_before(points, later) == a {
            not may_be_lost(a, b) and not stands_still_at(a, b, came_in)
          }
      }
    }
  }

  claim is_left_out(spell, points, came_in)
    == (points[spell.to].clock() is some(end) and end <= came_in)
}
