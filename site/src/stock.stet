// Leaves out the spells that ended before the stock came in.
import ./clock_move { ClockMove, are_readings_at_one_time }
import ./order { steps_between }
import ./readings { Point, is_next }
import ./record { ClockTime, Record }
import ./spans { can_be_timed }
import ./spells { Spell }

// Those of the log's spells that count against the stock. With no time, they all do.
pub fn counted_spells(all: [Spell], points: [Point], came_in: ClockTime?) -> List<Spell> {
  // A spell that counts is just as it would be with no time.
  claim result == all.filter(spell => not is_left_out(spell, points, came_in))

  // Time since the stock came in is never left out, whatever the clock did afterward.
  claim every spell in all {
    every moment in 0..spell.to {
      if is_since_stock(points, moment, came_in) { result.has(spell) }
    }
  }

  // Once the clock is in doubt, no later spell is left out until it's set forward, to no later than
  // the stock's time.
  claim if came_in is some(clock) {
    every spell in all {
      every doubt in 0..=spell.to {
        if casts_doubt(points, doubt) and not result.has(spell) {
          any set in doubt + 1..points.size {
            is_set_forward(points, set) and points[set].clock() is some(shown) and shown <= clock
          }
        }
      }
    }
  }

  earlier = if came_in is some(clock) { count_earlier(points, clock) } else { 0 }
  all.filter(spell => spell.to >= earlier)
}

// How many of the oldest points are known to be from no later than the stock. A clock that has gone
// back can show an early time on a late record, so this goes by the records' order. The cases are
// numbered as in README.md, under "When the stock came in".
fn count_earlier(points: [Point], came_in: ClockTime) -> Size {
  claim result == 0 or is_earlier(points, result - 1, came_in)
  claim every i in result..points.size { not is_earlier(points, i, came_in) }

  // A lost clock makes late records look early. `is_in_doubt` waits for it to be set forward, and
  // `lost_at` for it to get back to where it was. Neither would do alone, since a clock that's lost
  // near zero soon gets back without being set, and one that's set can still be behind.
  var count: Size = 0, is_in_doubt = false, lost_at: ClockTime = 0
  for index in 0..points.size {
    invariant stays_before(points, index, came_in)
    invariant is_in_doubt == not is_settled(points, index)
    invariant every clock: ClockTime { is_caught_up(points, index, clock) == (clock >= lost_at) }

    leg = leg_to(points, index) else continue  // Case 1: a damaged record has no time.
    if leg.may_pass(came_in) { break }  // Cases 2 and 3.
    is_in_doubt = leg.leaves_doubt(is_in_doubt)  // Case 4.
    if leg.move is :lost | :maybe_lost(_) { lost_at = max(lost_at, leg.from) }  // Case 5.
    if not is_in_doubt and leg.to >= lost_at { count = index + 1 }
  }

  count
}

// The clock's way to an intact record, from the intact one before it. The oldest has none before
// it, and gets the defaults.
data Leg {
  move: ClockMove,
  from: ClockTime = 0,
  to: ClockTime,
  due: Int = 0,
  // It ends at a restart, or crosses a damaged or missing record that could be one.
  may_cross_cut: Bool = false,
}

fn leg_to(points: [Point], index: Size) -> Leg? {
  require index < points.size

  after = try points[index].slot.record()
  before = intact_before(points, index) else return Leg {
    move: if after.event == :restart(true) { :lost } else { :ran },
    to: after.clock,
  }

  Leg {
    move: clock_move.between(before, after),
    from: before.clock,
    to: after.clock,
    due: clock_move.due(before, after),
    may_cross_cut: after.event is :restart(_)
      or not is_next(points[index - 1].slot, points[index].slot),
  }
}

fn intact_before(points: [Point], index: Size) -> Record? {
  require index <= points.size
  claim result == record_before(points, index)

  for earlier in reverse 0..index {
    if points[earlier].slot is :intact(found) { return found }
  }

  none
}

// Whether some of this leg could be later than the moment at which the stock came in.
fn Leg.may_pass(self, came_in: ClockTime) -> Bool {
  @to > came_in or match @move {
    // Case 2: before it went back, the clock may have run on unseen until the next record was due.
    :went_back | :lost | :maybe_lost(_) => @due > came_in
    // Case 3: a clock that stood still at the stock's time showed it for any length of time.
    :stopped => @to == came_in
    :ran | :set_forward => false
  }
}

// Case 4: in a power cut, the clock may have run on for any time before it went back. Only setting
// it forward settles that.
fn Leg.leaves_doubt(self, was_in_doubt: Bool) -> Bool {
  match @move {
    :lost => true
    :went_back | :maybe_lost(true) => @may_cross_cut or was_in_doubt
    :set_forward => false
    :ran | :stopped | :maybe_lost(false) => was_in_doubt
  }
}

// A spell is left out if its last record, or any after it, is known to be no later than the stock.
pub spec fn is_left_out(spell: Spell, points: [Point], came_in: ClockTime?) -> Bool {
  came_in is some(clock) and any i in spell.to..points.size { is_earlier(points, i, clock) }
}

spec fn is_earlier(points: [Point], index: Int, came_in: ClockTime) -> Bool {
  0 <= index < points.size
    and points[index].slot is :intact(found)
    and stays_before(points, index + 1, came_in)
    and is_caught_up(points, index + 1, found.clock)
    and is_settled(points, index + 1)
}

// Whether the clock can't have passed the stock's time in the oldest `count` points, and didn't
// stand still at it.
spec fn stays_before(points: [Point], count: Int, came_in: ClockTime) -> Bool {
  count <= points.size and every i in 0..count {
    if points[i].slot is :intact(b) {
      b.clock <= came_in
        and if record_before(points, i) is some(a) {
          unseen = if b.clock < a.clock or may_be_lost(a, b) {
            5 * steps_between(a.counter, b.counter)
          } else {
            0
          }

          a.clock + unseen <= came_in and not stands_still_at(a, b, came_in)
        }
    }
  }
}

// Whether `clock` is at or past each time at which the clock was lost in the oldest `count` points.
spec fn is_caught_up(points: [Point], count: Int, clock: ClockTime) -> Bool {
  count <= points.size and every i in 0..count {
    if record_before(points, i) is some(a) and points[i].slot is :intact(b) and may_be_lost(a, b) {
      a.clock <= clock
    }
  }
}

// Whether the clock has been set forward since each doubt in the oldest `count` points.
spec fn is_settled(points: [Point], count: Int) -> Bool {
  every doubt in 0..count {
    if casts_doubt(points, doubt) {
      any set in doubt + 1..count { is_set_forward(points, set) }
    }
  }
}

// Whether this is a restart that lost the clock, or shows that the clock has gone back across a
// restart or a damaged or missing record.
spec fn casts_doubt(points: [Point], index: Int) -> Bool {
  0 <= index < points.size and points[index].slot is :intact(b) and {
    has_gone_back = record_before(points, index) is some(a) and b.clock < a.clock
    has_hole = index > 0 and not is_next(points[index - 1].slot, points[index].slot)
    b.event == :restart(true) or (has_gone_back and (b.event is :restart(_) or has_hole))
  }
}

// Whether the clock has jumped ahead to this point, and made a gap of unknown length.
spec fn is_set_forward(points: [Point], index: Int) -> Bool {
  0 <= index < points.size
    and points[index].slot is :intact(b)
    and record_before(points, index) is some(a)
    and b.clock > a.clock + 5 * steps_between(a.counter, b.counter)
    and not can_be_timed(a, b)
}

spec fn stands_still_at(before: Record, after: Record, clock: ClockTime) -> Bool {
  are_readings_at_one_time(before, after) and after.clock == clock
}

spec fn may_be_lost(before: Record, after: Record) -> Bool {
  unread = steps_between(before.counter, after.counter) - 1
  after.event == :restart(true) or (unread > 0 and after.clock <= 5 * unread)
}

// The nearest intact record that's older than this point.
spec fn record_before(points: [Point], index: Int) -> Record? {
  claim if result is some(found) {
    any i in 0..index { points.get(i)?.slot == :intact(found) }
  }

  if not (0 < index <= points.size) { return none }
  if points[index - 1].slot is :intact(found) { found } else { record_before(points, index - 1) }
}

// Whether the time just after this point comes no sooner than the minutes in which the clock first
// passes the stock's time. It goes by the records' order, whatever the clock says later.
pub spec fn is_since_stock(points: [Point], moment: Int, came_in: ClockTime?) -> Bool {
  clock = came_in else return true
  any later in 0..points.size {
    points[later].slot is :intact(found)
      and found.clock > clock
      and every i in moment + 1..later { i >= 0 and points[i].slot is not :intact(_) }
  }
}

// Stock that came in at the minute at which the clock stood still may have been there throughout.
pub proof fn stop_at_stock_counts(
  points: [Point],
  spell: Spell,
  came_in: ClockTime,
  from: Int,
  to: Int,
) {
  require spans.is_standstill(points, from, to)
    and points[from].clock() == came_in
    and from < spell.to
  claim not is_left_out(spell, points, came_in)
}

// A spell is left out just when it ends at or before the stock's time, unless the clock goes back,
// may be lost, or stands still at the stock's very minute.
pub proof fn end_time_decides(points: [Point], spell: Spell, came_in: ClockTime) {
  require spell.to < points.size
    and (spell.to == points.size - 1 or points[spell.to].slot is :intact(_))
  require every point in points { point.slot.record()?.event != some(:restart(true)) }
  require every later in 0..points.size {
    every earlier in 0..later {
      if points[earlier].slot is :intact(a) and points[later].slot is :intact(b) {
        a.clock <= b.clock
          and if record_before(points, later) == a {
            not may_be_lost(a, b) and not stands_still_at(a, b, came_in)
          }
      }
    }
  }

  claim is_left_out(spell, points, came_in)
    == (points[spell.to].clock() is some(end) and end <= came_in)
}
