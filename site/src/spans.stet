// Divides the log into spans of time, and judges each of them against a limit.
import ./order { steps_between }
import ./readings { Loss, Point, is_next }
import ./record { Record, longest_wait }

pub type Cause = lost(Loss) | clock_jump
pub type State = cold | warm | unknown(Cause)

// The time between two points. `minutes` has only the part of it that can be measured, and `gaps`
// counts the places in it where the time can't be.
pub data Span { from: Size, to: Size, state: State, minutes: Int, gaps: Int }

// The time between two intact records, or none if their clocks can't be believed. The logger writes
// a record every few minutes, so any longer wait means that it was off or that its clock was moved.
pub fn minutes_between(before: Record, after: Record) -> Int? {
  claim if result is some(minutes) { minutes >= 0 and minutes == after.clock - before.clock }

  minutes = after.clock - before.clock
  steps = steps_between(before.counter, after.counter)
  is_believable = match after.event {
    :restart(true) => false
    :restart(false) if steps == 1 => true
    else => minutes <= steps * longest_wait
  }

  if is_believable and minutes >= 0 { minutes } else { none }
}

// Whether two neighboring points vouch for all of the time between them, which is `minutes`.
pub spec fn is_watched(before: Point, after: Point, minutes: Int) -> Bool {
  before.temperature() is not none
    and after.temperature() is not none
    and is_next(before.slot, after.slot)
    and before.slot is :intact(a)
    and after.slot is :intact(b)
    and b.event is not :restart(_)
    and minutes == b.clock - a.clock
    and 0 <= minutes <= 5
}

pub spec fn is_above(point: Point, limit: Int) -> Bool {
  point.temperature() is some(temperature) and temperature > limit
}

// A span is cold only if it's watched and neither end is above the limit. If it's watched and
// either end is above, all of it is warm. Anything else is unknown.
pub spec fn is_judged_fairly(span: Span, points: [Point], limit: Int) -> Bool {
  span.from < span.to < points.size and span.minutes >= 0 and {
    (first, last) = (points[span.from], points[span.to])
    is_known = span.to == span.from + 1 and span.gaps == 0 and is_watched(first, last, span.minutes)
    has_warm_end = is_above(first, limit) or is_above(last, limit)
    (span.state == :cold) == (is_known and not has_warm_end)
      and (span.state == :warm) == (is_known and has_warm_end)
  }
}

// Whether the spans run from the first point to the last, with no hole and no overlap.
pub spec fn covers(spans: [Span], point_count: Int) -> Bool {
  if spans.is_empty() { return point_count <= 1 }
  spans[0].from == 0
    and spans[spans.size - 1].to == point_count - 1
    and every i in 1..spans.size { spans[i - 1].to == spans[i].from }
}

// A span runs from one intact record to the next. Damage at either end of the log gets a span too.
pub fn divide(points: [Point], limit: Int) -> List<Span> {
  claim covers(result, points.size)
  claim every span in result { is_judged_fairly(span, points, limit) }

  var spans = List<Span>(), from: Size = 0
  for to in 1..points.size {
    invariant from < to and covers(spans, from + 1) and (if to == points.size { from == to - 1 })

    if points[to].slot is :intact(_) or to == points.size - 1 {
      spans.push(judge(points, from, to, limit))
      from = to
    }
  }

  spans
}

fn judge(points: [Point], from: Size, to: Size, limit: Int) -> Span {
  require from < to < points.size
  claim result.from == from and result.to == to and is_judged_fairly(result, points, limit)

  (first, last) = (points[from], points[to])
  (:intact(before), :intact(after)) = (first.slot, last.slot)
    else return Span { from, to, state: :unknown(:lost(:damage)), minutes: 0, gaps: 1 }

  minutes = minutes_between(before, after)
  state: State = if to > from + 1 {
    :unknown(:lost(:damage))
  } else if not is_next(first.slot, last.slot) {
    :unknown(:lost(:missing_records))
  } else if after.event is :restart(_) {
    :unknown(:lost(:restart))
  } else {
    match (first.reading, last.reading) {
      (:lost(loss), _) | (_, :lost(loss)) => :unknown(:lost(loss))
      _ if minutes is none => :unknown(:clock_jump)
      (:known(a, _), :known(b, _)) => if max(a, b) > limit { :warm } else { :cold }
    }
  }

  Span { from, to, state, minutes: minutes else 0, gaps: if minutes is none { 1 } else { 0 } }
}
