// Divides the log into spans of time, and judges each of them against a limit.
import ./clock_move { are_readings_at_one_time }
import ./readings { Loss, Point, is_next }
import ./record { Record }

pub type Cause = lost(Loss) | clock_jump | clock_stopped
pub type State = cold | warm | unknown(Cause)

// The time between two points. `minutes` has only the part of it that can be measured, and `gaps`
// counts the places in it where the time can't be.
pub data Span { from: Size, to: Size, state: State, minutes: Int, gaps: Int }

// The time between two intact records, or none if their clocks can't be believed.
fn minutes_between(before: Record, after: Record) -> Int? {
  claim if result is some(minutes) { minutes >= 0 and minutes == after.clock - before.clock }
  claim (result is not none) == can_be_timed(before, after)

  // However plausible a lost clock looks, it measures nothing.
  claim if after.event == :restart(true) { result is none }

  if clock_move.between(before, after) == :ran { after.clock - before.clock } else { none }
}

// Time is measured unless the clock goes back, may have been lost, stands still between two
// readings, or moves further than the records explain. Only a power cut explains any length of
// time.
pub spec fn can_be_timed(before: Record, after: Record) -> Bool {
  minutes = after.clock - before.clock
  steps = after.counter - before.counter + if after.counter < before.counter { 4096 } else { 0 }
  is_power_cut = after.event == :restart(false) and steps == 1
  unread = steps - 1
  may_be_lost = after.event == :restart(true) or (unread > 0 and after.clock <= 5 * unread)
  minutes >= 0
    and not may_be_lost
    and not are_readings_at_one_time(before, after)
    and (is_power_cut or minutes <= 5 * steps)
}

// Whether two neighboring points vouch for all of the time between them.
pub spec fn is_watched(before: Point, after: Point) -> Bool {
  before.temperature() is not none
    and after.temperature() is not none
    and is_next(before.slot, after.slot)
    and before.slot is :intact(a)
    and after.slot is :intact(b)
    and b.event is not :restart(_)
    and 0 <= b.clock - a.clock <= 5
    and not are_readings_at_one_time(a, b)
}

pub spec fn is_above(point: Point, limit: Int) -> Bool {
  point.temperature() is some(temperature) and temperature > limit
}

// The time between two neighbors is cold if it's watched and neither is above the limit, and warm
// if it's watched and either is above. Anything else is unknown.
pub spec fn is_state_between(state: State, before: Point, after: Point, limit: Int) -> Bool {
  has_warm_end = is_above(before, limit) or is_above(after, limit)
  match state {
    :cold => is_watched(before, after) and not has_warm_end
    :warm => is_watched(before, after) and has_warm_end
    :unknown(_) => not is_watched(before, after)
  }
}

// Whether a span's state is true of every part of it.
pub spec fn is_judged_fairly(span: Span, points: [Point], limit: Int) -> Bool {
  span.from < span.to < points.size and every i in span.from..span.to {
    is_state_between(span.state, points[i], points[i + 1], limit)
  }
}

// A span has only damage inside it. Its length is what the clocks at its ends say, or else it's one
// gap and has no length.
pub spec fn is_timed_fairly(span: Span, points: [Point]) -> Bool {
  span.from < span.to < points.size
    and (every i in span.from + 1..span.to { points[i].slot is not :intact(_) })
    and (span.to == points.size - 1 or points[span.to].slot is :intact(_))
    and if points[span.from].slot is :intact(a)
        and points[span.to].slot is :intact(b)
        and can_be_timed(a, b) {
          span.minutes == b.clock - a.clock and span.gaps == 0
        } else {
          span.minutes == 0 and span.gaps == 1
        }
}

// Whether the cause that's given for an unknown span is really there.
pub spec fn is_explained(span: Span, points: [Point]) -> Bool {
  span.from < span.to < points.size and {
    (first, last) = (points[span.from], points[span.to])
    has_damage =
      span.to > span.from + 1 or first.slot is not :intact(_) or last.slot is not :intact(_)
    match span.state {
      :cold | :warm => true
      :unknown(cause) if has_damage => cause == :lost(:damage)
      :unknown(cause) if not is_next(first.slot, last.slot) => cause == :lost(:missing_records)
      :unknown(cause) if last.slot.record()?.event is some(:restart(_)) => cause == :lost(:restart)
      :unknown(:lost(loss)) => first.reading == :lost(loss) or last.reading == :lost(loss)
      :unknown(cause) => first.reading is :known(_, _)
        and last.reading is :known(_, _)
        and (cause == :clock_stopped) == is_standstill(points, span.from, span.to)
    }
  }
}

// Whether the clock stood still between these two readings, with no other intact record between
// them. The logger never writes two in one minute, so any amount of time may have passed.
pub spec fn is_standstill(points: [Point], from: Int, to: Int) -> Bool {
  0 <= from < to < points.size
    and (every i in from + 1..to { points[i].slot is not :intact(_) })
    and points[from].slot is :intact(a)
    and points[to].slot is :intact(b)
    and are_readings_at_one_time(a, b)
}

// Whether the spans run from the first point to the last, with no hole and no overlap.
pub spec fn covers(spans: [Span], point_count: Int) -> Bool {
  if spans.is_empty() { return point_count <= 1 }
  spans[0].from == 0
    and spans[spans.size - 1].to == point_count - 1
    and every i in 1..spans.size { spans[i - 1].to == spans[i].from }
}

// A span runs from one intact record to the next. Damage at either end of the log gets a span too.
pub fn divide(points: [Point], limit: Int) -> List<Span> {
  claim covers(result, points.size)
  claim every span in result { is_judged_fairly(span, points, limit) }
  claim every span in result { is_timed_fairly(span, points) and is_explained(span, points) }

  // Time in which the clock stood still is never counted as cold, or as no time.
  claim every span in result {
    if is_standstill(points, span.from, span.to) { span.state is :unknown(_) and span.gaps == 1 }
  }

  var spans = List<Span>(), from: Size = 0
  for to in 1..points.size {
    invariant from < to and covers(spans, from + 1) and (if to == points.size { from == to - 1 })
    invariant every i in from + 1..to { points[i].slot is not :intact(_) }

    if points[to].slot is :intact(_) or to == points.size - 1 {
      spans.push(judge(points, from, to, limit))
      from = to
    }
  }

  spans
}

fn judge(points: [Point], from: Size, to: Size, limit: Int) -> Span {
  require from < to < points.size
  proved require every i in from + 1..to { points[i].slot is not :intact(_) }
  proved require to == points.size - 1 or points[to].slot is :intact(_)
  claim result.from == from and result.to == to and is_judged_fairly(result, points, limit)
  claim is_timed_fairly(result, points) and is_explained(result, points)

  (first, last) = (points[from], points[to])
  (:intact(before), :intact(after)) = (first.slot, last.slot)
    else return Span { from, to, state: :unknown(:lost(:damage)), minutes: 0, gaps: 1 }

  minutes = minutes_between(before, after)
  state: State = if to > from + 1 {
    :unknown(:lost(:damage))
  } else if not is_next(first.slot, last.slot) {
    :unknown(:lost(:missing_records))
  } else if after.event is :restart(_) {
    :unknown(:lost(:restart))
  } else {
    match (first.reading, last.reading) {
      (:lost(loss), _) | (_, :lost(loss)) => :unknown(:lost(loss))
      _ if clock_move.between(before, after) == :stopped => :unknown(:clock_stopped)
      _ if minutes is none => :unknown(:clock_jump)
      else => if first.is_warm(limit) or last.is_warm(limit) { :warm } else { :cold }
    }
  }

  Span { from, to, state, minutes: minutes else 0, gaps: if minutes is none { 1 } else { 0 } }
}
