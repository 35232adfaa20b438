// Joins warm and unknown time into spells, and finds how long each could have been warm in a row.
import ./readings { Point, full_temperature, is_next }
import ./spans {
  Span, can_be_timed, covers, is_above, is_judged_fairly, is_timed_fairly, is_watched,
}

part proofs/spells

// `from` and `to` are the indexes of its first and last points. `at_most` is none if there's no
// upper bound.
pub data Spell { from: Size, to: Size, at_least: Int, at_most: Int? }

// A wrapped memory usually opens with changes whose full reading has been overwritten. If those run
// straight into a full reading, judging starts there.
pub fn first_judged(points: [Point]) -> Size {
  claim result == 0 or is_opening(points, result)
  claim every end in 1..points.size {
    if is_opening(points, end) { result == end }
  }

  end = points.find_where(point => point.reading != :lost(:no_start)) else return 0
  ends_at_full_reading = end > 0
    and is_next(points[end - 1].slot, points[end].slot)
    and full_temperature(points[end].slot) is not none

  if ends_at_full_reading { end } else { 0 }
}

// Every spell, from oldest to newest.
pub fn find(points: [Point], limit: Int) -> List<Spell> {
  spec first = first_judged(points)
  claim every spell in result { has_its_ends(spell, points, first, limit) }
  claim every spell in result { has_its_lengths(spell, points, limit) }

  // Every warm or unknown minute that's judged is in exactly one spell, and no cold minute is in
  // any.
  claim every later in 0..result.size {
    every earlier in 0..later {
      result[earlier].to <= result[later].from and result[earlier].from < result[later].from
    }
  }

  claim every i in first..points.size - 1 {
    is_known_cold(points, i, limit) != any spell in result { spell.from <= i < spell.to }
  }

  claim every i in first..points.size {
    is_cold_reading(points[i], limit) or any spell in result { spell.from <= i <= spell.to }
  }

  start = first_judged(points)
  if start == points.size - 1 and not points[start].is_cold(limit) {
    return [Spell { from: start, to: start, at_least: 0, at_most: none }]
  }

  var found = List<Spell>(), from = start
  for to in start + 1..points.size {
    invariant start <= from < to and (if to == points.size { from == to - 1 })
    invariant from == start or from == points.size - 1 or is_cold_reading(points[from], limit)
    invariant every i in from + 1..to { not is_cold_reading(points[i], limit) }
    invariant every spell in found { spell.from < spell.to <= from }
    invariant every i in start..from {
      is_known_cold(points, i, limit) != any spell in found { spell.from <= i < spell.to }
    }

    if points[to].is_cold(limit) or to == points.size - 1 {
      if spell_between(points, from, to, limit) is some(spell) { found.push(spell) }
      from = to
    }
  }

  found
}

// Returns none if the time between the two points is known cold.
fn spell_between(points: [Point], from: Size, to: Size, limit: Int) -> Spell? {
  require from < to < points.size
  claim (result is none) == every i in from..to { is_known_cold(points, i, limit) }
  claim if result is some(spell) {
    spell.from == from and spell.to == to and has_its_lengths(spell, points, limit)
  }

  inside = points[from..=to]
  parts = spans.divide(inside, limit)
  proof cold_spans_are_cold_time(parts, points, from, to, limit)
  if parts.all(span => span.state == :cold) { return none }

  has_cold_ends = points[from].is_cold(limit) and points[to].is_cold(limit)
  at_least = longest_warm_run(inside, parts, limit)
  proof longest_run_carries_over(at_least, points, from, to, limit)
  proof gaps_carry_over(points, from, to)
  Spell { from, to, at_least, at_most: if has_cold_ends { measured_minutes(inside) } else { none } }
}

// A span in which the limit is crossed counts as warm, but only part of it was, so it ends a run.
fn longest_warm_run(points: [Point], parts: [Span], limit: Int) -> Int {
  proved require is_division(parts, points, limit)
  claim is_longest_run(result, points, 0, points.size - 1, limit)

  var longest = 0, run = 0
  for done, span in parts {
    invariant is_longest_run(longest, points, 0, reached(parts, done), limit)
    invariant run >= 0
    invariant run == 0 or any first in 0..=reached(parts, done) {
      is_warm_run(points, first, reached(parts, done), limit)
        and minutes_in(points, first, reached(parts, done)) == run
    }

    invariant every first in 0..=reached(parts, done) {
      if is_warm_run(points, first, reached(parts, done), limit) {
        minutes_in(points, first, reached(parts, done)) <= run
      }
    }

    has_cold_end = points[span.from].is_cold(limit) or points[span.to].is_cold(limit)
    run = if span.state == :warm and not has_cold_end { run + span.minutes } else { 0 }
    longest = max(longest, run)
  }

  longest
}

// Returns none if there's a gap of unknown length.
fn measured_minutes(points: [Point]) -> Int? {
  claim (result is not none) == (points.size <= 1 or has_no_gap(points, 0, points.size - 1))
  claim if result is some(minutes) { minutes == minutes_in(points, 0, points.size - 1) }

  // Any limit gives the same lengths.
  parts = spans.divide(points, 0)
  proof if points.size > 1 { gaps_are_in_spans(parts, points, 0) }
  if parts.any(span => span.gaps > 0) { return none }

  proof minutes_add_up(parts, points, 0, parts.size)
  parts.sum(span => span.minutes)
}

// Whether the log opens with a stretch of "no earlier full reading" that ends at this full reading.
spec fn is_opening(points: [Point], end: Int) -> Bool {
  0 < end < points.size
    and (every i in 0..end { points[i].reading == :lost(:no_start) })
    and points[end].reading != :lost(:no_start)
    and is_next(points[end - 1].slot, points[end].slot)
    and points[end].slot.record()?.event is some(:full(_))
}

pub spec fn is_cold_reading(point: Point, limit: Int) -> Bool {
  point.temperature() is not none and not is_above(point, limit)
}

// Whether the time from this point to the next is known cold.
pub spec fn is_known_cold(points: [Point], i: Int, limit: Int) -> Bool {
  0 <= i < points.size - 1 and spans.is_state_between(:cold, points[i], points[i + 1], limit)
}

// A spell has no cold reading inside it, and reaches to one at each end, or to the end of what's
// judged. It's only a single record if that's all that is judged, and it isn't cold.
spec fn has_its_ends(spell: Spell, points: [Point], first: Int, limit: Int) -> Bool {
  0 <= first <= spell.from <= spell.to < points.size
    and (spell.from == first or is_cold_reading(points[spell.from], limit))
    and (spell.to == points.size - 1 or is_cold_reading(points[spell.to], limit))
    and (every i in spell.from + 1..spell.to { not is_cold_reading(points[i], limit) })
    and (spell.from < spell.to
      or (first == points.size - 1 and not is_cold_reading(points[first], limit)))
}

spec fn has_its_lengths(spell: Spell, points: [Point], limit: Int) -> Bool {
  is_longest_run(spell.at_least, points, spell.from, spell.to, limit)
    and (spell.at_most is not none) == is_bounded(points, spell.from, spell.to, limit)
    and if spell.at_most is some(minutes) { minutes == minutes_in(points, spell.from, spell.to) }
}

// From one record's clock to another's.
pub spec fn minutes_in(points: [Point], from: Int, to: Int) -> Int {
  if 0 <= from <= to < points.size
      and points[from].slot is :intact(a)
      and points[to].slot is :intact(b) {
    b.clock - a.clock
  } else {
    0
  }
}

// Whether all of these readings are above the limit, with no unknown time between them.
pub spec fn is_warm_run(points: [Point], first: Int, last: Int, limit: Int) -> Bool {
  0 <= first <= last < points.size
    and (every i in first..=last { is_above(points[i], limit) })
    and (every i in first..last { is_watched(points[i], points[i + 1]) })
}

spec fn is_longest_run(minutes: Int, points: [Point], from: Int, to: Int, limit: Int) -> Bool {
  minutes >= 0
    and (minutes == 0 or any last in from..=to {
      any first in from..=last {
        is_warm_run(points, first, last, limit) and minutes_in(points, first, last) == minutes
      }
    })
    and every last in from..=to {
      every first in from..=last {
        if is_warm_run(points, first, last, limit) { minutes_in(points, first, last) <= minutes }
      }
    }
}

// Whether both ends are cold readings, and there's no gap of unknown length between them.
pub spec fn is_bounded(points: [Point], from: Int, to: Int, limit: Int) -> Bool {
  has_no_gap(points, from, to)
    and is_cold_reading(points[from], limit)
    and is_cold_reading(points[to], limit)
}

// Whether the clock can be believed from each intact record to the next.
spec fn has_no_gap(points: [Point], from: Int, to: Int) -> Bool {
  0 <= from < to < points.size
    and points[from].slot is :intact(_)
    and points[to].slot is :intact(_)
    and every later in from..=to {
      every earlier in from..later {
        if points[earlier].slot is :intact(a)
            and points[later].slot is :intact(b)
            and (every i in earlier + 1..later { points[i].slot is not :intact(_) }) {
          can_be_timed(a, b)
        }
      }
    }
}
