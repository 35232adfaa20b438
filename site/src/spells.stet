// Joins warm and unknown time into spells, and finds how long each could have been warm in a row.
import ./readings { Point, full_temperature, is_next }
import ./spans { Span }

// `from` and `to` are the indexes of its first and last points. `at_most` is none if there's no
// upper bound.
pub data Spell { from: Size, to: Size, at_least: Int, at_most: Int? }

// A wrapped memory usually opens with changes whose full reading has been overwritten. If those run
// straight into a full reading, judging starts there.
pub fn first_judged(points: [Point]) -> Size {
  end = points.find_where(point => point.reading != :lost(:no_start)) else return 0
  ends_at_full_reading = end > 0
    and is_next(points[end - 1].slot, points[end].slot)
    and full_temperature(points[end].slot) is not none

  if ends_at_full_reading { end } else { 0 }
}

// Every spell, from oldest to newest.
pub fn find(points: [Point], limit: Int) -> List<Spell> {
  start = first_judged(points)
  if start == points.size - 1 and not is_cold(points[start], limit) {
    return [Spell { from: start, to: start, at_least: 0, at_most: none }]
  }

  var found = List<Spell>(), from = start
  for to in start + 1..points.size {
    if is_cold(points[to], limit) or to == points.size - 1 {
      if spell_between(points, from, to, limit) is some(spell) { found.push(spell) }
      from = to
    }
  }

  found
}

// Returns none if the time between the two points is known cold.
fn spell_between(points: [Point], from: Size, to: Size, limit: Int) -> Spell? {
  require from < to < points.size

  inside = points[from..=to]
  parts = spans.divide(inside, limit)
  if parts.all(span => span.state == :cold) { return none }

  has_cold_ends = is_cold(points[from], limit) and is_cold(points[to], limit)
  Spell {
    from,
    to,
    at_least: longest_warm_run(inside, parts, limit),
    at_most: if has_cold_ends { measured_minutes(parts) } else { none },
  }
}

// A span in which the limit is crossed counts as warm, but only part of it was, so it ends a run.
fn longest_warm_run(points: [Point], parts: [Span], limit: Int) -> Int {
  var longest = 0, run = 0
  for span in parts {
    has_cold_end = is_cold(points[span.from], limit) or is_cold(points[span.to], limit)
    run = if span.state == :warm and not has_cold_end { run + span.minutes } else { 0 }
    longest = max(longest, run)
  }

  longest
}

// Returns none if there's a gap of unknown length.
pub fn measured_minutes(parts: [Span]) -> Int? {
  if parts.any(span => span.gaps > 0) { none } else { parts.sum(span => span.minutes) }
}

fn is_cold(point: Point, limit: Int) -> Bool {
  point.temperature() is some(temperature) and temperature <= limit
}
