// The lemmas behind spells.stet's claims.
part of spells

// What `spans.divide` says of its result.
spec fn is_division(parts: [Span], points: [Point], limit: Int) -> Bool {
  covers(parts, points.size) and every span in parts {
    is_judged_fairly(span, points, limit) and is_timed_fairly(span, points)
  }
}

// The point at which the first few spans end.
spec fn reached(parts: [Span], done: Int) -> Int {
  if 0 < done <= parts.size { parts[done - 1].to } else { 0 }
}

proof fn cold_spans_are_cold_time(
  parts: [Span],
  points: [Point],
  from: Size,
  to: Size,
  limit: Int,
) {
  require from < to < points.size and is_division(parts, points[from..=to], limit)
  claim (every span in parts { span.state == :cold })
    == every i in from..to { is_known_cold(points, i, limit) }

  prove every i in from..to {
    any part in parts { part.from <= i - from < part.to }
  }
}

proof fn minutes_add_up(parts: [Span], points: [Point], limit: Int, done: Size) {
  require is_division(parts, points, limit) and done <= parts.size
  require every span in parts { span.gaps == 0 }
  claim parts[..done].sum(span => span.minutes) == minutes_in(points, 0, reached(parts, done))

  if done > 0 { minutes_add_up(parts, points, limit, done - 1) }
}

proof fn gaps_are_in_spans(parts: [Span], points: [Point], limit: Int) {
  require points.size > 1 and is_division(parts, points, limit)
  claim (every span in parts { span.gaps == 0 }) == has_no_gap(points, 0, points.size - 1)

  prove every i in 0..points.size - 1 {
    any part in parts { part.from <= i < part.to }
  }
}

// A spell is measured in a slice of the log, and these carry what's found there back to the whole.
proof fn gaps_carry_over(points: [Point], from: Size, to: Size) {
  require from < to < points.size
  claim has_no_gap(points[from..=to], 0, to - from) == has_no_gap(points, from, to)
}

proof fn longest_run_carries_over(minutes: Int, points: [Point], from: Size, to: Size, limit: Int) {
  require from < to < points.size
    and is_longest_run(minutes, points[from..=to], 0, to - from, limit)
  claim is_longest_run(minutes, points, from, to, limit)
}
