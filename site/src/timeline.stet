// The log's time, judged against a limit: its spans, the stretches that they make, and the totals.
import ./readings { Point, is_next }
import ./spans { Span, covers, is_explained, is_judged_fairly, is_timed_fairly }

part proofs/timeline

pub data Totals { warm: Int, cold: Int, unknown: Int, gaps: Int }

// A stretch is a run of neighboring spans that are in the same state.
pub data Timeline { limit: Int, spans: List<Span>, stretches: List<Span>, totals: Totals }

pub fn build(points: [Point], limit: Int) -> Timeline {
  claim result.limit == limit
  claim covers(result.spans, points.size) and covers(result.stretches, points.size)
  claim every span in result.spans { is_judged_fairly(span, points, limit) }
  claim every span in result.spans { is_timed_fairly(span, points) and is_explained(span, points) }
  claim sums(result.stretches) == sums(result.spans)
  claim sums(result.spans)
    == (result.totals.warm, result.totals.cold, result.totals.unknown, result.totals.gaps)

  // A stretch is cold, warm or unknown all the way through, and goes on for as long as its state.
  claim every stretch in result.stretches { is_judged_fairly(stretch, points, limit) }
  claim are_joined(result.stretches)
  claim every stretch in result.stretches { is_made_of(stretch, result.spans) }
  claim every stretch in result.stretches { is_clocked(stretch, points) }

  // Unknown time is never counted as cold time.
  claim every stretch in result.stretches { is_honest(stretch, points, limit) }

  judged = spans.divide(points, limit)
  var stretches = List<Span>()
  for done, span in judged {
    invariant sums(stretches) == sums(judged[..done])
    invariant if done == 0 {
      stretches.is_empty()
    } else {
      covers(stretches, judged[done - 1].to + 1)
    }

    invariant every stretch in stretches { is_honest(stretch, points, limit) }
    invariant every stretch in stretches { is_judged_fairly(stretch, points, limit) }
    invariant are_joined(stretches)
    invariant every stretch in stretches { is_made_of(stretch, judged[..done]) }
    invariant every stretch in stretches { is_clocked(stretch, points) }
    invariant every part in judged[..done] { part.from < judged[done - 1].to }
    invariant every stretch in stretches { stretch.to <= judged[done - 1].to }

    spec before = stretches
    extend(edit stretches, span)
    prove judged[..done + 1] == judged[..done] + [span]
    prove every i in 0..stretches.size - 1 {
      is_made_of(stretches[i], judged[..done] + [span])
    } by {
      earlier_stretch_is_kept(before[i], judged[..done], span)
    }

    proof if stretches.size == before.size {
      last_stretch_grows(before[before.size - 1], stretches[before.size - 1], judged[..done], span)
    } else {
      new_stretch_begins(judged[..done], span)
    }
  }

  Timeline { limit, spans: judged, stretches, totals: totals_of(judged) }
}

fn extend(edit stretches: List<Span>, span: Span) {
  if stretches.last() is some(last) and last.state == span.state {
    joined = Span {
      ..last,
      to: span.to,
      minutes: last.minutes + span.minutes,
      gaps: last.gaps + span.gaps,
    }

    _ = stretches.pop()
    stretches.push(joined)
  } else {
    stretches.push(span)
  }
}

// A stretch that's called cold has a known temperature, within the limit, at every point. No record
// in it is missing, and all of its time is measured.
spec fn is_honest(stretch: Span, points: [Point], limit: Int) -> Bool {
  stretch.from < stretch.to < points.size
    and if stretch.state == :cold {
      stretch.gaps == 0
        and (every i in stretch.from..=stretch.to {
          points[i].temperature() is some(temperature) and temperature <= limit
        })
        and (every i in stretch.from..stretch.to { is_next(points[i].slot, points[i + 1].slot) })
        and stretch.minutes <= 5 * (stretch.to - stretch.from)
    }
}

spec fn are_joined(stretches: [Span]) -> Bool {
  every i in 1..stretches.size { stretches[i - 1].state != stretches[i].state }
}

// A stretch has the state, the minutes and the gaps of the spans that begin in it.
spec fn is_made_of(stretch: Span, parts: [Span]) -> Bool {
  inside = parts.filter(part => stretch.from <= part.from < stretch.to)
  (every part in inside { part.state == stretch.state })
    and stretch.minutes == inside.sum(part => part.minutes)
    and stretch.gaps == inside.sum(part => part.gaps)
}

// A warm or cold stretch lasts from the clock at its start to the clock at its end.
spec fn is_clocked(stretch: Span, points: [Point]) -> Bool {
  stretch.from < stretch.to < points.size
    and if stretch.state is :warm | :cold {
      points[stretch.from].slot is :intact(first)
        and points[stretch.to].slot is :intact(last)
        and stretch.minutes == last.clock - first.clock
        and stretch.gaps == 0
    }
}

// This doesn't use the code's helpers, so that one slip can't change both.
spec fn sums(parts: [Span]) -> (Int, Int, Int, Int) {
  (
    parts.sum(part => if part.state is :warm { part.minutes } else { 0 }),
    parts.sum(part => if part.state is :cold { part.minutes } else { 0 }),
    parts.sum(part => if part.state is :warm | :cold { 0 } else { part.minutes }),
    parts.sum(part => part.gaps),
  )
}

fn totals_of(parts: [Span]) -> Totals {
  claim result.warm + result.cold + result.unknown == parts.sum(part => part.minutes)

  Totals {
    warm: parts.sum(warm_minutes),
    cold: parts.sum(cold_minutes),
    unknown: parts.sum(unknown_minutes),
    gaps: parts.sum(part => part.gaps),
  }
}

fn warm_minutes(span: Span) -> Int {
  if span.state == :warm { span.minutes } else { 0 }
}

fn cold_minutes(span: Span) -> Int {
  if span.state == :cold { span.minutes } else { 0 }
}

fn unknown_minutes(span: Span) -> Int {
  if span.state is :unknown(_) { span.minutes } else { 0 }
}
