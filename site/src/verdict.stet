// What the timeline comes to, in sentences: the headline, and the lines under it.
import ./log { Log }
import ./readings { Point }
import ./spans
import ./timeline { Timeline, Totals }
import ./words { degrees, duration }

part proofs/verdict

pub type Finding = warm | uncertain | cold

// The page only gives the all-clear if every moment of the log is known to be within the limit.
pub fn finding(points: [Point], timeline: Timeline) -> Finding {
  claim (result == :warm) == any point in points { spans.is_above(point, timeline.limit) }
  claim (result == :cold)
    == (result != :warm
      and timeline.totals.cold > 0
      and every stretch in timeline.stretches { stretch.state == :cold })

  if points.any(point => point.is_warm(timeline.limit)) { return :warm }
  is_all_cold = timeline.stretches.all(stretch => stretch.state == :cold)
  if is_all_cold and timeline.totals.cold > 0 { :cold } else { :uncertain }
}

pub fn headline(points: [Point], timeline: Timeline) -> Text {
  spec found = finding(points, timeline)
  spec has_temperature = any point in points { point.reading is :known(_, _) }
  claim if found == :warm and timeline.totals.warm > 0 {
    result == "Above {degrees(timeline.limit)} for {duration(timeline.totals.warm)}"
  }

  claim if found == :warm and timeline.totals.warm <= 0 {
    result == "Above {degrees(timeline.limit)} for a time that can’t be measured"
  }

  claim if found == :cold {
    result == "At or below {degrees(timeline.limit)} for all {duration(timeline.totals.cold)}"
  }

  claim if found == :uncertain and has_temperature {
    result == "No reading above {degrees(timeline.limit)}, but the log is incomplete"
  }

  claim if found == :uncertain and not has_temperature {
    result == "No temperature can be recovered"
  }

  limit = degrees(timeline.limit)
  match finding(points, timeline) {
    :warm if timeline.totals.warm > 0 => "Above {limit} for {duration(timeline.totals.warm)}"
    :warm => "Above {limit} for a time that can’t be measured"
    :cold => "At or below {limit} for all {duration(timeline.totals.cold)}"
    :uncertain if readings.warmest(points) is none => "No temperature can be recovered"
    :uncertain => "No reading above {limit}, but the log is incomplete"
  }
}

pub fn caveat(points: [Point], timeline: Timeline) -> Text {
  spec is_all_damaged = every point in points { point.slot is :damaged(_) }
  spec has_unknown = any stretch in timeline.stretches { stretch.state is :unknown(_) }
  claim (result == "The memory is blank.") == (points.size == 0)
  claim result.starts_with("Every record is damaged.") == (points.size > 0 and is_all_damaged)
  claim if has_unknown and not is_all_damaged {
    result
      == "The temperature is unknown for {unknown_time(timeline.totals)}. The room may have been warm then."
  }

  claim result.starts_with("Every minute")
    == (not is_all_damaged and not has_unknown and timeline.totals.cold + timeline.totals.warm != 0)

  if points.is_empty() {
    "The memory is blank."
  } else if points.all(point => point.slot is :damaged(_)) {
    "Every record is damaged. Check that the dump begins at its first byte, and was pasted once."
  } else if timeline.stretches.any(stretch => stretch.state is :unknown(_)) {
    "The temperature is unknown for {unknown_time(timeline.totals)}. The room may have been warm then."
  } else if timeline.totals.cold + timeline.totals.warm == 0 {
    "There are too few records to measure any time."
  } else {
    "Every minute from the oldest record to the newest is accounted for."
  }
}

// Memories come in different sizes, so a dump that's cut between two slots looks like a whole one.
// Only the reader can tell, from when the log stops.
pub fn ending(dump: Log) -> Text? {
  claim (result is not none) == any slot in dump.slots { slot is :intact(_) }
  claim if result is some(said) and dump.newest_record() is some(newest) {
    said.starts_with("The last readable record is from {words.moment(newest.clock)},")
  }

  clock = (try dump.newest_record()).clock
  "The last readable record is from {words.moment(clock)}, by the logger’s clock. Anything later is unknown, and may have been cut off the dump."
}

fn unknown_time(totals: Totals) -> Text {
  claim if totals.unknown != 0 { result.starts_with(duration(totals.unknown)) }
  claim if totals.gaps != 0 {
    result.ends_with("{totals.gaps.with_noun("gap", "gaps")} of unknown length")
  }

  claim if totals.gaps == 0 {
    result == if totals.unknown == 0 { "less than a minute" } else { duration(totals.unknown) }
  }

  gaps = "{totals.gaps.with_noun("gap", "gaps")} of unknown length"
  match (totals.unknown, totals.gaps) {
    (0, 0) => "less than a minute"
    (0, _) => gaps
    (minutes, 0) => duration(minutes)
    (minutes, _) => "{duration(minutes)}, plus {gaps}"
  }
}

// Whether the log covers some time, and its records vouch for all of it.
spec fn is_complete(points: [Point]) -> Bool {
  points.size > 1
    and (every i in 0..points.size - 1 { spans.is_watched(points[i], points[i + 1]) })
    and log_length(points) > 0
}

// From the oldest record's clock to the newest's.
spec fn log_length(points: [Point]) -> Int {
  (:intact(oldest), :intact(newest)) =
    (points.first()?.slot else :erased, points.last()?.slot else :erased) else return 0
  newest.clock - oldest.clock
}

// The all-clear is given just when it's earned, and is for the whole length of the log.
pub proof fn all_clear_is_exact(points: [Point], limit: Int) {
  claim if timeline.build(points, limit) returns timeline {
    (finding(points, timeline) == :cold)
      == (is_complete(points) and every point in points { not spans.is_above(point, limit) })
  }

  claim if timeline.build(points, limit) returns timeline {
    if finding(points, timeline) == :cold { timeline.totals.cold == log_length(points) }
  }
}

// The harm would be food that's kept on the page's word. So these go from the slots of the dump to
// the words that the supervisor reads, and don't mention stretches or findings.
pub proof fn nobody_is_falsely_reassured(dump: Log, limit: Int, position: Size) {
  require position < dump.slots.size

  spec slot = dump.slots[position]

  // A full reading that's above the limit makes the headline, wherever it lies.
  claim if timeline.build(dump.points, limit) returns timeline
      and headline(dump.points, timeline) returns said {
    if slot is :intact(found) and found.event is :full(temperature) and temperature > limit {
      said.starts_with("Above")
    }
  }

  // Damage or a restart anywhere in the memory withholds the all-clear.
  claim if timeline.build(dump.points, limit) returns timeline
      and headline(dump.points, timeline) returns said {
    if slot is :damaged(_) or slot.record()?.event is some(:restart(_)) {
      not said.starts_with("At or below")
    }
  }

  // Damage always brings a warning.
  claim if timeline.build(dump.points, limit) returns timeline
      and caveat(dump.points, timeline) returns said {
    if slot is :damaged(_) {
      said.ends_with("The room may have been warm then.")
        or said.starts_with("Every record is damaged.")
    }
  }

  if timeline.build(dump.points, limit) returns timeline and slot is :damaged(_) {
    damage_is_unknown(dump, timeline, position)
  }
}

// The logger fills its memory from the start. So the all-clear needs a record in every slot, up to
// the last one that's written.
pub proof fn all_clear_has_no_hole(dump: Log, limit: Int, hole: Size, written: Size) {
  require hole < written < dump.slots.size
  require dump.slots[hole] is not :intact(_) and dump.slots[written] != :erased
  claim if timeline.build(dump.points, limit) returns timeline
      and headline(dump.points, timeline) returns said {
    not said.starts_with("At or below")
  }

  nobody_is_falsely_reassured(dump, limit, hole)
  nobody_is_falsely_reassured(dump, limit, written)
}
