// The report's conclusion, in sentences.
import ./readings { Point }
import ./report { Report, Totals }
import ./spans
import ./words { degrees, duration }

pub type Finding = warm | uncertain | cold

// The page only gives the all-clear if every moment of the log is known to be within the limit.
pub fn finding(points: [Point], summary: Report) -> Finding {
  claim (result == :warm) == any point in points { spans.is_above(point, summary.limit) }
  claim if result == :cold {
    summary.totals.cold > 0 and every stretch in summary.stretches { stretch.state == :cold }
  }

  if points.any(point => point.temperature() is some(value) and value > summary.limit) {
    return :warm
  }

  is_all_cold = summary.stretches.all(stretch => stretch.state == :cold)
  if is_all_cold and summary.totals.cold > 0 { :cold } else { :uncertain }
}

pub fn headline(points: [Point], summary: Report) -> Text {
  limit = degrees(summary.limit)
  match finding(points, summary) {
    :warm if summary.totals.warm > 0 => "Above {limit} for {duration(summary.totals.warm)}"
    :warm => "Above {limit} for a time that can’t be measured"
    :cold => "At or below {limit} for all {duration(summary.totals.cold)}"
    :uncertain if report.warmest(points) is none => "No temperature can be recovered"
    :uncertain => "No reading above {limit}, but the log is incomplete"
  }
}

pub fn caveat(points: [Point], summary: Report) -> Text {
  if points.is_empty() {
    "The memory is blank."
  } else if points.all(point => point.slot is :damaged(_)) {
    "Every record is damaged. Check that the dump begins at its first byte, and was pasted once."
  } else if summary.stretches.any(stretch => stretch.state is :unknown(_)) {
    "The temperature is unknown for {unknown_time(summary.totals)}. The room may have been warm then."
  } else if summary.totals.cold + summary.totals.warm == 0 {
    "There are too few records to measure any time."
  } else {
    "Every minute from the oldest record to the newest is accounted for."
  }
}

fn unknown_time(totals: Totals) -> Text {
  gaps = "{totals.gaps.with_noun("gap", "gaps")} of unknown length"
  match (totals.unknown, totals.gaps) {
    (0, 0) => "less than a minute"
    (0, _) => gaps
    (minutes, 0) => duration(minutes)
    (minutes, _) => "{duration(minutes)}, plus {gaps}"
  }
}
