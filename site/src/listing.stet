// The rows of the page's two tables.
import fields
import ./hex
import ./meaning
import ./readings { Point }
import ./record { slot_size }
import ./report
import ./spans { Cause, Span }
import ./words

// `position` is the slot that best shows why the stretch is listed.
pub data StretchRow {
  number: Int,
  is_warm: Bool,
  finding: Text,
  period: Text,
  length: Text,
  position: Size,
  address: Text,
}

pub StretchRow is fields.Fields

// Every stretch that isn't known to be cold, from oldest to newest.
pub fn stretch_rows(points: [Point], stretches: [Span]) -> List<StretchRow> {
  spec listed = stretches.filter(stretch => stretch.state != :cold)
  claim result.size == listed.size
  claim every i, row in result { row.number == i + 1 and stands_for(row, listed[i], points) }

  var rows = List<StretchRow>()
  for stretch in stretches {
    inside = points[stretch.from..=stretch.to]
    (finding, evidence) = match stretch.state {
      :cold => continue
      :unknown(cause) => ("Unknown: {describe(cause)}", culprit(inside, cause))
      :warm => {
        peak = report.warmest(inside) else panic("a warm stretch has readings")
        ("Warm: up to {words.degrees(peak.temperature() else never)}", peak)
      }
    }

    rows.push(StretchRow {
      number: rows.size + 1,
      is_warm: stretch.state == :warm,
      finding,
      period: period(points[stretch.from], points[stretch.to]),
      length: words.length(stretch.minutes, stretch.gaps),
      position: evidence.position,
      address: hex.address_text(evidence.position * slot_size),
    })
  }

  rows
}

// A row has its stretch's state and length, and links to the bytes of a point in that stretch.
spec fn stands_for(row: StretchRow, stretch: Span, points: [Point]) -> Bool {
  row.is_warm == (stretch.state == :warm)
    and row.finding.starts_with(if row.is_warm { "Warm" } else { "Unknown" })
    and row.length == words.length(stretch.minutes, stretch.gaps)
    and 0 <= stretch.from <= stretch.to < points.size
    and any point in points[stretch.from..=stretch.to] { point.position == row.position }
}

// Every reading above the limit is in a warm row of the list: its stretch's, or its own.
pub proof fn no_warm_reading_is_left_out(points: [Point], limit: Int, index: Size) {
  require index < points.size and spans.is_above(points[index], limit)
  claim if report.build(points, limit) returns summary
      and stretch_rows(points, summary.stretches) returns rows {
    any row in rows {
      row.is_warm
        and (row.position == points[index].position or any stretch in summary.stretches {
          stretch.from <= index <= stretch.to and stands_for(row, stretch, points)
        })
    }
  }
}

table describe(cause: Cause) -> Str {
  :lost(:no_start)        => "no earlier full reading"
  :lost(:damage)          => "damaged record"
  :lost(:missing_records) => "missing records"
  :lost(:restart)         => "logger restarted"
  :clock_jump             => "clock jumped"
}

fn culprit(inside: [Point], cause: Cause) -> Point {
  match cause {
    :lost(:no_start) => inside[0]
    :lost(:damage) => inside.first_where(point => point.slot is :damaged(_)) else inside[0]
    :lost(:restart) => inside.first_where(is_restart) else inside[0]
    :lost(:missing_records) | :clock_jump => inside[1]
  }
}

fn is_restart(point: Point) -> Bool { point.slot.record()?.event is some(:restart(_)) }

// The two ends by the logger's clock, which may have jumped in between.
pub fn period(first: Point, last: Point) -> Text {
  (start, end) = (first.slot.record()?.clock, last.slot.record()?.clock)
  if start is some(from) and end is some(to) and words.date(from) == words.date(to) {
    return "{words.moment(from)} to {words.time_of_day(to)}"
  }

  "{start.map(words.moment) else "?"} to {end.map(words.moment) else "?"}"
}

pub data RecordRow {
  number: Int,
  counter: Int?,
  clock: Text,
  kind: Text,
  temperature: Int?,
  position: Size,
  address: Text,
}

pub RecordRow is fields.Fields

pub fn record_rows(points: [Point]) -> List<RecordRow> {
  claim result.size == points.size
  claim every i, row in result {
    row.number == i + 1
      and row.position == points[i].position
      and row.temperature == points[i].temperature()
  }

  List.filled_by(points.size, index => {
    point = points[index]
    RecordRow {
      number: index + 1,
      counter: point.slot.record().map(found => Int(found.counter)),
      clock: point.slot.record().map(found => words.moment(found.clock)) else "",
      kind: meaning.title(point.slot),
      temperature: point.temperature(),
      position: point.position,
      address: hex.address_text(point.position * slot_size),
    }
  })
}
