// The rows of the tables "Warm or unknown" and "Every record". Those of "Spells" come from
// spell_listing.stet.
import fields
import ./meaning
import ./readings { Point }
import ./spans { Cause, Span }
import ./timeline { Timeline }
import ./words

// `position` is the slot that best shows why the row is listed.
pub data StretchRow {
  number: Int,
  is_warm: Bool,
  finding: Text,
  period: Text,
  length: Text,
  position: Size,
}

pub StretchRow is fields.Fields

// What a row is about. A reading only has a row of its own if no warm stretch holds it.
type Subject = stretch(Span) | reading(index: Size)

pub fn stretch_rows(points: [Point], timeline: Timeline) -> List<StretchRow> {
  spec listed = subjects(points, timeline)
  claim result.size == listed.size
  claim every i, row in result {
    row.number == i + 1 and match listed[i] {
      :stretch(stretch) => stands_for(row, stretch, points)
      :reading(index) => stands_for_reading(row, points[index])
    }
  }

  // Every reading above the limit is in a warm row: its own, or its stretch's.
  claim every index, point in points {
    if spans.is_above(point, timeline.limit) {
      any row in result {
        row.is_warm
          and (row.position == point.position or any stretch in timeline.stretches {
            stretch.from <= index <= stretch.to and stands_for(row, stretch, points)
          })
      }
    }
  }

  var rows = List<StretchRow>()
  for subject in subjects(points, timeline) {
    rows.push(match subject {
      :stretch(stretch) => stretch_row(rows.size + 1, stretch, points)
      :reading(index) => reading_row(rows.size + 1, points[index])
    })
  }

  rows
}

// Every stretch that isn't known to be cold, and every lone warm reading, from oldest to newest.
fn subjects(points: [Point], timeline: Timeline) -> List<Subject> {
  claim every subject in result {
    match subject {
      :stretch(stretch) => timeline.stretches.has(stretch) and stretch.state != :cold
      :reading(index) => index < points.size and is_lone(index, points, timeline)
    }
  }

  claim every stretch in timeline.stretches {
    stretch.state == :cold or result.has(:stretch(stretch))
  }

  claim every index in 0..points.size {
    if is_lone(index, points, timeline) { result.has(:reading(index)) }
  }

  claim result.size
    == timeline.stretches.count(stretch => stretch.state != :cold)
      + range_list(0, points.size).count(index => is_lone(index, points, timeline))

  // A reading comes after a stretch that holds it or leads up to it, and before one that it begins.
  claim every i in 1..result.size {
    match (result[i - 1], result[i]) {
      (:stretch(earlier), :stretch(later)) => earlier.from <= later.from
      (:stretch(earlier), :reading(later)) => earlier.from < later
      (:reading(earlier), :stretch(later)) => earlier <= later.from
      (:reading(earlier), :reading(later)) => earlier <= later
    }
  }

  stretches = timeline.stretches.filter(stretch => stretch.state != :cold)
  var found = stretches.map(stretch => Subject.stretch(stretch))
  for index in 0..points.size {
    if is_lone(index, points, timeline) { found.push(:reading(index)) }
  }

  found.sorted_by(place)
}

fn is_lone(index: Size, points: [Point], timeline: Timeline) -> Bool {
  require index < points.size
  claim result
    == (spans.is_above(points[index], timeline.limit) and every stretch in timeline.stretches {
      if stretch.state == :warm { index < stretch.from or stretch.to < index }
    })

  points[index].is_warm(timeline.limit)
    and not timeline.stretches.any(
      stretch => stretch.from <= index <= stretch.to and stretch.state == :warm
    )
}

fn place(subject: Subject) -> (Size, Int) {
  match subject {
    :reading(index) => (index, 0)
    :stretch(stretch) => (stretch.from, 1)
  }
}

fn stretch_row(number: Int, stretch: Span, points: [Point]) -> StretchRow {
  inside = points[stretch.from..=stretch.to]
  (finding, evidence) = match stretch.state {
    :cold => panic("a cold stretch isn't listed")
    :unknown(cause) => ("Unknown: {describe(cause)}", culprit(inside, cause))
    :warm => {
      peak = readings.warmest(inside) else panic("a warm stretch has readings")
      ("Warm: up to {words.degrees(peak.temperature() else never)}", peak)
    }
  }

  StretchRow {
    number,
    is_warm: stretch.state == :warm,
    finding,
    period: period(points[stretch.from], points[stretch.to]),
    length: words.length(stretch.minutes, stretch.gaps),
    position: evidence.position,
  }
}

fn reading_row(number: Int, point: Point) -> StretchRow {
  (:intact(found), :known(temperature, _)) =
    (point.slot, point.reading) else panic("a warm reading comes from a record")

  StretchRow {
    number,
    is_warm: true,
    finding: "Warm: one reading of {words.degrees(temperature)}",
    period: words.moment(found.clock),
    length: "Can’t be timed",
    position: point.position,
  }
}

// A row has its stretch's state and length, and links to the bytes of a point in that stretch.
spec fn stands_for(row: StretchRow, stretch: Span, points: [Point]) -> Bool {
  row.is_warm == (stretch.state == :warm)
    and row.finding.starts_with(if row.is_warm { "Warm" } else { "Unknown" })
    and row.length == words.length(stretch.minutes, stretch.gaps)
    and 0 <= stretch.from <= stretch.to < points.size
    and any point in points[stretch.from..=stretch.to] { point.position == row.position }
}

spec fn stands_for_reading(row: StretchRow, point: Point) -> Bool {
  row.is_warm
    and row.finding.starts_with("Warm: one reading")
    and row.length == "Can’t be timed"
    and row.position == point.position
}

table describe(cause: Cause) -> Str {
  :lost(:no_start)        => "no earlier full reading"
  :lost(:damage)          => "damaged record"
  :lost(:missing_records) => "missing records"
  :lost(:restart)         => "logger restarted"
  :clock_jump             => "clock jumped"
  :clock_stopped          => "clock stopped"
}

fn culprit(inside: [Point], cause: Cause) -> Point {
  match cause {
    :lost(:no_start) => inside[0]
    :lost(:damage) => inside.first_where(point => point.slot is :damaged(_)) else inside[0]
    :lost(:restart) => inside.first_where(is_restart) else inside[0]
    :lost(:missing_records) | :clock_jump | :clock_stopped => inside[1]
  }
}

fn is_restart(point: Point) -> Bool { point.slot.record()?.event is some(:restart(_)) }

// The two ends by the logger's clock, which may have jumped in between.
pub fn period(first: Point, last: Point) -> Text { words.period(first.clock(), last.clock()) }

pub data RecordRow {
  number: Int,
  counter: Int?,
  clock: Text,
  kind: Text,
  temperature: Int?,
  position: Size,
}

pub RecordRow is fields.Fields

pub fn record_rows(points: [Point]) -> List<RecordRow> {
  claim result.size == points.size
  claim every i, row in result {
    row.number == i + 1
      and row.position == points[i].position
      and row.temperature == points[i].temperature()
  }

  List.filled_by(points.size, index => {
    point = points[index]
    RecordRow {
      number: index + 1,
      counter: point.slot.record().map(found => Int(found.counter)),
      clock: point.slot.record().map(found => words.moment(found.clock)) else "",
      kind: meaning.title(point.slot),
      temperature: point.temperature(),
      position: point.position,
    }
  })
}
