// The report as plain text, for the next shift or the food safety file.
import ./assessment { Assessment }
import ./decision
import ./hex
import ./listing
import ./log { Log }
import ./readings
import ./spell_listing { SpellRow }
import ./timeline { Timeline }
import ./verdict
import ./words { duration }

// Where a dump came from, and whether the person has added damage to it since.
pub data Origin { title: Text, is_altered: Bool }

pub fn text(origin: Origin, dump: Log, timeline: Timeline, assessed: Assessment) -> Text {
  var lines: List<Text> = ["Freezer log report", origin.title]
  if origin.is_altered {
    lines.push("NOT THE ORIGINAL DUMP: damage was added to it as an experiment.")
  }

  lines.extend([
    "",
    "{verdict.headline(dump.points, timeline)}.",
    verdict.caveat(dump.points, timeline),
  ])
  if verdict.ending(dump) is some(ending) { lines.push(ending) }
  lines.push(decision.decide(assessed).sentence)
  if assessed.note() is some(note) { lines.push(note) }

  totals = timeline.totals
  lines.extend([
    "",
    "Above the limit: {duration(totals.warm)}",
    "Unknown: {words.length(totals.unknown, totals.gaps)}",
    "Known cold: {duration(totals.cold)}",
    "Warmest reading: {readings.warmest(dump.points)?.temperature().map(words.degrees) else "None"}",
    "Records: {dump.points.size}, with {dump.damaged_count()} damaged",
  ])

  if dump.points.first() is some(oldest) and dump.points.last() is some(newest) {
    lines.push("Period, by the logger’s clock: {listing.period(oldest, newest)}")
  }

  rows = listing.stretch_rows(dump.points, timeline)
  if not rows.is_empty() {
    lines.extend(["", "Warm or unknown, from oldest to newest:"])
  }

  for row in rows {
    lines.push(
      "{row.number}. {row.finding}. {row.period}. {row.length}. See address {hex.slot_address(row.position)}."
    )
  }

  spell_rows = spell_listing.rows(assessed)
  if not spell_rows.is_empty() { lines.extend(["", "Spells, from oldest to newest:"]) }
  for row in spell_rows { lines.push(spell_line(row)) }

  lines.join("\n") + "\n"
}

fn spell_line(row: SpellRow) -> Text {
  bound = row.at_most.map(minutes => "at most {duration(minutes)}") else "with no upper bound"
  peak = row.warmest.map(warmest => "Up to {words.degrees(warmest)}") else "No warm reading"
  "{row.number}. {row.judgment.label}. {row.period}. At least {duration(row.at_least)}, {bound}. {peak}. See address {hex.slot_address(row.position)}."
}
