// The rows of the list of spells, for the table and the report.
import fields
import ./assessment { Allowance, Assessment }
import ./decision { Judgment }
import ./listing
import ./readings { Point }
import ./spells { Spell }

// `at_most` is none if there's no upper bound, and `warmest` if no reading is above the limit.
pub data SpellRow {
  number: Int,
  judgment: Judgment,
  period: Text,
  at_least: Int,
  at_most: Int?,
  warmest: Int?,
  position: Size,
}

pub SpellRow is fields.Fields

pub fn rows(assessed: Assessment) -> List<SpellRow> {
  claim result.size == assessed.spells.size
  claim every i, row in result {
    row.number == i + 1 and stands_for(row, assessed.spells[i], assessed.points, assessed.allowance)
  }

  List.filled_by(
    assessed.spells.size,
    index => row_for(index + 1, assessed.spells[index], assessed),
  )
}

fn row_for(number: Int, spell: Spell, assessed: Assessment) -> SpellRow {
  Assessment { points, limit, allowance, .. } = assessed
  inside = points[spell.from..=spell.to]
  peak = warmest_above(inside, limit)
  evidence =
    peak else inside.first_where(point => point.temperature() is none) else points[spell.to]

  SpellRow {
    number,
    judgment: decision.judge(spell, allowance),
    period: listing.period(points[spell.from], points[spell.to]),
    at_least: spell.at_least,
    at_most: spell.at_most,
    warmest: peak?.temperature(),
    position: evidence.position,
  }
}

// On a tie, this is the oldest.
fn warmest_above(points: [Point], limit: Int) -> Point? {
  peak = try readings.warmest(points)
  if peak.is_warm(limit) { peak } else { none }
}

// A row has its spell's judgment and lengths, and links to the bytes of a point in that spell.
spec fn stands_for(row: SpellRow, spell: Spell, points: [Point], allowance: Allowance) -> Bool {
  row.judgment == decision.judge(spell, allowance)
    and row.at_least == spell.at_least
    and row.at_most == spell.at_most
    and spell.from <= spell.to < points.size
    and any point in points[spell.from..=spell.to] { point.position == row.position }
}
