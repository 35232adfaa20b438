// Judges the spells against the minutes in a row for which the room may be above the limit.
import ./listing
import ./readings { Point }
import ./spells { Spell }
import ./words { degrees, duration }

pub type Allowance = Int where 1 <= it <= 1440

pub table Judgment | label: Str {
  over             | "Over"
  possibly_over    | "Possibly over"
  within           | "Within"
}

// `judgment` is none if there are too few records to judge.
pub data Decision { judgment: Judgment?, sentence: Text }

pub fn read_allowance(typed: Str) -> Allowance? { Allowance.of(try typed.trim().to_int()) }

pub fn judge(spell: Spell, allowance: Allowance) -> Judgment {
  if spell.at_least > allowance { return :over }
  if spell.at_most is some(minutes) and minutes <= allowance { :within } else { :possibly_over }
}

pub fn decide(points: [Point], limit: Int, allowance: Allowance) -> Decision {
  found = spells.find(points, limit)
  allowed = "the allowance of {duration(allowance)}"

  if found.max_by(spell => spell.at_least) is some(worst) and judge(worst, allowance) == :over {
    return Decision {
      judgment: :over,
      sentence: "Over {allowed}: above {degrees(limit)} for at least {duration(worst.at_least)} in a row.",
    }
  }

  doubtful = found.count(spell => judge(spell, allowance) == :possibly_over)
  if doubtful > 0 {
    return Decision {
      judgment: :possibly_over,
      sentence: "Possibly over {allowed}, in {doubtful.with_noun("spell", "spells")}.",
    }
  }

  judged = points[spells.first_judged(points)..]
  minutes = spells.measured_minutes(judged) else panic("a spell that holds a gap is never within")
  if minutes < 1 {
    return Decision { judgment: none, sentence: "There are too few records to judge." }
  }

  period = listing.period(judged[0], judged[judged.size - 1])
  Decision { judgment: :within, sentence: "Within {allowed}, from {period}." }
}

expect ["1", " 30 ", "1440"].map(read_allowance) == [some(1), some(30), some(1440)]
expect ["", "0", "-5", "1441", "2.5", "30 min"].all(typed => read_allowance(typed) is none)
