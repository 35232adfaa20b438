// Judges the spells against the minutes in a row for which the room may be above the limit.
import ./listing
import ./readings { Point }
import ./spells { Spell, is_bounded, is_known_cold, is_warm_run, minutes_in }
import ./words { degrees, duration }

pub type Allowance = Int where 1 <= it <= 1440

pub table Judgment | label: Str {
  over             | "Over"
  possibly_over    | "Possibly over"
  within           | "Within"
}

// `judgment` is none if there are too few records to judge.
pub data Decision { judgment: Judgment?, sentence: Text }

pub fn read_allowance(typed: Str) -> Allowance? { Allowance.of(try typed.trim().to_int()) }

pub fn judge(spell: Spell, allowance: Allowance) -> Judgment {
  claim (result == :over) == (spell.at_least > allowance)
  claim (result == :within)
    == (spell.at_most is some(most) and max(spell.at_least, most) <= allowance)

  if spell.at_least > allowance { return :over }
  if spell.at_most is some(minutes) and minutes <= allowance { :within } else { :possibly_over }
}

pub fn decide(points: [Point], limit: Int, allowance: Allowance) -> Decision {
  spec first = spells.first_judged(points)
  claim if spells.find(points, limit) returns all {
    result.judgment
      == if any spell in all { judge(spell, allowance) == :over } {
        some(Judgment.over)
      } else if any spell in all { judge(spell, allowance) == :possibly_over } {
        some(Judgment.possibly_over)
      } else if minutes_in(points, first, points.size - 1) >= 1 {
        some(Judgment.within)
      } else {
        none
      }
  }

  claim if spells.find(points, limit) returns all {
    match result.judgment {
      some(:over) => any longest in all {
        (every spell in all { spell.at_least <= longest.at_least })
          and result.sentence
            == "Over the allowance of {duration(allowance)}: above {degrees(limit)} for at least {duration(longest.at_least)} in a row."
      }
      some(:possibly_over) => {
        count = all.count(spell => judge(spell, allowance) == :possibly_over)
        result.sentence
          == "Possibly over the allowance of {duration(allowance)}, in {count.with_noun("spell", "spells")}."
      }
      some(:within) => first < points.size
        and result.sentence
          == "Within the allowance of {duration(allowance)}, from {listing.period(points[first], points[points.size - 1])}."
      none => result.sentence == "There are too few records to judge."
    }
  }

  found = spells.find(points, limit)
  allowed = "the allowance of {duration(allowance)}"

  if found.max_by(spell => spell.at_least) is some(worst) and judge(worst, allowance) == :over {
    return Decision {
      judgment: :over,
      sentence: "Over {allowed}: above {degrees(limit)} for at least {duration(worst.at_least)} in a row.",
    }
  }

  doubtful = found.count(spell => judge(spell, allowance) == :possibly_over)
  if doubtful > 0 {
    return Decision {
      judgment: :possibly_over,
      sentence: "Possibly over {allowed}, in {doubtful.with_noun("spell", "spells")}.",
    }
  }

  judged = points[spells.first_judged(points)..]
  minutes = spells.measured_minutes(judged) else panic("a spell that holds a gap is never within")
  if minutes < 1 {
    return Decision { judgment: none, sentence: "There are too few records to judge." }
  }

  period = listing.period(judged[0], judged[judged.size - 1])
  Decision { judgment: :within, sentence: "Within {allowed}, from {period}." }
}

// The harm would be spoiled stock that's released on the page's word. If it says "Within", each
// moment of the period is known cold, or lies between two cold readings that are no further apart
// than the allowance, by a clock that can be believed.
pub proof fn within_leaves_no_room(points: [Point], limit: Int, allowance: Allowance, moment: Int) {
  require spells.first_judged(points) <= moment < points.size - 1
  claim if decide(points, limit, allowance) returns decided
      and decided.sentence.starts_with("Within") {
    is_known_cold(points, moment, limit) or any before in 0..=moment {
      any after in moment + 1..points.size {
        is_bounded(points, before, after, limit) and minutes_in(points, before, after) <= allowance
      }
    }
  }
}

// The other harm would be good stock that's thrown away over time that nobody measured.
pub proof fn over_rests_on_warm_readings(points: [Point], limit: Int, allowance: Allowance) {
  claim if decide(points, limit, allowance) returns decided
      and decided.sentence.starts_with("Over") {
    any last in 0..points.size {
      any first in 0..=last {
        is_warm_run(points, first, last, limit) and minutes_in(points, first, last) > allowance
      }
    }
  }
}

// Warm readings that outlast the allowance always get "Over", wherever they are in the log.
pub proof fn long_warm_run_is_over(
  points: [Point],
  limit: Int,
  allowance: Allowance,
  first: Int,
  last: Int,
) {
  require is_warm_run(points, first, last, limit) and minutes_in(points, first, last) > allowance
  claim if decide(points, limit, allowance) returns decided { decided.sentence.starts_with("Over") }
}

expect ["1", " 30 ", "1440"].map(read_allowance) == [some(1), some(30), some(1440)]
expect ["", "0", "-5", "1441", "2.5", "30 min"].all(typed => read_allowance(typed) is none)
