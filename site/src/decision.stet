// Judges the spells against the minutes in a row for which the room may be above the limit.
import ./assessment { Allowance, Assessment }
import ./readings { Point }
import ./record { ClockTime }
import ./spans
import ./spells { Spell, is_bounded, is_known_cold, is_warm_run, minutes_in }
import ./stock { is_since_stock }
import ./words { degrees, duration }

pub table Judgment | label: Str {
  over             | "Over"
  possibly_over    | "Possibly over"
  within           | "Within"
}

// `judgment` is none if there are too few records to judge.
pub data Decision { judgment: Judgment?, sentence: Text }

pub fn judge(spell: Spell, allowance: Allowance) -> Judgment {
  claim (result == :over) == (spell.at_least > allowance)
  claim (result == :within)
    == (spell.at_most is some(most) and max(spell.at_least, most) <= allowance)

  if spell.at_least > allowance { return :over }
  if spell.at_most is some(minutes) and minutes <= allowance { :within } else { :possibly_over }
}

pub fn decide(assessed: Assessment) -> Decision {
  spec all = assessed.spells
  spec named = named_period(assessed.points, assessed.came_in)
  claim result.judgment
    == if any spell in all { judge(spell, assessed.allowance) == :over } {
      some(Judgment.over)
    } else if any spell in all { judge(spell, assessed.allowance) == :possibly_over } {
      some(Judgment.possibly_over)
    } else if named is some((from, to)) and to - from >= 1 {
      some(Judgment.within)
    } else {
      none
    }

  claim match result.judgment {
    some(:over) => any longest in all {
      (every spell in all { spell.at_least <= longest.at_least })
        and result.sentence
          == "Over the allowance of {duration(assessed.allowance)}: above {degrees(assessed.limit)} for at least {duration(longest.at_least)} in a row."
    }
    some(:possibly_over) => {
      count = all.count(spell => judge(spell, assessed.allowance) == :possibly_over)
      result.sentence
        == "Possibly over the allowance of {duration(assessed.allowance)}, in {count.with_noun("spell", "spells")}."
    }
    some(:within) => named is some((from, to))
      and result.sentence
        == "Within the allowance of {duration(assessed.allowance)}, from {words.period(from, to)}."
    none => result.sentence == "There are too few records to judge."
  }

  Assessment { spells: found, limit, allowance, .. } = assessed
  allowed = "the allowance of {duration(allowance)}"

  if found.max_by(spell => spell.at_least) is some(worst) and judge(worst, allowance) == :over {
    return Decision {
      judgment: :over,
      sentence: "Over {allowed}: above {degrees(limit)} for at least {duration(worst.at_least)} in a row.",
    }
  }

  doubtful = found.count(spell => judge(spell, allowance) == :possibly_over)
  if doubtful > 0 {
    return Decision {
      judgment: :possibly_over,
      sentence: "Possibly over {allowed}, in {doubtful.with_noun("spell", "spells")}.",
    }
  }

  // No spell that counts holds a gap, so the clock can be believed for the whole period.
  (start, end) = (assessed.start_of_period(), assessed.points.last()?.clock())
  if start is some(from) and end is some(to) and from < to {
    Decision { judgment: :within, sentence: "Within {allowed}, from {words.period(from, to)}." }
  } else {
    Decision { judgment: none, sentence: "There are too few records to judge." }
  }
}

// From the first judged record to the newest, or from the stock's time unless that's earlier.
spec fn named_period(points: [Point], came_in: ClockTime?) -> (ClockTime, ClockTime)? {
  first = points.get(spells.first_judged(points))?.clock()
  is_early = came_in is some(clock) and first is some(judged) and clock < judged
  (try (if came_in is none or is_early { first } else { came_in }), try points.last()?.clock())
}

// The harm would be spoiled stock that's released on the page's word. If it says "Within", each
// moment of the period is known cold, or lies between two cold readings that are no further apart
// than the allowance, by a clock that can be believed.
pub proof fn within_leaves_no_room(assessed: Assessment, moment: Int) {
  spec points = assessed.points

  require spells.first_judged(points) <= moment < points.size - 1
  require is_since_stock(points, moment, assessed.came_in)

  claim if decide(assessed) returns decided and decided.sentence.starts_with("Within") {
    is_known_cold(points, moment, assessed.limit) or any before in 0..=moment {
      any after in moment + 1..points.size {
        is_bounded(points, before, after, assessed.limit)
          and minutes_in(points, before, after) <= assessed.allowance
      }
    }
  }

  prove if decide(assessed) returns decided and decided.sentence.starts_with("Within") {
    decided.judgment == some(Judgment.within)
  }

  prove if decide(assessed) returns decided
      and decided.judgment == some(Judgment.within)
      and spells.find(points, assessed.limit) returns all {
    every spell in all {
      if moment < spell.to { judge(spell, assessed.allowance) == :within }
    }
  }
}

// Nor is it "Within" if the clock stood still while the stock may have been there. That takes in
// stock that came in at the very minute which the clock was showing.
pub proof fn stopped_clock_is_never_within(assessed: Assessment, from: Int, to: Int) {
  spec points = assessed.points

  require spells.first_judged(points) <= from and spans.is_standstill(points, from, to)
  require is_since_stock(points, from, assessed.came_in) or points[from].clock() == assessed.came_in

  claim if decide(assessed) returns decided { decided.judgment is some(:over | :possibly_over) }

  prove not is_known_cold(points, from, assessed.limit)

  if spells.find(points, assessed.limit) returns all
      and all.first_where(it => it.from <= from < it.to) is some(spell) {
    prove judge(spell, assessed.allowance) != :within
    if assessed.came_in is some(clock) and points[from].clock() == clock {
      stock.stop_at_stock_counts(points, spell, clock, from, to)
    }
  }
}

// The other harm would be good stock that's thrown away over time that nobody measured.
pub proof fn over_rests_on_warm_readings(assessed: Assessment) {
  spec points = assessed.points
  claim if decide(assessed) returns decided and decided.sentence.starts_with("Over") {
    any last in 0..points.size {
      any first in 0..=last {
        is_warm_run(points, first, last, assessed.limit)
          and minutes_in(points, first, last) > assessed.allowance
      }
    }
  }

  prove if decide(assessed) returns decided and decided.sentence.starts_with("Over") {
    decided.judgment == some(Judgment.over)
  }

  prove if spells.find(points, assessed.limit) returns all {
    every spell in assessed.spells { all.has(spell) }
  }
}

// Warm readings that outlast the allowance always get "Over", if they end after the stock came in.
pub proof fn long_warm_run_is_over(assessed: Assessment, first: Int, last: Int) {
  require is_warm_run(assessed.points, first, last, assessed.limit)
  require minutes_in(assessed.points, first, last) > assessed.allowance
  require is_since_stock(assessed.points, last - 1, assessed.came_in)
  claim if decide(assessed) returns decided { decided.sentence.starts_with("Over") }
}

// A time before the first judged record leaves nothing out, and doesn't stretch the period.
pub proof fn early_stock_changes_nothing(
  points: [Point],
  limit: Int,
  allowance: Allowance,
  came_in: ClockTime,
) {
  require points.get(spells.first_judged(points))?.clock() is some(first) and came_in < first
  claim if decide(Assessment(points, limit, allowance, came_in)) returns decided
      and decide(Assessment(points, limit, allowance, none)) returns usual {
    decided == usual
  }

  prove if spells.find(points, limit) returns all {
    every spell in all { not stock.is_left_out(spell, points, came_in) }
  }

  prove if Assessment(points, limit, allowance, came_in) returns early
      and Assessment(points, limit, allowance, none) returns usual {
    early.spells == usual.spells
  }
}
