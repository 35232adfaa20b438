// Finds the spells that count, once, for all that shows or judges them.
import ./readings { Point }
import ./record { ClockTime }
import ./spells { Spell }
import ./stock { is_left_out }
import ./words

// The minutes in a row for which the room may be above the limit.
pub type Allowance = Int where 1 <= it <= 1440

// `spells` has those that count, from oldest to newest, and `left_out` is how many others there
// are. No other file can build or change an Assessment, so they're always those of its own points
// and settings.
pub type Assessment {
  pub readonly points: List<Point>,
  pub readonly limit: Int,
  pub readonly allowance: Allowance,
  pub readonly came_in: ClockTime?,
  pub readonly spells: List<Spell>,
  pub readonly left_out: Int,
}
  // This says that `find` didn't panic, since the next claim would then say nothing.
  claim spells.find(@points, @limit) returns _
  claim if spells.find(@points, @limit) returns all {
    @spells == all.filter(spell => not is_left_out(spell, @points, @came_in))
      and @left_out == all.count(spell => is_left_out(spell, @points, @came_in))
  }

pub fn Assessment.new(
  points: [Point],
  limit: Int,
  allowance: Allowance,
  came_in: ClockTime?,
) -> Assessment {
  claim result.points == points and result.limit == limit
  claim result.allowance == allowance and result.came_in == came_in

  all = spells.find(points, limit)
  counted = stock.counted_spells(all, points, came_in)
  Assessment {
    points,
    limit,
    allowance,
    came_in,
    left_out: all.size - counted.size,
    spells: counted,
  }
}

// The time from which "Within" runs.
pub fn Assessment.start_of_period(self) -> ClockTime? {
  first = @points.get(spells.first_judged(@points))?.clock()
  clock = @came_in else return first
  max(clock, first else clock)
}

// What's said under the decision, if there's a time for the stock.
pub fn Assessment.note(self) -> Text? {
  claim match @came_in {
    none => result is none
    some(clock) => if @points.get(spells.first_judged(@points))?.clock() is some(first)
        and clock < first {
      result
        == "Stock came in {words.moment(clock)}. Nothing before {words.moment(first)} is judged."
    } else {
      result
        == "Stock came in {words.moment(clock)}. Earlier spells left out: {@left_out.with_commas()}."
    }
  }

  came_in = try @came_in
  opening = "Stock came in {words.moment(came_in)}."
  if @start_of_period() is some(start) and start > came_in {
    return "{opening} Nothing before {words.moment(start)} is judged."
  }

  "{opening} Earlier spells left out: {@left_out.with_commas()}."
}
