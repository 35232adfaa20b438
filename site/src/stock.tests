import ./assessment { Allowance, Assessment }
import ./decision
import ./dump_helpers { TestDump, at, evening, log_of, starting_at, two_spells }
import ./harm_helpers { Harm, harmed }
import ./helpers { broken, intact, points_of }
import ./record { Counter, Slot }
import ./room_helpers {
  Happening, Limit, SlotCount, real_warm_run, record_numbers, run, without_clock_moves,
}
import ./spells
import ./step_helpers { Step, every_short_log, slots_after }

fn counted_in(points: [Point], came_in: ClockTime?) -> List<Spell> {
  counted_spells(spells.find(points, -180), points, came_in)
}

// The record at which each spell that counts ends.
fn ends(dump: TestDump, came_in: ClockTime?) -> List<Size> {
  counted_in(dump.points(), came_in).map(spell => spell.to)
}

test "a spell is left out from the minute at which it ends" {
  expect ends(two_spells(), none) == [13, 23] and ends(two_spells(), at(19, 0)) == [13, 23]
  expect ends(two_spells(), at(21, 4)) == [13, 23]
  expect ends(two_spells(), at(21, 5)) == [23]
  expect ends(two_spells(), at(21, 55)) == []
}

test "a spell that reaches the newest record is left out only if that record has a time" {
  expect ends(evening("..WW"), at(20, 14)) == [3] and ends(evening("..WW"), at(20, 15)) == []
  expect ends(evening("..Wx"), at(23, 0)) == [3]
}

test "if the clock showed the stock's time twice, the first one counts" {
  // The clock reaches 20:55, and goes back to 20:00. The spells end at 20:10, 20:00 and 20:25.
  dump = evening(".W..........").then(at(20, 0), "..WWW...........")
  expect ends(dump, at(20, 9)) == [2, 12, 17]
  expect ends(dump, at(20, 30)) == [12, 17]

  // It could have gone back at any time up to 21:00, when the next record was due.
  expect ends(dump, at(20, 59)) == [12, 17]
  expect ends(dump, at(21, 0)) == []
}

test "damage can hide the first time that the clock showed the stock's time" {
  dump = evening("......xxxxxx").then(at(20, 0), "..WWW...........")
  expect ends(dump, at(20, 59)) == [12, 17] and ends(dump, at(21, 0)) == [12, 17]

  // Though it's then set forward, it could first have run on to 21:00.
  set_forward = TestDump { slots: dump.slots[..18] }.then(at(20, 50), ".")
  expect ends(set_forward, at(20, 59)) == [12, 17, 18] and ends(set_forward, at(21, 0)) == []
}

test "spells by a lost clock count until it has been set again, before the stock came in" {
  lost = evening(".W..").then(0, each("L..WW..", "x..WW.."))
  expect ends(lost, at(20, 10)) == [5, 9] and ends(lost, at(23, 0)) == [5, 9]

  set_again = lost.then(at(22, 0), "....")
  expect ends(set_again, at(21, 59)) == [5, 9, 11] and ends(set_again, at(22, 0)) == []
}

test "after the clock goes back in a cut, spells count until a jump ahead that makes a gap" {
  // The spells end at the first reading after the cut, and at the one after the warm reading.
  doubted = evening("....").then(at(19, 0), each("R.W.", "x.W."))
  expect ends(doubted, at(23, 0)) == [5, 7]

  // Neither catching up nor a power cut that's timed sets the clock forward.
  expect ends(doubted.then(at(19, 20), ".".repeat(24)), at(23, 0)) == [5, 7]
  expect ends(doubted.then(at(22, 0), "R."), at(23, 0)) == [5, 7, 9]

  set_forward = doubted.then(at(22, 0), ".W.")
  expect ends(set_forward, at(21, 59)) == [5, 7, 8, 10]
  expect ends(set_forward, at(22, 0)) == [10] and ends(set_forward, at(22, 10)) == []

  // A second cut brings the doubt back, but only for the spells from then on.
  expect ends(set_forward.then(at(21, 0), "R."), at(23, 0)) == [12]
}

test "a gap isn't a setting forward unless the clock jumps ahead" {
  // The clock is so near zero that the damage may have lost it again, and then it stops.
  dump = starting_at(0, "L").then(0, "x.").then_stopped(5, ".")
  expect ends(dump, at(23, 0)) == [2, 3]
}

test "a lost clock that's set forward still has to get back to where it was" {
  dump = evening("....").then(0, "L.").then(at(19, 0), "..")
  expect ends(dump, at(23, 0)) == [5, 6]
  expect ends(dump.then(at(19, 10), ".".repeat(14)), at(23, 0)) == []
}

test "a spell counts if the stock could have come in among the opening changes" {
  dump = evening("cccccccc").then(at(20, 0), ".W..........")
  expect ends(dump, at(20, 20)) == [10] and ends(dump, at(20, 40)) == []
}

// The times at which an answer could change.
fn times_to_try(points: [Point]) -> List<ClockTime> {
  points
    .filter_map(point => point.clock())
    .flat_map(clock => [clock - 1, clock, clock + 1, clock + 5])
    .filter_map(clock => ClockTime.of(clock))
}

// Whether two of these records in a row are readings from that very minute.
fn has_stop_at(points: [Point], clock: ClockTime) -> Bool {
  are_at_clock = points
    .filter_map(point => point.slot.record())
    .map(found => found.clock == clock and found.event is :full(_) | :change(_))
  for i in 1..are_at_clock.size {
    if are_at_clock[i - 1] and are_at_clock[i] { return true }
  }

  false
}

// A spell counts if it ends after the stock's time or has no end time, or if the clock stood still
// at the stock's time before it ended.
fn expect_end_times_to_decide(steps: [Step]) {
  points = points_of(slots_after(steps.filter(step => match step {
    :trouble(:move_clock(minutes)) => minutes >= 0
    else => step is not :trouble(:restart(_, true))
  })))

  found = spells.find(points, -180)
  for came_in in times_to_try(points) {
    expect counted_spells(found, points, came_in) == found.filter(
      spell => has_stop_at(points[..=spell.to], came_in)
        or not (points[spell.to].clock() is some(end) and end <= came_in)
    )
  }
}

test "if the clock never goes back, a spell's end time decides" (steps: List<Step>) {
  expect_end_times_to_decide(steps)
}

test "a spell's end time decides in every short log whose clock never goes back" {
  set_time_limit(120s)
  for steps in every_short_log() { expect_end_times_to_decide(steps) }
}

test "whatever the clock does, a spell that ends after the stock really came in counts" (
  steps: List<Step>,
) {
  points = points_of(slots_after(steps))
  found = spells.find(points, -180)
  for arrival, point in points {
    came_in = point.clock() else continue
    counted = counted_spells(found, points, came_in)
    for spell in found.filter(it => it.to > arrival) {
      is_same_minute = points[arrival..=spell.to].all(it => (it.clock() else came_in) == came_in)
      expect counted.has(spell) or is_same_minute
    }
  }
}

test "stock can come in at any time in a power cut over which the clock goes back" (
  steps: List<Step>,
  minutes_off: u8,
) {
  // The power fails at the last of these records, and nobody sets the clock forward after it.
  before = slots_after(steps.filter(step => step is not :trouble(_)) + [Step.reading(5, 0)])
  last = before[before.size - 1].record() else panic("it's a reading")
  counters = [1, 2, 3].map(step => (last.counter + step) % 4096)
  restart = each(intact(counters[0], 900, :restart(false)), broken, Slot.erased)
  after = [intact(counters[1], 900, :full(-100)), intact(counters[2], 905, :full(-200))]

  points = points_of(before + [restart] + after)
  expect counted_in(points, last.clock + minutes_off).last()?.to == points.size - 1
}

test "within is true of the room since the stock came in, though the clock may be lost" (
  slot_count: SlotCount,
  counter: Counter,
  drawn: List<Happening>,
  limit: Limit,
  harms: List<Harm>,
) {
  (written, facts) = run(slot_count, counter, without_clock_moves(drawn))
  for harm_count in [0, 1, harms.size] {
    log = log_of(harmed(written, facts, harms[..min(harm_count, harms.size)]))
    number = record_numbers(log, facts)
    last_intact = log.points.find_last_where(point => point.slot is :intact(_)) else continue
    newest = number[last_intact] else panic("damaged")

    // The stock comes in just as one of the judged records is written.
    for index in spells.first_judged(log.points)..log.points.size {
      (some(came_in), some(arrival)) = (log.points[index].clock(), number[index]) else continue
      (_, at_most) = real_warm_run(facts[arrival..=newest], limit)
      if Allowance.of(min(at_most - 1, 1440)) is some(too_little) {
        expect decision.decide(Assessment(log.points, limit, too_little, came_in)).judgment
          != some(:within)
      }
    }
  }
}
