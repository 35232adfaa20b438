import ./dump_helpers { log_of }
import ./helpers { broken, intact, points_of }
import ./logger { Logger }
import ./record { Counter, Slot }
import ./room_helpers { Happening, run }
import ./step_helpers { Wait }
import ./timeline

fn said(slots: [Slot]) -> (Text, Text) {
  points = points_of(slots)
  timeline = timeline.build(points, -180)
  (headline(points, timeline), caveat(points, timeline))
}

test "a log that's all known and cold gets the all-clear" {
  expect said([intact(1, 0, :full(-200)), intact(2, 5, :change(20))])
    == (
      "At or below −18.0 °C for all 5 min",
      "Every minute from the oldest record to the newest is accounted for.",
    )
}

test "any unknown stretch withholds the all-clear, however short" {
  expect said([
    intact(1, 60, :full(-200)), intact(2, 65, :door(0, true)), intact(4, 65, :full(-200)),
  ])
    == (
      "No reading above −18.0 °C, but the log is incomplete",
      "The temperature is unknown for less than a minute. The room may have been warm then.",
    )
}

test "a warm reading is reported even if no time can be put to it" {
  expect said([intact(1, 0, :full(-200)), broken, intact(3, 10, :full(-100)), broken])
    == (
      "Above −18.0 °C for a time that can’t be measured",
      "The temperature is unknown for 10 min, plus 1 gap of unknown length. The room may have been warm then.",
    )
}

test "a log with no full reading has no temperature" {
  expect said([intact(1, 0, :change(1)), intact(2, 5, :change(1))]).0
    == "No temperature can be recovered"
}

test "one cold reading isn't an all-clear" {
  expect said([intact(1, 0, :full(-200))])
    == (
      "No reading above −18.0 °C, but the log is incomplete",
      "There are too few records to measure any time.",
    )
}

test "gaps that can't be timed are counted, with no minutes put to them" {
  expect said([intact(1, 60, :full(-200)), intact(2, 0, :change(0)), intact(3, 90, :change(0))]).1
    == "The temperature is unknown for 2 gaps of unknown length. The room may have been warm then."
}

test "cold readings that are all in one minute aren't an all-clear" {
  incomplete = "No reading above −18.0 °C, but the log is incomplete"
  expect said([intact(1, 7, :full(-200)), intact(2, 7, :door(0, true))])
    == (incomplete, "There are too few records to measure any time.")
  expect said([intact(1, 7, :full(-200)), intact(2, 7, :change(0))])
    == (
      incomplete,
      "The temperature is unknown for 1 gap of unknown length. The room may have been warm then.",
    )
}

test "a cold night that fits in the memory gets the all-clear, for all of its length" (
  counter: Counter,
  waits: List<Wait>,
) {
  // Only a door event can come in the same minute as the reading before it.
  happenings = waits[..min(waits.size, 38)].map(wait => if wait == 0 {
    Happening.door(0, 0, true)
  } else {
    Happening.sample(wait, 0)
  }) + [Happening.door(1, 20, true)]

  (memory, facts) = run(40, counter, happenings)
  log = log_of(memory)
  timeline = timeline.build(log.points, -180)
  expect finding(log.points, timeline) == :cold
  expect timeline.totals.cold == facts[facts.size - 1].minute
}

test "blanking the warm end of a log doesn't earn it the all-clear" {
  // The small ring wraps, and loses its newest record. The large one loses its oldest.
  (slot_count, warm_sample) = each((4, 5), (8, 0))
  var logger = Logger(slot_count, 0, 3_000_000)
  for sample in 0..6 {
    // Swings this large are written in full, so all the records that are left can be read.
    logger.sample(if sample == warm_sample { 50 } else { -200 - sample % 2 * 150 })
    logger.clock += 5
  }

  var memory = copy logger.memory
  start = warm_sample % slot_count * 8
  memory[start..start + 8].fill(0xFF)
  log = log_of(memory)
  expect finding(log.points, timeline.build(log.points, -180)) == :uncertain
}
