import ./helpers { broken, intact, points_of }
import ./record { Slot }

fn said(slots: [Slot]) -> (Text, Text) {
  points = points_of(slots)
  timeline = timeline.build(points, -180)
  (headline(points, timeline), caveat(points, timeline))
}

test "a log that's all known and cold gets the all-clear" {
  expect said([intact(1, 0, :full(-200)), intact(2, 5, :change(20))])
    == (
      "At or below −18.0 °C for all 5 min",
      "Every minute from the oldest record to the newest is accounted for.",
    )
}

test "any unknown stretch withholds the all-clear, however short" {
  expect said([
    intact(1, 60, :full(-200)), intact(2, 65, :door(0, true)), intact(4, 65, :full(-200)),
  ])
    == (
      "No reading above −18.0 °C, but the log is incomplete",
      "The temperature is unknown for less than a minute. The room may have been warm then.",
    )
}

test "a warm reading is reported even if no time can be put to it" {
  expect said([intact(1, 0, :full(-200)), broken, intact(3, 10, :full(-100)), broken])
    == (
      "Above −18.0 °C for a time that can’t be measured",
      "The temperature is unknown for 10 min, plus 1 gap of unknown length. The room may have been warm then.",
    )
}

test "a log with no full reading has no temperature" {
  expect said([intact(1, 0, :change(1)), intact(2, 5, :change(1))]).0
    == "No temperature can be recovered"
}

test "one cold reading isn't an all-clear" {
  expect said([intact(1, 0, :full(-200))])
    == (
      "No reading above −18.0 °C, but the log is incomplete",
      "There are too few records to measure any time.",
    )
}

test "gaps that can't be timed are counted, with no minutes put to them" {
  expect said([intact(1, 60, :full(-200)), intact(2, 0, :change(0)), intact(3, 90, :change(0))]).1
    == "The temperature is unknown for 2 gaps of unknown length. The room may have been warm then."
}

test "cold readings that are all in one minute aren't an all-clear" {
  incomplete = "No reading above −18.0 °C, but the log is incomplete"
  expect said([intact(1, 7, :full(-200)), intact(2, 7, :door(0, true))])
    == (incomplete, "There are too few records to measure any time.")
  expect said([intact(1, 7, :full(-200)), intact(2, 7, :change(0))])
    == (
      incomplete,
      "The temperature is unknown for 1 gap of unknown length. The room may have been warm then.",
    )
}
