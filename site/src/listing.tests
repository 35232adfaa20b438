import ./helpers { broken, intact, points_of }
import ./hex
import ./record { Slot }

fn listed(slots: [Slot]) -> List<Text> {
  points = points_of(slots)
  stretch_rows(points, timeline.build(points, -180))
    .map(row => "{row.finding} | {row.period} | {row.length} | {hex.slot_address(row.position)}")
}

test "missing records and a clock's jump link to the record that shows them" {
  expect listed([
    intact(1, 0, :full(-200)),
    intact(4, 12, :change(0)),
    intact(5, 17, :full(-200)),
    intact(6, 77, :change(0)),
  ])
    == [
      "Unknown: missing records | 1 Jan 2020, 00:00 to 00:17 | 17 min | 0008",
      "Unknown: clock jumped | 1 Jan 2020, 00:17 to 01:17 | Can’t be timed | 0018",
    ]
}

test "a warm stretch gives its own peak, and not the log's" {
  expect listed([
    intact(1, 0, :full(-100)),
    intact(2, 5, :full(-200)),
    intact(3, 10, :change(0)),
    intact(4, 12, :change(25)),
    intact(5, 15, :change(-4)),
  ])
    == [
      "Warm: up to −10.0 °C | 1 Jan 2020, 00:00 to 00:05 | 5 min | 0000",
      "Warm: up to −17.5 °C | 1 Jan 2020, 00:10 to 00:15 | 5 min | 0018",
    ]
}

test "damage at either end of the log has no time by the clock" {
  expect listed([broken, intact(2, 5, :full(-200)), intact(3, 10, :change(0)), broken]) == [
    "Unknown: damaged record | ? to 1 Jan 2020, 00:05 | Can’t be timed | 0000",
    "Unknown: damaged record | 1 Jan 2020, 00:10 to ? | Can’t be timed | 0018",
  ]
}

test "lone readings follow the stretch that holds them or leads up to them, oldest first" {
  expect listed([
    broken,
    intact(2, 600, :full(-30)),
    broken,
    intact(4, 610, :full(-20)),
    intact(5, 700, :change(10)),
  ])
    == [
      "Unknown: damaged record | ? to 1 Jan 2020, 10:10 | 10 min or more | 0000",
      "Warm: one reading of −3.0 °C | 1 Jan 2020, 10:00 | Can’t be timed | 0008",
      "Warm: one reading of −2.0 °C | 1 Jan 2020, 10:10 | Can’t be timed | 0018",
      "Unknown: clock jumped | 1 Jan 2020, 10:10 to 11:40 | Can’t be timed | 0020",
      "Warm: one reading of −1.0 °C | 1 Jan 2020, 11:40 | Can’t be timed | 0020",
    ]
}

test "a reading at either end of a warm stretch has no row of its own" {
  expect listed([broken, intact(2, 5, :full(-30)), intact(3, 10, :full(-20)), broken]) == [
    "Unknown: damaged record | ? to 1 Jan 2020, 00:05 | Can’t be timed | 0000",
    "Warm: up to −2.0 °C | 1 Jan 2020, 00:05 to 00:10 | 5 min | 0010",
    "Unknown: damaged record | 1 Jan 2020, 00:10 to ? | Can’t be timed | 0018",
  ]
}

test "a log of one warm reading has no stretch, but has a row" {
  expect listed([intact(1, 0, :full(-179))])
    == ["Warm: one reading of −17.9 °C | 1 Jan 2020, 00:00 | Can’t be timed | 0000"]
}
