import ./helpers { broken, intact, points_of }

fn readings_of(slots: [Slot]) -> List<Reading> { points_of(slots).map(point => point.reading) }

test "changes and door events add up from a full reading, across a rollover" {
  slots = [
    intact(4094, 0, :full(-200)), intact(4095, 5, :change(3)), intact(0, 7, :door(-10, true)),
  ]
  expect readings_of(slots) == [:known(-200, 0), :known(-197, 0), :known(-207, 0)]
}

test "changes whose full reading was overwritten give no temperature" {
  slots = [intact(1, 0, :change(3)), intact(2, 5, :change(3)), intact(3, 10, :full(-190))]
  expect readings_of(slots) == [:lost(:no_start), :lost(:no_start), :known(-190, 2)]
}

test "damage breaks the chain until a full reading, even if no counter is skipped" {
  slots = [
    intact(1, 0, :full(-200)),
    broken,
    intact(2, 5, :change(1)),
    intact(3, 10, :door(1, false)),
    intact(4, 15, :full(-150)),
    intact(5, 20, :change(1)),
  ]

  lost = Reading.lost(:damage)
  expect readings_of(slots) == [:known(-200, 0), lost, lost, lost, :known(-150, 4), :known(-149, 4)]
}

test "a skipped counter breaks the chain" {
  slots = [intact(1, 0, :full(-200)), intact(3, 5, :change(1))]
  expect readings_of(slots) == [:known(-200, 0), :lost(:missing_records)]
}

test "a restart breaks the chain" {
  slots = [intact(1, 0, :full(-200)), intact(2, 5, :restart(false)), intact(3, 6, :change(1))]
  expect readings_of(slots) == [:known(-200, 0), :lost(:restart), :lost(:restart)]
}

test "a clock that jumps back doesn't break the chain" {
  slots = [intact(1, 600, :full(-200)), intact(2, 545, :change(1))]
  expect readings_of(slots) == [:known(-200, 0), :known(-199, 0)]
}
