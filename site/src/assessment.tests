import ./dump_helpers { TestDump, at, evening, two_spells }

fn note_for(dump: TestDump, came_in: ClockTime) -> Text? {
  Assessment(dump.points(), -180, 30, came_in).note()
}

test "the note counts the spells that are left out" {
  (came_in, time_of_day, count) = each(
    (at(20, 0), "20:00", 0),
    (at(21, 4), "21:04", 0),
    (at(21, 5), "21:05", 1),
    (at(21, 57), "21:57", 2),
    (at(22, 55), "22:55", 2),
  )

  expect note_for(two_spells(), came_in)
    == "Stock came in 7 Jan 2027, {time_of_day}. Earlier spells left out: {count}."
}

test "the note says where judging starts, if that's known to be after the stock came in" {
  expect note_for(evening("cccccccc...."), at(20, 39))
    == "Stock came in 7 Jan 2027, 20:39. Nothing before 7 Jan 2027, 20:40 is judged."

  for dump in [evening("x....").then_blank(1), TestDump {}.then_blank(1)] {
    expect note_for(dump, at(19, 0))
      == "Stock came in 7 Jan 2027, 19:00. Earlier spells left out: 0."
  }
}
