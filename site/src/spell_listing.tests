import ./dump_helpers { TestDump, at, dump_of, evening, full_reading, two_spells }
import ./examples { Example }
import ./record { ClockTime }
import ./report
import ./timeline

// The lines that follow the heading of the report's list of spells.
fn listed(
  built: TestDump,
  allowance: Allowance = 30,
  limit: Int = -180,
  came_in: ClockTime? = none,
) -> List<Text> {
  dump = built.log()
  said = report.text(
    report.Origin { title: "", is_altered: false },
    dump,
    timeline.build(dump.points, limit),
    Assessment(dump.points, limit, allowance, came_in),
  )
  list = said.cut_text("\n\nSpells, from oldest to newest:\n").1 else return []
  expect not list.is_blank()
  list.lines().map(line => Text(line))
}

test "the door left ajar has four spells, and its long incident is one of them" {
  expect listed(dump_of(Example.door_ajar.bytes())) == [
    "1. Within. 7 Jan 2027, 11:50 to 12:05. At least 5 min, at most 15 min. Up to −17.2 °C. See address 0378.",
    "2. Possibly over. 7 Jan 2027, 14:00 to 15:00. At least 0 min, at most 1 h. No warm reading. See address 0448.",
    "3. Over. 7 Jan 2027, 21:10 to 23:20. At least 1 h 20 min, at most 2 h 10 min. Up to −8.2 °C. See address 0788.",
    "4. Possibly over. 8 Jan 2027, 01:20 to 1 Jan 2020, 00:10. At least 5 min, with no upper bound. Up to −17.1 °C. See address 00B0.",
  ]
}

test "a spell links to the oldest of its warmest readings, and there's no list without a spell" {
  expect listed(evening("..WWWWW.....")) == [
    "1. Within. 7 Jan 2027, 20:05 to 20:35. At least 20 min, at most 30 min. Up to −10.0 °C. See address 0010.",
  ]
  expect listed(evening("..WWWWW....."), limit: -100) == []
}

test "a cold reading parts two warm spells, or two damaged ones" {
  expect listed(evening(".WWW=WWW.")) == [
    "1. Within. 7 Jan 2027, 20:00 to 20:20. At least 10 min, at most 20 min. Up to −10.0 °C. See address 0008.",
    "2. Within. 7 Jan 2027, 20:20 to 20:40. At least 10 min, at most 20 min. Up to −10.0 °C. See address 0028.",
  ]
  expect listed(evening("..x.x.."), allowance: 10) == [
    "1. Within. 7 Jan 2027, 20:05 to 20:15. At least 0 min, at most 10 min. No warm reading. See address 0010.",
    "2. Within. 7 Jan 2027, 20:15 to 20:25. At least 0 min, at most 10 min. No warm reading. See address 0020.",
  ]
  expect listed(evening("..xWx.."), allowance: 10) == [
    "1. Possibly over. 7 Jan 2027, 20:05 to 20:25. At least 0 min, at most 20 min. Up to −10.0 °C. See address 0018.",
  ]
}

test "a spell at either end of the log is listed with no upper bound" {
  expect listed(evening("W......W"), allowance: 1440) == [
    "1. Possibly over. 7 Jan 2027, 20:00 to 20:05. At least 0 min, with no upper bound. Up to −10.0 °C. See address 0000.",
    "2. Possibly over. 7 Jan 2027, 20:30 to 20:35. At least 0 min, with no upper bound. Up to −10.0 °C. See address 0038.",
  ]
  expect listed(evening("..xx")) == [
    "1. Possibly over. 7 Jan 2027, 20:05 to ?. At least 0 min, with no upper bound. No warm reading. See address 0010.",
  ]
}

test "the opening changes are a spell only if they're damaged" {
  expect listed(evening("cccccccc....")) == []
  expect listed(evening("cccxcccc....")) == [
    "1. Possibly over. 7 Jan 2027, 20:00 to 20:40. At least 0 min, with no upper bound. No warm reading. See address 0000.",
  ]
}

test "a power cut has an upper bound only if the clock was kept" {
  expect listed(evening("..").then(at(20, 30), "R").then(at(20, 30), "..")) == [
    "1. Within. 7 Jan 2027, 20:05 to 20:30. At least 0 min, at most 25 min. No warm reading. See address 0010.",
  ]

  expect listed(evening("..").then(0, "L").then(0, ".."), allowance: 1440) == [
    "1. Possibly over. 7 Jan 2027, 20:05 to 1 Jan 2020, 00:00. At least 0 min, with no upper bound. No warm reading. See address 0010.",
  ]
}

test "a spell in which every record is a cold reading links to its last" {
  expect listed(TestDump { slots: [full_reading(0), full_reading(3, temperature: -210)] }) == [
    "1. Within. 7 Jan 2027, 20:00 to 20:15. At least 0 min, at most 15 min. No warm reading. See address 0008.",
  ]
}

test "the spells that count against the stock are numbered from 1, and are otherwise the same" {
  expect listed(two_spells(), came_in: at(21, 4)) == listed(two_spells())
  expect listed(two_spells(), came_in: at(21, 5)) == [
    "1. Within. 7 Jan 2027, 21:35 to 21:55. At least 10 min, at most 20 min. Up to −10.0 °C. See address 00A0.",
  ]
  expect listed(two_spells(), came_in: at(21, 57)) == []
}
