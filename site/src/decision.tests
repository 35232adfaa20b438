import ./dump_helpers {
  TestDump, at, dump_of, evening, log_of, on_25_october, starting_at, two_spells,
}
import ./examples { Example }
import ./harm_helpers { Harm, harmed }
import ./record { Counter }
import ./room_helpers { Happening, Limit, SlotCount, real_warm_run, run, without_clock_moves }
import ./spells

fn said(
  dump: TestDump,
  allowance: Allowance = 30,
  limit: Int = -180,
  came_in: ClockTime? = none,
) -> Text {
  decide(Assessment(dump.points(), limit, allowance, came_in)).sentence
}

test "the door left ajar is over, unless its whole warm run is allowed" {
  expect said(dump_of(Example.door_ajar.bytes()))
    == "Over the allowance of 30 min: above −18.0 °C for at least 1 h 20 min in a row."
  expect said(dump_of(Example.door_ajar.bytes()), allowance: 80)
    == "Possibly over the allowance of 1 h 20 min, in 2 spells."
}

test "a length has to exceed the allowance, and not just meet it" {
  dump = evening("..WWWWW.....")
  expect said(dump) == "Within the allowance of 30 min, from 7 Jan 2027, 20:00 to 20:55."
  expect said(dump, allowance: 29) == "Possibly over the allowance of 29 min, in 1 spell."
  expect said(dump, allowance: 20) == "Possibly over the allowance of 20 min, in 1 spell."
  expect said(dump, allowance: 19)
    == "Over the allowance of 19 min: above −18.0 °C for at least 20 min in a row."
  expect said(dump, allowance: 19, limit: -100)
    == "Within the allowance of 19 min, from 7 Jan 2027, 20:00 to 20:55."
}

test "the decision gives the greatest at-least, wherever that spell comes" {
  expect said(evening(".WWW.WWWWW.WWWW.x"), allowance: 5)
    == "Over the allowance of 5 min: above −18.0 °C for at least 20 min in a row."
}

test "a cold reading ends a spell, so two short ones don't add up" {
  expect said(evening(".WWW=WWW."))
    == "Within the allowance of 30 min, from 7 Jan 2027, 20:00 to 20:40."
  expect said(evening("..x.x.."), allowance: 10)
    == "Within the allowance of 10 min, from 7 Jan 2027, 20:00 to 20:30."
  expect said(evening("..xWx.."), allowance: 10)
    == "Possibly over the allowance of 10 min, in 1 spell."
}

test "a log that begins or ends warm is possibly over any allowance" {
  expect said(evening("W......W"), allowance: 1440)
    == "Possibly over the allowance of 24 h, in 2 spells."
}

test "the period that's named leaves out the opening changes" {
  expect said(evening("cccccccc...."))
    == "Within the allowance of 30 min, from 7 Jan 2027, 20:40 to 20:55."
  expect said(evening("cccxcccc....")) == "Possibly over the allowance of 30 min, in 1 spell."
}

test "less than a minute is too little to judge, unless there's a spell in doubt" {
  too_few = Decision { judgment: none, sentence: "There are too few records to judge." }
  same_minute = evening(".").then_record(at(20, 0), :door(100, true)).then(at(20, 0), ".")
  for dump in [evening(""), evening("."), evening("cc."), same_minute] {
    expect decide(Assessment(dump.points(), -180, 30, none)) == too_few
  }

  expect said(evening(".").then(at(20, 1), "."))
    == "Within the allowance of 30 min, from 7 Jan 2027, 20:00 to 20:01."
  for lone in ["W", "x", "c"] {
    expect said(evening(lone)) == "Possibly over the allowance of 30 min, in 1 spell."
  }
}

test "a spell that was under way when the stock came in counts whole" {
  over = "Over the allowance of 30 min: above −18.0 °C for at least 50 min in a row."
  expect said(two_spells()) == over and said(two_spells(), came_in: at(21, 4)) == over
  expect said(two_spells(), came_in: at(21, 5))
    == "Within the allowance of 30 min, from 7 Jan 2027, 21:05 to 22:55."
  expect said(two_spells(), allowance: 15, came_in: at(21, 54))
    == "Possibly over the allowance of 15 min, in 1 spell."
}

test "the period runs from the stock's time, and has to last a minute" {
  expect said(two_spells(), came_in: at(21, 57))
    == "Within the allowance of 30 min, from 7 Jan 2027, 21:57 to 22:55."
  expect said(two_spells(), came_in: at(22, 54))
    == "Within the allowance of 30 min, from 7 Jan 2027, 22:54 to 22:55."
  for late in [at(22, 55), at(9, 0) + 24 * 60] {
    expect said(two_spells(), came_in: late) == "There are too few records to judge."
  }

  expect said(evening("..xx"), came_in: at(23, 0))
    == "Possibly over the allowance of 30 min, in 1 spell."
}

test "unknown time before the stock came in is left out too" {
  dump = evening("..xxxxxxxx..............")
  expect said(dump, came_in: at(20, 49)) == "Possibly over the allowance of 30 min, in 1 spell."
  expect said(dump, came_in: at(20, 50))
    == "Within the allowance of 30 min, from 7 Jan 2027, 20:50 to 21:55."

  damaged_start = evening("x....").then_blank(1)
  expect said(damaged_start, came_in: at(20, 5))
    == "Within the allowance of 30 min, from 7 Jan 2027, 20:05 to 20:20."
}

test "the period never takes in the opening changes, however early the stock came in" {
  expect said(evening("cccccccc...."), came_in: each(at(19, 0), at(20, 39)))
    == "Within the allowance of 30 min, from 7 Jan 2027, 20:40 to 20:55."
}

test "a clock that goes back can't hide a spell from the stock that was there" {
  // The stock comes in at 21:30. The clock then goes back to 20:00, and the room is warm until
  // 21:00.
  dump = evening(".".repeat(24)).then(at(20, 0), "..WWWWWWWWWW" + ".".repeat(24))
  expect said(dump, came_in: at(21, 30))
    == "Over the allowance of 30 min: above −18.0 °C for at least 45 min in a row."
  expect said(dump, came_in: at(22, 0))
    == "Within the allowance of 30 min, from 7 Jan 2027, 22:00 to 22:55."
}

test "stock that came in while the clock stood still may have been there for all of it" {
  dump = evening(".").then_stopped(at(20, 5), ".WWW.").then(at(20, 10), "...")
  expect said(dump, came_in: each(at(20, 4), at(20, 5)))
    == "Possibly over the allowance of 30 min, in 1 spell."
  expect said(dump, came_in: at(20, 6))
    == "Within the allowance of 30 min, from 7 Jan 2027, 20:06 to 20:20."
}

// The decision, and the end of the note.
fn said_and_left_out(dump: TestDump, came_in: ClockTime) -> (Text, Text) {
  note = Assessment(dump.points(), -180, 30, came_in).note() else panic("there's no note")
  (_, count) = note.cut_text("left out: ")
  (said(dump, came_in: came_in), count else panic("the note has no count"))
}

const over_for_40 = "Over the allowance of 30 min: above −18.0 °C for at least 40 min in a row."

test "a spell counts if the clock went back in a power cut before it, which may be damaged" {
  cut = starting_at(on_25_october(1, 30), "...").then(on_25_october(1, 5), each("R", "x"))
  dump = cut.then(on_25_october(1, 5), "WWWWWWWWW....")
  expect said_and_left_out(dump, on_25_october(1, 50)) == (over_for_40, "0.")
}

test "a clock that goes back with no restart or damage still lets a spell be left out" {
  expect said_and_left_out(dump_of(Example.clocks_go_back.bytes()), on_25_october(3, 0))
    == ("Possibly over the allowance of 30 min, in 1 spell.", "1.")
}

test "a spell after a lost clock counts, whatever came before the restart" {
  lost = starting_at(30, each("", ".")).then(0, "L")
  expect said_and_left_out(lost.then(0, "WWWWWWWWW."), at(21, 5)) == (over_for_40, "0.")
}

test "a spell after a lost clock is left out once that's set, no later than the stock's time" {
  lost = starting_at(0, "L").then(0, "WWWWWWWWW.")
  dump = lost.then(at(20, 0), ".".repeat(24))
  expect said_and_left_out(dump, at(21, 5))
    == ("Within the allowance of 30 min, from 7 Jan 2027, 21:05 to 21:55.", "2.")
  expect said_and_left_out(dump, at(19, 59)) == (over_for_40, "0.")
}

test "the door left ajar keeps the spell in which its clock was lost" {
  expect said(dump_of(Example.door_ajar.bytes()), came_in: each(at(23, 20), at(9, 0) + 24 * 60))
    == "Possibly over the allowance of 30 min, in 1 spell."
}

test "over and within are true of the room, however its memory is damaged" (
  slot_count: SlotCount,
  counter: Counter,
  drawn: List<Happening>,
  limit: Limit,
  harms: List<Harm>,
) {
  (written, facts) = run(slot_count, counter, without_clock_moves(drawn))
  for harm_count in [0, 1, 2, harms.size] {
    log = log_of(harmed(written, facts, harms[..min(harm_count, harms.size)]))
    judged = log.points[spells.first_judged(log.points)..]
      .filter(point => point.slot is :intact(_))
      .filter_map(point => facts.find_where(fact => fact.bytes == log.bytes_at(point.position)))
    if judged.is_empty() { continue }
    (at_least, at_most) = real_warm_run(facts[judged[0]..=judged[judged.size - 1]], limit)

    // These are the allowances at which a mistake would show first.
    if Allowance.of(max(at_least, 1)) is some(enough) {
      expect decide(Assessment(log.points, limit, enough, none)).judgment != some(:over)
    }

    if Allowance.of(min(at_most - 1, 1440)) is some(too_little) {
      expect decide(Assessment(log.points, limit, too_little, none)).judgment != some(:within)
    }
  }
}
