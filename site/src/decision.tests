import ./examples { Example }
import ./helpers { evening, full_reading, points_in, record_at }

fn said(slots: [List<u8>], allowance: Allowance = 30, limit: Int = -180) -> Text {
  decide(points_in(slots), limit, allowance).sentence
}

test "the door left ajar is over, unless its whole warm run is allowed" {
  expect said([Example.door_ajar.bytes()])
    == "Over the allowance of 30 min: above −18.0 °C for at least 1 h 20 min in a row."
  expect said([Example.door_ajar.bytes()], allowance: 80)
    == "Possibly over the allowance of 1 h 20 min, in 2 spells."
}

test "a length has to exceed the allowance, and not just meet it" {
  slots = evening("..WWWWW.....")
  expect said(slots) == "Within the allowance of 30 min, from 7 Jan 2027, 20:00 to 20:55."
  expect said(slots, allowance: 29) == "Possibly over the allowance of 29 min, in 1 spell."
  expect said(slots, allowance: 20) == "Possibly over the allowance of 20 min, in 1 spell."
  expect said(slots, allowance: 19)
    == "Over the allowance of 19 min: above −18.0 °C for at least 20 min in a row."
  expect said(slots, allowance: 19, limit: -100)
    == "Within the allowance of 19 min, from 7 Jan 2027, 20:00 to 20:55."
}

test "the decision gives the greatest at-least, wherever that spell comes" {
  expect said(evening(".WWW.WWWWW.WWWW.x"), allowance: 5)
    == "Over the allowance of 5 min: above −18.0 °C for at least 20 min in a row."
}

test "a cold reading ends a spell, so two short ones don't add up" {
  expect said(evening(".WWW=WWW."))
    == "Within the allowance of 30 min, from 7 Jan 2027, 20:00 to 20:40."
  expect said(evening("..x.x.."), allowance: 10)
    == "Within the allowance of 10 min, from 7 Jan 2027, 20:00 to 20:30."
  expect said(evening("..xWx.."), allowance: 10)
    == "Possibly over the allowance of 10 min, in 1 spell."
}

test "a log that begins or ends warm is possibly over any allowance" {
  expect said(evening("W......W"), allowance: 1440)
    == "Possibly over the allowance of 24 h, in 2 spells."
}

test "the period that's named leaves out the opening changes" {
  expect said(evening("cccccccc...."))
    == "Within the allowance of 30 min, from 7 Jan 2027, 20:40 to 20:55."
  expect said(evening("cccxcccc....")) == "Possibly over the allowance of 30 min, in 1 spell."
}

test "less than a minute is too little to judge, unless there's a spell in doubt" {
  too_few = Decision { judgment: none, sentence: "There are too few records to judge." }
  same_minute: List<List<u8>> = [
    full_reading(0), record_at(1, 0, :full(-100)), record_at(2, 0, :full(-200)),
  ]
  for slots in [evening(""), evening("."), evening("cc."), same_minute] {
    expect decide(points_in(slots), -180, 30) == too_few
  }

  expect said([full_reading(0), record_at(1, 1, :full(-200))])
    == "Within the allowance of 30 min, from 7 Jan 2027, 20:00 to 20:01."
  for lone in ["W", "x", "c"] {
    expect said(evening(lone)) == "Possibly over the allowance of 30 min, in 1 spell."
  }
}
