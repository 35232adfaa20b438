import ./decision
import ./dump_helpers {
  TestDump, cold_records, cold_ring, dump_of, full_reading, log_of, with_wrong_check,
}
import ./experiment
import ./logger { Logger }
import ./record { Counter }
import ./report
import ./spells
import ./timeline
import ./verdict
import ./words

type Wait = Int where 0 <= it <= 5
type Drift = Int where -40 <= it <= 40
type Limit = Int where -260 <= it <= -140
type SlotCount = Int where 2 <= it <= 40
type AnySlotCount = Int where 1 <= it <= 2048
type Offset = Int where 0 <= it < 8

type Step =
  | sample(Wait, Drift)
  | door(Wait, Drift, is_open: Bool)
  | power_cut(minutes: u8, is_clock_lost: Bool)
  | move_clock(minutes: i8)

// A place is taken modulo the number of slots. A stale slot has kept its record from the lap
// before.
type Harm =
  | wrong_byte(place: u8, Offset, mask: u8)
  | blanked(place: u8)
  | zeroed(place: u8)
  | stale(place: u8)
  | copied(from: u8, to: u8)
  | swapped(one: u8, other: u8)
  | cut_short(byte_count: u8)

// What really happened when a record was written. `minute` is true time, and not the logger's.
data Fact {
  bytes: List<u8>,
  minute: Int,
  temperature: Int,
  is_restart: Bool,
  is_after_clock_move: Bool,
}

// Runs a logger, and returns its memory with the facts about every record that it ever wrote.
fn run(slot_count: SlotCount, counter: Counter, steps: [Step]) -> (List<u8>, List<Fact>) {
  var logger = Logger(slot_count, counter, 3_000_000)
  var facts = List<Fact>(), minute = 0, temperature = -200, is_after_clock_move = false
  for step in [Step.sample(0, 0)] + steps {
    (wait, drift) = match step {
      :sample(wait, drift) | :door(wait, drift, _) => (wait, drift)
      :power_cut(minutes, _) => (Int(minutes), 0)
      :move_clock(_) => (0, 0)
    }

    minute += wait
    logger.clock += wait
    temperature = (temperature + drift).clamp(-600, 600)
    match step {
      :sample(_, _) => logger.sample(temperature)
      :door(_, _, is_open) => logger.move_door(is_open, temperature)
      :power_cut(_, is_clock_lost) => logger.restart(is_clock_lost, temperature)
      :move_clock(minutes) => {
        logger.clock = max(logger.clock + minutes, 0)
        is_after_clock_move = true
        continue
      }
    }

    for is_restart in [true, false] {
      if is_restart and step is not :power_cut(_, _) { continue }
      start = facts.size % slot_count * 8
      facts.push(Fact {
        bytes: logger.memory[start..start + 8],
        minute,
        temperature,
        is_restart,
        is_after_clock_move: is_after_clock_move or (is_restart and step is :power_cut(_, true)),
      })
    }

    is_after_clock_move = false
  }

  (logger.memory, facts)
}

fn harmed(memory: [u8], facts: [Fact], harms: [Harm]) -> List<u8> {
  var slots = dump_of(memory).slots, size = memory.size
  count = slots.size
  for harm in harms {
    match harm {
      :blanked(place) => slots[place % count].fill(0xFF)
      :zeroed(place) => slots[place % count].fill(0)
      :stale(place) => {
        lap_before = facts.size - count - 1 - place % count
        if lap_before >= 0 { slots[lap_before % count] = facts[lap_before].bytes }
      }
      :copied(from, to) => slots[to % count] = copy slots[from % count]
      :swapped(one, other) => slots.swap(one % count, other % count)
      :cut_short(byte_count) => size = max(memory.size - byte_count % memory.size, 1)
      :wrong_byte(_, _, _) => continue
    }
  }

  // A slot gets one wrong byte at most, since a check can miss damage to several.
  var hit = Set<Int>()
  for harm in harms {
    :wrong_byte(place, offset, mask) = harm else continue
    if not hit.has(place % count) { slots[place % count][offset] ^= mask }
    hit.add(place % count)
  }

  TestDump { slots }.bytes()[..size]
}

// The records that the rule about stale slots sets aside, found by counting steps one at a time.
fn stale_records(memory: [u8]) -> List<List<u8>> {
  slots = dump_of(memory).slots
  claimed = slots.map(slot => record.decode(slot).record()?.counter)
  counters = claimed.map(own => if claimed.count(other => other == own) == 1 { own } else { none })
  ring = [counters[counters.size - 1]] + counters + [counters[0]]
  var found = List<List<u8>>()
  for position, slot in slots {
    [some(before), some(own), some(after)] = ring[position..position + 3] else continue
    var is_near = false
    for steps in 1 - slots.size..slots.size {
      if (before + 1 + steps).floor_mod(4096) == own { is_near = true }
    }

    if (before + 2) % 4096 == after and not is_near { found.push(slot) }
  }

  found
}

// Which of the logger's records each point is, or none if its bytes aren't any of them.
fn numbers(dump: Log, facts: [Fact]) -> List<Int?> {
  dump.points.map(point => {
    facts.find_where(fact => fact.bytes == dump.bytes_at(point.position)).map(it => Int(it))
  })
}

test "an undamaged memory is read in the order it was written" (
  slot_count: SlotCount,
  counter: Counter,
  steps: List<Step>,
) {
  (memory, facts) = run(slot_count, counter, steps)
  log = log_of(memory)
  kept = min(facts.size, slot_count)
  expect log.points.map(point => Int(point.position))
    == List.filled_by(kept, age => (facts.size - kept + age) % slot_count)
}

test "a sound memory of any size has no damage, wherever it wraps or rolls over" (
  slot_count: AnySlotCount,
  record_count: u16,
) {
  log = cold_ring(slot_count, record_count).log()
  expect log.damaged_count() == 0 and log.points.size == min(slot_count, record_count)
}

test "a damaged memory gives every record that survives once, in the order it was written" (
  slot_count: SlotCount,
  counter: Counter,
  steps: List<Step>,
  harms: List<Harm>,
) {
  (written, facts) = run(slot_count, counter, steps)
  memory = harmed(written, facts, harms)
  log = log_of(memory)
  stale = stale_records(memory)
  survivors = facts
    .map(fact => fact.bytes)
    .filter(bytes => memory.chunks(8).list().count(slot => slot == bytes) == 1)
    .filter(bytes => not stale.has(bytes))

  intact = log.points.filter(point => point.slot is :intact(_))
  expect intact.map(point => log.bytes_at(point.position).list()) == survivors

  // Every slot up to the last that shows signs of use was written once, even if it's blank now.
  slots = memory.chunks(8).list()
  filled = slots.find_last_where(slot => slot.count(byte => byte != 0xFF) > 1) else 0
  expect log.points.size == filled + slots[filled..].count(slot => slot.any(byte => byte != 0xFF))
  expect log.damaged_count() == log.points.size - survivors.size
}

test "a damaged memory never gives a wrong temperature or length, or calls warm time cold" (
  slot_count: SlotCount,
  counter: Counter,
  steps: List<Step>,
  limit: Limit,
  harms: List<Harm>,
) {
  (written, facts) = run(slot_count, counter, steps)

  // Much damage leaves little that's known, so this also tries each smaller amount.
  for harm_count in 0..=min(harms.size, 12) {
    taken = if harm_count == 12 { harms[..] } else { harms[..harm_count] }
    log = log_of(harmed(written, facts, taken))
    number = numbers(log, facts)
    for index, point in log.points {
      if point.temperature() is some(temperature) {
        expect number[index].map(it => facts[it].temperature) == temperature
      }
    }

    timeline = timeline.build(log.points, limit)
    for span in timeline.spans {
      if span.gaps > 0 { continue }
      (from, to) = (number[span.from] else panic("damaged"), number[span.to] else panic("damaged"))

      // A clock that's moved by less than five minutes for each record can't be told from one that
      // wasn't.
      expect span.minutes == facts[to].minute - facts[from].minute
        or facts[from + 1..=to].any(fact => fact.is_after_clock_move)

      if span.state is :unknown(_) { continue }
      expect to == from + 1 and not facts[to].is_restart
      expect (span.state == :cold) == (max(facts[from].temperature, facts[to].temperature) <= limit)
    }

    if verdict.finding(log.points, timeline) == :cold {
      known = number.filter_map(it => it)
      expect facts[known[0]..=known[known.size - 1]].all(
        fact => fact.temperature <= limit and not fact.is_restart
      )
    }
  }
}

test "with a flat battery, every length that's given is the time that really passed" (
  slot_count: SlotCount,
  counter: Counter,
  drawn: List<Step>,
  harms: List<Harm>,
) {
  // Nobody sets the clock, and every power cut loses it.
  steps = ([Step.power_cut(0, true)] + drawn).map(step => match step {
    :power_cut(minutes, _) => Step.power_cut(minutes, true)
    :move_clock(_) => Step.sample(5, 0)
    else => step
  })

  (written, facts) = run(slot_count, counter, steps)
  log = log_of(harmed(written, facts, harms))
  number = numbers(log, facts)
  for span in timeline.build(log.points, -180).spans {
    if span.gaps > 0 { continue }
    (from, to) = (number[span.from] else panic("damaged"), number[span.to] else panic("damaged"))
    expect span.minutes == facts[to].minute - facts[from].minute
  }
}

// The longest that the room was above the limit in a row, as (at least, at most), going by all that
// the logger measured. Nothing is known of the room during a power cut.
fn real_warm_run(facts: [Fact], limit: Int) -> (Int, Int) {
  var at_least = 0, at_most = 0, surely = 0, possibly = 0
  for i in 1..facts.size {
    (before, after) = (facts[i - 1], facts[i])
    (was_warm, is_warm) = (before.temperature > limit, after.temperature > limit)
    minutes = after.minute - before.minute
    surely = if was_warm and is_warm and not after.is_restart { surely + minutes } else { 0 }
    if not was_warm and not before.is_restart { possibly = 0 }
    if was_warm or is_warm or after.is_restart { possibly += minutes }
    (at_least, at_most) = (max(at_least, surely), max(at_most, possibly))
  }

  (at_least, at_most)
}

test "over and within are true of the room, however its memory is damaged" (
  slot_count: SlotCount,
  counter: Counter,
  drawn: List<Step>,
  limit: Limit,
  harms: List<Harm>,
) {
  // Nobody sets the clock, since a small move can't be seen in a dump.
  steps = drawn.map(step => if step is :move_clock(_) { Step.sample(5, 0) } else { step })
  (written, facts) = run(slot_count, counter, steps)
  for harm_count in [0, 1, 2, harms.size] {
    log = log_of(harmed(written, facts, harms[..min(harm_count, harms.size)]))
    judged = log.points[spells.first_judged(log.points)..]
      .filter(point => point.slot is :intact(_))
      .filter_map(point => facts.find_where(fact => fact.bytes == log.bytes_at(point.position)))
    if judged.is_empty() { continue }
    (at_least, at_most) = real_warm_run(facts[judged[0]..=judged[judged.size - 1]], limit)

    // These are the allowances at which a mistake would show first.
    if decision.Allowance.of(max(at_least, 1)) is some(enough) {
      expect decision.decide(log.points, limit, enough, none).judgment != some(:over)
    }

    if decision.Allowance.of(min(at_most - 1, 1440)) is some(too_little) {
      expect decision.decide(log.points, limit, too_little, none).judgment != some(:within)
    }
  }
}

test "within is true of the room since the stock came in, though the clock may be lost" (
  slot_count: SlotCount,
  counter: Counter,
  drawn: List<Step>,
  limit: Limit,
  harms: List<Harm>,
) {
  steps = drawn.map(step => if step is :move_clock(_) { Step.sample(5, 0) } else { step })
  (written, facts) = run(slot_count, counter, steps)
  for harm_count in [0, 1, harms.size] {
    log = log_of(harmed(written, facts, harms[..min(harm_count, harms.size)]))
    number = numbers(log, facts)
    last_intact = log.points.find_last_where(point => point.slot is :intact(_)) else continue
    newest = number[last_intact] else panic("damaged")

    // The stock comes in just as one of the judged records is written.
    for index in spells.first_judged(log.points)..log.points.size {
      (some(came_in), some(arrival)) = (log.points[index].clock(), number[index]) else continue
      (_, at_most) = real_warm_run(facts[arrival..=newest], limit)
      if decision.Allowance.of(min(at_most - 1, 1440)) is some(too_little) {
        expect decision.decide(log.points, limit, too_little, came_in).judgment != some(:within)
      }
    }
  }
}

test "however a memory is cut or damaged, its report gives the time of the last record that's left" (
  slot_count: SlotCount,
  counter: Counter,
  steps: List<Step>,
  harms: List<Harm>,
) {
  (written, facts) = run(slot_count, counter, steps)
  log = log_of(harmed(written, facts, harms))
  last_written =
    facts.map(fact => record.decode(fact.bytes)).last_where(slot => log.slots.has(slot))
  said = report.text("", log, timeline.build(log.points, -180), 30, none, false)
  time =
    said.cut_text("The last readable record is from ").1.map(rest => Text(rest.cut_text(", by").0))
  expect time == last_written?.record().map(found => words.moment(found.clock))
}

test "a cold night that fits in the memory gets the all-clear, for all of its length" (
  counter: Counter,
  waits: List<Wait>,
) {
  // Only a door event can come in the same minute as the reading before it.
  steps = waits[..min(waits.size, 38)].map(wait => if wait == 0 {
    Step.door(0, 0, true)
  } else {
    Step.sample(wait, 0)
  }) + [Step.door(1, 20, true)]

  (memory, facts) = run(40, counter, steps)
  log = log_of(memory)
  timeline = timeline.build(log.points, -180)
  expect verdict.finding(log.points, timeline) == :cold
  expect timeline.totals.cold == facts[facts.size - 1].minute
}

// Tries the page's experiment on each record of a memory whose counters are all close together.
fn expect_no_gain_from_damage(log: Log, limit: Int) {
  before = timeline.build(log.points, limit).totals
  for point in log.points {
    if point.slot is not :intact(_) { continue }
    damaged = experiment.with_damage(log, point.position) catch refusal {
      beside = [-1, 1].map(step => log.slots[(point.position + step).floor_mod(log.slots.size)])
      expect refusal == :adds_known_time and beside.any(slot => slot is :damaged(:stale(_)))
      continue
    }

    after = timeline.build(damaged.points, limit).totals
    expect damaged.slots[point.position] == :damaged(:failed_check)
    expect after.cold <= before.cold and after.warm <= before.warm
  }
}

test "damaging one more record leaves an order, and never adds to the time that's known" (
  slot_count: SlotCount,
  counter: Counter,
  steps: List<Step>,
  limit: Limit,
  harms: List<Harm>,
) {
  (written, facts) = run(slot_count, counter, steps)
  log = log_of(harmed(written, facts, harms[..min(harms.size, 3)]))
  expect_no_gain_from_damage(log, limit)
}

test "added damage gains no known time in a small memory with any two records out of place" {
  for one in 0..16 {
    for other in 0..16 {
      expect_no_gain_from_damage(cold_records([0, one, 2, other, 4]).log(), -180)
    }
  }
}

test "a slot that's stuck amid a memory of any size costs just what a wrong byte there would" (
  slot_count: AnySlotCount,
  stuck_number: u16,
  extra_laps: u8,
  place: u16,
) {
  // The record that the slot missed has at least one older record and two newer ones.
  if slot_count < 4 { return }
  behind = (Int(extra_laps) + 1) * slot_count
  newest = stuck_number + behind + 2 + place % (slot_count - 3)

  // A counter that has come round to within a lap of the right one gives nothing away.
  if not (slot_count <= behind % 4096 <= 4096 - slot_count) { return }

  var ring = cold_ring(slot_count, newest + 1)
  ring.slots[stuck_number % slot_count] = full_reading(stuck_number, temperature: -20)
  stuck = ring.log()
  ring.slots[stuck_number % slot_count] = with_wrong_check(full_reading(stuck_number + behind))
  damaged = ring.log()
  expect stuck.points.map(point => (point.position, point.reading))
    == damaged.points.map(point => (point.position, point.reading))
  expect timeline.build(stuck.points, -180) == timeline.build(damaged.points, -180)
}

test "damage to the last record doesn't hide a blanked slot before it" {
  cut = Step.power_cut(0, false)
  sample = Step.sample(0, 0)
  (written, facts) =
    run(8, 0, [cut, sample, sample, cut, sample, cut, cut, cut, :door(1, 0, false)])
  memory = harmed(written, facts, [:swapped(1, 6), :blanked(6), :wrong_byte(7, 5, 0x10)])
  log = log_of(memory)
  expect log.slots[6] == :damaged(:blanked) and timeline.build(log.points, -140).totals.cold == 0
}

test "a wrong byte in unused memory doesn't make lost records of the slots before it" (
  offset: Offset,
) {
  (written, facts) = run(8, 0, [])
  log = log_of(harmed(written, facts, [:wrong_byte(6, offset, 0x20)]))
  expect log.damaged_count() == 1
}

test "the largest memory is read, with a rollover in it" {
  var logger = Logger(2048, 1000, 0)
  for _ in 0..3600 {
    logger.clock += 5
    logger.sample(-200)
  }

  log = log_of(logger.memory)
  expect log.points.size == 2048 and log.points[0].position == 3600 - 2048
  expect log.rollover()?.position == 3096 - 2048

  // The oldest eight changes have lost their full reading.
  expect timeline.build(log.points, -180).totals
    == timeline.Totals { warm: 0, cold: 2039 * 5, unknown: 8 * 5, gaps: 0 }
}

test "a dump that stops partway through a record ends with damage" {
  var logger = Logger(2, 0, 0)
  logger.sample(-200)
  logger.sample(-201)
  log = log_of(logger.memory[..13])
  expect log.slots[1] == :damaged(:cut_short) and log.bytes_at(1).size == 5
}

test "a dump that's pasted twice has no record that can be placed" {
  (memory, _) = run(4, 4094, List.filled(5, Step.sample(5, 1)))
  expect read(memory + memory)?.slots == List.filled(8, Slot.damaged(:shared_counter))
}

test "the largest memory is read when all of it is damaged" {
  log = log_of(List.filled(2048 * 8, u8(0)))
  expect log.points.size == 2048 and log.damaged_count() == 2048
  expect timeline.build(log.points, -180).totals
    == timeline.Totals { warm: 0, cold: 0, unknown: 0, gaps: 1 }
}

test "blanking the warm end of a log doesn't earn it the all-clear" {
  // The small ring wraps, and loses its newest record. The large one loses its oldest.
  (slot_count, warm_sample) = each((4, 5), (8, 0))
  var logger = Logger(slot_count, 0, 3_000_000)
  for sample in 0..6 {
    // Swings this large are written in full, so all the records that are left can be read.
    logger.sample(if sample == warm_sample { 50 } else { -200 - sample % 2 * 150 })
    logger.clock += 5
  }

  var memory = copy logger.memory
  start = warm_sample % slot_count * 8
  memory[start..start + 8].fill(0xFF)
  log = log_of(memory)
  expect verdict.finding(log.points, timeline.build(log.points, -180)) == :uncertain
}
