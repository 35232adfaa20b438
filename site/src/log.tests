import ./dump_helpers { cold_ring, dump_of, full_reading, log_of, with_wrong_check }
import ./harm_helpers { ByteIndex, Harm, harmed }
import ./logger { Logger }
import ./record { Counter }
import ./room_helpers { Happening, SlotCount, run }
import ./timeline

type AnySlotCount = Int where 1 <= it <= 2048

// The records that the rule about stale slots sets aside, found by counting steps one at a time.
fn stale_records(memory: [u8]) -> List<List<u8>> {
  slots = dump_of(memory).slots
  claimed = slots.map(slot => record.decode(slot).record()?.counter)
  counters = claimed.map(own => if claimed.count(other => other == own) == 1 { own } else { none })
  ring = [counters[counters.size - 1]] + counters + [counters[0]]
  var found = List<List<u8>>()
  for position, slot in slots {
    [some(before), some(own), some(after)] = ring[position..position + 3] else continue
    var is_near = false
    for steps in 1 - slots.size..slots.size {
      if (before + 1 + steps).floor_mod(4096) == own { is_near = true }
    }

    if (before + 2) % 4096 == after and not is_near { found.push(slot) }
  }

  found
}

test "an undamaged memory is read in the order it was written" (
  slot_count: SlotCount,
  counter: Counter,
  happenings: List<Happening>,
) {
  (memory, facts) = run(slot_count, counter, happenings)
  log = log_of(memory)
  kept = min(facts.size, slot_count)
  expect log.points.map(point => Int(point.position))
    == List.filled_by(kept, age => (facts.size - kept + age) % slot_count)
}

test "a sound memory of any size has no damage, wherever it wraps or rolls over" (
  slot_count: AnySlotCount,
  record_count: u16,
) {
  log = cold_ring(slot_count, record_count).log()
  expect log.damaged_count() == 0 and log.points.size == min(slot_count, record_count)
}

test "a damaged memory gives every record that survives once, in the order it was written" (
  slot_count: SlotCount,
  counter: Counter,
  happenings: List<Happening>,
  harms: List<Harm>,
) {
  (written, facts) = run(slot_count, counter, happenings)
  memory = harmed(written, facts, harms)
  log = log_of(memory)
  stale = stale_records(memory)
  survivors = facts
    .map(fact => fact.bytes)
    .filter(bytes => memory.chunks(8).list().count(slot => slot == bytes) == 1)
    .filter(bytes => not stale.has(bytes))

  intact = log.points.filter(point => point.slot is :intact(_))
  expect intact.map(point => log.bytes_at(point.position).list()) == survivors

  // Every slot up to the last that shows signs of use was written once, even if it's blank now.
  slots = memory.chunks(8).list()
  filled = slots.find_last_where(slot => slot.count(byte => byte != 0xFF) > 1) else 0
  expect log.points.size == filled + slots[filled..].count(slot => slot.any(byte => byte != 0xFF))
  expect log.damaged_count() == log.points.size - survivors.size
}

test "a slot that's stuck amid a memory of any size costs just what a wrong byte there would" (
  slot_count: AnySlotCount,
  stuck_number: u16,
  extra_laps: u8,
  place: u16,
) {
  // The record that the slot missed has at least one older record and two newer ones.
  if slot_count < 4 { return }
  behind = (Int(extra_laps) + 1) * slot_count
  newest = stuck_number + behind + 2 + place % (slot_count - 3)

  // A counter that has come round to within a lap of the right one gives nothing away.
  if not (slot_count <= behind % 4096 <= 4096 - slot_count) { return }

  var ring = cold_ring(slot_count, newest + 1)
  ring.slots[stuck_number % slot_count] = full_reading(stuck_number, temperature: -20)
  stuck = ring.log()
  ring.slots[stuck_number % slot_count] = with_wrong_check(full_reading(stuck_number + behind))
  damaged = ring.log()
  expect stuck.points.map(point => (point.position, point.reading))
    == damaged.points.map(point => (point.position, point.reading))
  expect timeline.build(stuck.points, -180) == timeline.build(damaged.points, -180)
}

test "damage to the last record doesn't hide a blanked slot before it" {
  cut = Happening.power_cut(0, false)
  sample = Happening.sample(0, 0)
  (written, facts) =
    run(8, 0, [cut, sample, sample, cut, sample, cut, cut, cut, :door(1, 0, false)])
  memory = harmed(written, facts, [:swapped(1, 6), :blanked(6), :wrong_byte(7, 5, 0x10)])
  log = log_of(memory)
  expect log.slots[6] == :damaged(:blanked) and timeline.build(log.points, -140).totals.cold == 0
}

test "a wrong byte in unused memory doesn't make lost records of the slots before it" (
  offset: ByteIndex,
) {
  (written, facts) = run(8, 0, [])
  log = log_of(harmed(written, facts, [:wrong_byte(6, offset, 0x20)]))
  expect log.damaged_count() == 1
}

test "the largest memory is read, with a rollover in it" {
  var logger = Logger(2048, 1000, 0)
  for _ in 0..3600 {
    logger.clock += 5
    logger.sample(-200)
  }

  log = log_of(logger.memory)
  expect log.points.size == 2048 and log.points[0].position == 3600 - 2048
  expect log.rollover()?.position == 3096 - 2048

  // The oldest eight changes have lost their full reading.
  expect timeline.build(log.points, -180).totals
    == timeline.Totals { warm: 0, cold: 2039 * 5, unknown: 8 * 5, gaps: 0 }
}

test "a dump that stops partway through a record ends with damage" {
  var logger = Logger(2, 0, 0)
  logger.sample(-200)
  logger.sample(-201)
  log = log_of(logger.memory[..13])
  expect log.slots[1] == :damaged(:cut_short) and log.bytes_at(1).size == 5
}

test "a dump that's pasted twice has no record that can be placed" {
  (memory, _) = run(4, 4094, List.filled(5, Happening.sample(5, 1)))
  expect read(memory + memory)?.slots == List.filled(8, Slot.damaged(:shared_counter))
}

test "the largest memory is read when all of it is damaged" {
  log = log_of(List.filled(2048 * 8, u8(0)))
  expect log.points.size == 2048 and log.damaged_count() == 2048
  expect timeline.build(log.points, -180).totals
    == timeline.Totals { warm: 0, cold: 0, unknown: 0, gaps: 1 }
}
