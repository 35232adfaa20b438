// Puts the slots of a dump in the order in which they were written. Nothing here reads a clock.
import ./record { Counter, Record, Slot, counter_range, slot_size }

part proofs/order

// Two counters can only be compared if they're less than half of their range apart.
pub const half_range = counter_range / 2

// A slot that isn't erased. `position` counts slots from the start of the memory.
pub data Entry { position: Size, slot: Slot }

// Reads every slot, and sets aside each record that a stuck slot has kept from an earlier lap. All
// are judged at once, so a stale record still counts as its neighbors' neighbor.
pub fn read_slots(bytes: [u8]) -> List<Slot> {
  claim are_read_from(result, bytes)

  slots = decode_slots(bytes)
  List.filled_by(slots.size, position => {
    before = slots[(position - 1).floor_mod(slots.size)]
    after = slots[(position + 1) % slots.size]
    unless_stale(before, slots[position], after, slots.size)
  })
}

fn unless_stale(before: Slot, slot: Slot, after: Slot, slot_count: Size) -> Slot {
  (:intact(previous), :intact(own), :intact(next)) = (before, slot, after) else return slot
  if steps_between(previous.counter, next.counter) != 2 { return slot }

  expected = (previous.counter + 1) % counter_range
  distance = min(steps_between(own.counter, expected), steps_between(expected, own.counter))
  if distance >= slot_count { :damaged(:stale(expected)) } else { slot }
}

// Each slot is as it was decoded, unless it's a record whose neighbors in the ring leave room for
// just one counter, and its own is a lap or more from that one, whichever way it's counted.
pub spec fn are_read_from(slots: [Slot], bytes: [u8]) -> Bool {
  slots.size == bytes.size.ceil_div(8) and every i in 0..slots.size {
    if decoded(bytes, if i == 0 { slots.size - 1 } else { i - 1 }) is :intact(before)
        and decoded(bytes, i) is :intact(own)
        and decoded(bytes, if i == slots.size - 1 { 0 } else { i + 1 }) is :intact(after)
        and after.counter == (before.counter + 2) % 4096
        and slots.size <= (own.counter - before.counter - 1).floor_mod(4096) <= 4096 - slots.size {
      slots[i] is :damaged(:stale(expected)) and (expected + 1) % 4096 == after.counter
    } else {
      slots[i] == decoded(bytes, i)
    }
  }
}

// No record of a sound memory is set aside as stale, whatever its size, and wherever it wraps or
// rolls over. The logger began its latest lap with the counter `first`, and has written `lap_size`
// slots of it. The others are from the lap before. Any slot may also be blank or unreadable.
pub proof fn sound_records_are_never_stale(bytes: [u8], first: Counter, lap_size: Size) {
  spec slot_count = bytes.size.ceil_div(8)

  require every i in 0..slot_count {
    if record.decode(slot_bytes(bytes, i)) is :intact(found) {
      found.counter == (first + i - if i < lap_size { 0 } else { slot_count }).floor_mod(4096)
    }
  }

  claim if read_slots(bytes) returns slots {
    every slot in slots { slot is not :damaged(:stale(_)) }
  }
}

// Decodes every slot. If two records have one counter, there's no telling which of them belongs in
// the sequence, so both count as damaged. So does a blank slot that the logger has written
// past, since it fills its memory from the start.
fn decode_slots(bytes: [u8]) -> List<Slot> {
  claim result.size == bytes.size.ceil_div(8)
  claim every i in 0..result.size { result[i] == decoded(bytes, i) }

  slots = List.filled_by(
    bytes.size.ceil_div(slot_size),
    position => record.decode(slot_bytes(bytes, position)),
  )
  counters = slots.filter_map(counter_of)
  prove every i in 0..slots.size {
    if counter_of(slots[i]) is some(counter) {
      (counters.count(other => other == counter) > 1)
        == any j in 0..slots.size { j != i and have_one_counter(slots[i], slots[j]) }
    }
  } by {
    if counter_of(slots[i]) is some(counter) { counted_twice(slots, i, counter) }
  }

  in_use = List.filled_by(slots.size, position => record.was_written(slot_bytes(bytes, position)))
  last_written = in_use.find_last_where(is_used => is_used) else 0
  List.filled_by(slots.size, position => {
    slot = slots[position]
    is_shared = counter_of(slot) is some(counter) and counters.count(other => other == counter) > 1
    if is_shared { return :damaged(:shared_counter) }
    if slot == :erased and position < last_written { :damaged(:blanked) } else { slot }
  })
}

// A slot is what its own bytes say, unless it's a record and another has the same counter, or it's
// blank and a slot at a higher address has been written.
spec fn decoded(bytes: [u8], i: Size) -> Slot {
  require i * 8 < bytes.size

  slot_count = bytes.size.ceil_div(8)
  own = record.decode(slot_bytes(bytes, i))
  is_shared = any j in 0..slot_count {
    j != i and have_one_counter(own, record.decode(slot_bytes(bytes, j)))
  }

  is_blanked = own == :erased
    and any j in i + 1..slot_count { record.was_written(slot_bytes(bytes, j)) }

  if is_shared { :damaged(:shared_counter) } else if is_blanked { :damaged(:blanked) } else { own }
}

pub spec fn have_one_counter(one: Slot, other: Slot) -> Bool {
  one is :intact(a) and other is :intact(b) and a.counter == b.counter
}

pub fn slot_bytes(bytes: [u8], position: Size) -> [u8] {
  require position * slot_size < bytes.size
  claim result == bytes[position * 8..min(position * 8 + 8, bytes.size)]

  start = position * slot_size
  bytes[start..min(start + slot_size, bytes.size)]
}

pub fn counter_of(slot: Slot) -> Counter? {
  claim if slot is :intact(found) { result == found.counter } else { result is none }

  if slot is :intact(found) { found.counter } else { none }
}

// How many times the counter has to go up to get from one value to another.
pub fn steps_between(from: Counter, to: Counter) -> Counter {
  claim (from + result) % 4096 == to

  if from <= to { to - from } else { to + counter_range - from }
}

// Whether counting up from `first` reaches all of the counters within half of their range.
fn leads(first: Counter, counters: [Counter]) -> Bool {
  counters.all(counter => steps_between(first, counter) < half_range)
}

// One logger's counters always lie close enough together for this to find the oldest.
fn oldest_of(counters: [Counter]) -> Counter? {
  claim every first in counters {
    if leads(first, counters) { result == first }
  }

  counters.first_where(first => leads(first, counters))
}

// Whether a record's counter is the other's, or is less than half of the range ahead of it, with or
// without a rollover.
pub spec fn is_at_or_after(later: Record, earlier: Record) -> Bool {
  ahead = later.counter - earlier.counter
  0 <= ahead < 2048 or ahead + 4096 < 2048
}

// Whether the records have an oldest, if there are any.
pub spec fn have_an_order(slots: [Slot]) -> Bool {
  (every slot in slots { slot is not :intact(_) }) or any first in slots {
    first is :intact(oldest) and every slot in slots {
      if slot is :intact(other) { is_at_or_after(other, oldest) }
    }
  }
}

// A record never comes after one whose counter is ahead of its own, whatever their clocks say.
pub spec fn follow_the_counter(entries: [Entry]) -> Bool {
  every later in 0..entries.size {
    every earlier in 0..later {
      if entries[earlier].slot is :intact(a) and entries[later].slot is :intact(b) {
        is_at_or_after(b, a)
      }
    }
  }
}

// Damage comes after the record before it in the ring, and before every newer one.
pub spec fn have_damage_in_place(entries: [Entry], slots: [Slot]) -> Bool {
  every i, damaged in entries {
    every back in 1..slots.size {
      if is_damage_after(slots, damaged.position, back)
          and slot_before(slots, damaged.position, back) is :intact(anchor) {
        every j, entry in entries {
          if entry.slot is :intact(other) { (j < i) == is_at_or_after(anchor, other) }
        }
      }
    }
  }
}

// Whether the slot that's `back` places before this one in the ring is a record, with only damage
// between them.
pub spec fn is_damage_after(slots: [Slot], position: Int, back: Int) -> Bool {
  0 < back < slots.size
    and slot_before(slots, position, back) is :intact(_)
    and every step in 0..back { slot_before(slots, position, step) is :damaged(_) }
}

pub spec fn slot_before(slots: [Slot], position: Int, back: Int) -> Slot {
  require slots.size > 0

  slots[(position - back).floor_mod(slots.size)]
}

// Returns the entries from oldest to newest, or none if their counters are spread so widely that
// they could be read in more than one order.
pub fn oldest_first(slots: [Slot]) -> List<Entry>? {
  claim (result is not none) == have_an_order(slots)

  // No slot is dropped, repeated or altered.
  claim if result is some(entries) { is_permutation(entries, written(slots)) }
  claim if result is some(entries) { follow_the_counter(entries) }
  claim if result is some(entries) { have_damage_in_place(entries, slots) }

  found = slots.filter_map(counter_of)
  oldest = if found.is_empty() { 0 } else { try oldest_of(found) }

  // Counted from the oldest, no counter rolls over, so a plain sort puts them in order.
  prove every slot in slots {
    if slot is :intact(own) { steps_between(oldest, own.counter) < 2048 }
  }

  sorted = written(slots).sorted_by(entry => rank(entry, slots, oldest))
  proof ranks_give_the_order(sorted, slots, oldest)
  sorted
}

pub fn written(slots: [Slot]) -> List<Entry> {
  claim every entry in result {
    entry.position < slots.size and entry.slot == slots[entry.position] and entry.slot != :erased
  }

  claim result.size == slots.count(slot => slot != :erased)
  claim every position, slot in slots { slot == :erased or result.has(Entry { position, slot }) }
  claim every i in 1..result.size { result[i - 1].position < result[i].position }

  var entries = List<Entry>()
  for position, slot in slots {
    if slot != :erased { entries.push(Entry { position, slot }) }
  }

  entries
}

fn rank(entry: Entry, slots: [Slot], oldest: Counter) -> (Int, Int) {
  claim if entry.slot is :intact(own) { result == (steps_between(oldest, own.counter), 0) }
  claim every back in 1..slots.size {
    if entry.slot is :damaged(_)
        and is_damage_after(slots, entry.position, back)
        and slot_before(slots, entry.position, back) is :intact(anchor) {
      result == (steps_between(oldest, anchor.counter), back)
    }
  }

  (counter, offset) = match counter_of(entry.slot) {
    some(own) => (own, 0)
    none => neighbor(entry.position, slots) else (oldest, 0)
  }

  (steps_between(oldest, counter), offset)
}

// A damaged slot's counter can't be believed, so it goes with the intact record before it in the
// ring. If only erased memory is before it, it goes with the one after it. This returns that
// record's counter, and how many slots later the damaged one is.
fn neighbor(position: Size, slots: [Slot]) -> (Counter, Int)? {
  claim every back in 1..slots.size {
    if is_damage_after(slots, position, back)
        and slot_before(slots, position, back) is :intact(found) {
      result == (found.counter, back)
    }
  }

  for back in 1..slots.size {
    slot = slots[(position - back).floor_mod(slots.size)]
    if slot == :erased { break }
    if counter_of(slot) is some(counter) { return (counter, back) }
  }

  for ahead in 1..slots.size {
    if counter_of(slots[(position + ahead) % slots.size]) is some(counter) {
      return (counter, -ahead)
    }
  }

  none
}
