// The ways in which a simulated logger's memory gets damaged.
import ./dump_helpers { TestDump, dump_of }
import ./room_helpers { Fact }

pub type ByteIndex = Int where 0 <= it < 8

// A place is taken modulo the number of slots. A stale slot has kept its record from the lap
// before.
pub type Harm =
  | wrong_byte(place: u8, ByteIndex, mask: u8)
  | blanked(place: u8)
  | zeroed(place: u8)
  | stale(place: u8)
  | copied(from: u8, to: u8)
  | swapped(one: u8, other: u8)
  | cut_short(byte_count: u8)

pub fn harmed(memory: [u8], facts: [Fact], harms: [Harm]) -> List<u8> {
  var slots = dump_of(memory).slots, size = memory.size
  count = slots.size
  for harm in harms {
    match harm {
      :blanked(place) => slots[place % count].fill(0xFF)
      :zeroed(place) => slots[place % count].fill(0)
      :stale(place) => {
        lap_before = facts.size - count - 1 - place % count
        if lap_before >= 0 { slots[lap_before % count] = facts[lap_before].bytes }
      }
      :copied(from, to) => slots[to % count] = copy slots[from % count]
      :swapped(one, other) => slots.swap(one % count, other % count)
      :cut_short(byte_count) => size = max(memory.size - byte_count % memory.size, 1)
      :wrong_byte(_, _, _) => continue
    }
  }

  // A slot gets one wrong byte at most, since a check can miss damage to several.
  var hit = Set<Int>()
  for harm in harms {
    :wrong_byte(place, offset, mask) = harm else continue
    if not hit.has(place % count) { slots[place % count][offset] ^= mask }
    hit.add(place % count)
  }

  TestDump { slots }.bytes()[..size]
}
