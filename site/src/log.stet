// A whole dump, decoded and put in order.
import ./order { Entry }
import ./readings { Point }
import ./record { Record, Slot }

// `slots` is in the memory's order, and `points` runs from oldest to newest. No other file can
// build or change a Log, so these claims hold for whichever one the page has open.
pub type Log {
  pub readonly bytes: List<u8>,
  pub readonly slots: List<Slot>,
  pub readonly points: List<Point>,
}
  claim order.are_read_from(@slots, @bytes)
  // Each point is linked to the slot that it came from, and each written slot has just one point.
  claim every point in @points {
    @slots.get(point.position) == point.slot and point.slot != :erased
  }
  claim every position, slot in @slots {
    slot == :erased or any point in @points { point.position == position }
  }
  claim @points.all_distinct(point => point.position)
  claim order.follow_the_counter(entries_of(@points))
  claim order.have_damage_in_place(entries_of(@points), @slots)
  claim readings.add_up(@points) and readings.have_unbroken_runs(@points)
  claim readings.wait_out_damage(@points) and readings.say_why_lost(@points)

spec fn entries_of(points: [Point]) -> [Entry] {
  points.map(point => Entry { position: point.position, slot: point.slot })
}

// Returns none if the records have no one order.
pub fn read(bytes: [u8]) -> Log? {
  claim (result is not none) == order.have_an_order(order.read_slots(bytes))
  claim if result is some(log) { log.bytes == bytes }

  slots = order.read_slots(bytes)
  entries = try order.oldest_first(slots)
  points = readings.rebuild(entries)
  prove entries_of(points) == entries
  prove entries.all_distinct(entry => entry.position) by {
    permutation_distinct(entries, order.written(slots), entry => entry.position)
  }

  Log { bytes, slots, points }
}

pub fn Log.bytes_at(self, position: Size) -> [u8] {
  claim result == @bytes[position * 8..min(position * 8 + 8, @bytes.size)]

  order.slot_bytes(@bytes, position)
}

// Where a slot comes in the sequence. An erased one isn't in it.
pub fn Log.index_of(self, position: Size) -> Size? {
  claim (result is not none) == (@slots.get(position) is some(slot) and slot != :erased)
  claim if result is some(index) { @points.get(index)?.position == position }

  @points.find_where(point => point.position == position)
}

// The point for each slot, in the memory's order.
pub fn Log.points_by_position(self) -> List<Point?> {
  claim result.size == @slots.size
  claim every point in @points { result[point.position] == point }
  claim every position, slot in @slots {
    if slot == :erased { result[position] is none }
  }

  var found = List<Point?>.filled(@slots.size, none)
  for point in @points { found[point.position] = point }
  found
}

pub fn Log.records(self) -> List<Record> { @points.filter_map(point => point.slot.record()) }

pub fn Log.newest_record(self) -> Record? {
  claim if result is some(newest) { @slots.has(:intact(newest)) }
  claim every slot in @slots {
    if slot is :intact(other) {
      result is some(newest) and order.is_at_or_after(newest, other)
    }
  }

  @points.last_where(point => point.slot is :intact(_))?.slot.record()
}

pub fn Log.damaged_count(self) -> Size { @slots.count(slot => slot is :damaged(_)) }

// The first record after the counter went back to zero.
pub fn Log.rollover(self) -> Point? {
  oldest = (try @records().first()).counter
  @points.first_where(point => point.slot is :intact(found) and found.counter < oldest)
}
