// A whole dump, decoded and put in order.
import ./order
import ./readings { Point }
import ./record { Record, Slot }

// `slots` is in the memory's order, and `points` runs from oldest to newest.
pub data Log { bytes: List<u8> = [], slots: List<Slot> = [], points: List<Point> = [] }

// Returns none if the records have no one order.
pub fn read(bytes: [u8]) -> Log? {
  // Each point is linked to the slot that it came from.
  claim if result is some(log) {
    log.bytes == bytes and every point in log.points { log.slots.get(point.position) == point.slot }
  }

  slots = order.read_slots(bytes)
  Log { bytes, slots, points: readings.rebuild(try order.oldest_first(slots)) }
}

pub fn Log.bytes_at(self, position: Size) -> [u8] { order.slot_bytes(@bytes, position) }

// Where a slot comes in the sequence. An erased one isn't in it.
pub fn Log.index_of(self, position: Size) -> Size? {
  @points.find_where(point => point.position == position)
}

// The point for each slot, in the memory's order.
pub fn Log.points_by_position(self) -> List<Point?> {
  var found = List<Point?>.filled(@slots.size, none)
  for point in @points { found[point.position] = point }
  found
}

pub fn Log.records(self) -> List<Record> { @points.filter_map(point => point.slot.record()) }

pub fn Log.damaged_count(self) -> Size { @slots.count(slot => slot is :damaged(_)) }

// The first record after the counter went back to zero.
pub fn Log.rollover(self) -> Point? {
  oldest = (try @records().first()).counter
  @points.first_where(point => point.slot is :intact(found) and found.counter < oldest)
}
