// Slots that are already decoded, for the tests that have no need of bytes.
import ./order
import ./readings { Point }
import ./record { ClockTime, Counter, Event, Record, Slot }

pub const broken = Slot.damaged(:failed_check)

pub fn intact(counter: Counter, clock: ClockTime, event: Event) -> Slot {
  :intact(Record { counter, clock, event })
}

// The points for slots that are already in order.
pub fn points_of(slots: [Slot]) -> List<Point> { readings.rebuild(order.written(slots)) }
