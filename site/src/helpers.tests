import time
import ./order
import ./readings { Point }
import ./record { ClockTime, Counter, Event, Record, SensorValue, Slot }
import ./words

pub const broken = Slot.damaged(:failed_check)

pub fn intact(counter: Counter, clock: ClockTime, event: Event) -> Slot {
  :intact(Record { counter, clock, event })
}

// The points for slots that are already in order.
pub fn points_of(slots: [Slot]) -> List<Point> { readings.rebuild(order.written(slots)) }

// The bytes of a record that's written this many minutes after 7 Jan 2027, 20:00.
pub fn record_at(counter: Counter, minutes: Int, event: Event) -> List<u8> {
  clock = words.clock_at(time.Date { year: 2027, month: 1, day: 7 }, 20, 0) + minutes
  record.encode(Record { counter, clock, event })
}

// The bytes of one record from a logger that takes a full reading every five minutes. Record 0 has
// counter 0, and is from 7 Jan 2027, 20:00.
pub fn full_reading(number: Int, temperature: SensorValue = -200) -> List<u8> {
  record_at(number % 4096, 5 * number, :full(temperature))
}

// The bytes of each slot, once that logger has written this many records in a cold room.
pub fn cold_ring(slot_count: Size, record_count: Size) -> List<List<u8>> {
  var slots = List.filled(slot_count, List.filled(8, u8(0xFF)))
  for number in max(record_count - slot_count, 0)..record_count {
    slots[number % slot_count] = full_reading(number)
  }

  slots
}

pub fn with_wrong_check(slot: [u8]) -> List<u8> { slot[..7] + [slot[7] ^ 1] }

// That logger's records, with a character for each: `.` reads −20.0 °C, `=` −18.0 °C and `W`
// −10.0 °C. `c` is a small change of 0, and `x` has a wrong check byte.
pub fn evening(sketch: Str) -> List<List<u8>> {
  List.filled_by(sketch.size, number => match sketch[number] {
    '.' => full_reading(number)
    '=' => full_reading(number, temperature: -180)
    'W' => full_reading(number, temperature: -100)
    'c' => record_at(number, 5 * number, :change(0))
    'x' => with_wrong_check(full_reading(number))
    else => panic("not a kind of record")
  })
}
