import time
import ./log
import ./order
import ./readings { Point }
import ./record { ClockTime, Counter, Event, Record, SensorValue, Slot }
import ./words

pub const broken = Slot.damaged(:failed_check)

pub fn intact(counter: Counter, clock: ClockTime, event: Event) -> Slot {
  :intact(Record { counter, clock, event })
}

// The points for slots that are already in order.
pub fn points_of(slots: [Slot]) -> List<Point> { readings.rebuild(order.written(slots)) }

// The logger's clock at this time on 7 Jan 2027.
pub fn at(hour: Int, minute: Int) -> ClockTime {
  words.clock_at(time.Date { year: 2027, month: 1, day: 7 }, hour, minute)
}

// The bytes of a record that's written this many minutes after 7 Jan 2027, 20:00.
pub fn record_at(counter: Counter, minutes: Int, event: Event) -> List<u8> {
  record.encode(Record { counter, clock: at(20, 0) + minutes, event })
}

// The bytes of one record from a logger that takes a full reading every five minutes. Record 0 has
// counter 0, and is from 7 Jan 2027, 20:00.
pub fn full_reading(number: Int, temperature: SensorValue = -200) -> List<u8> {
  record_at(number % 4096, 5 * number, :full(temperature))
}

// The bytes of each slot, once that logger has written this many records in a cold room.
pub fn cold_ring(slot_count: Size, record_count: Size) -> List<List<u8>> {
  var slots = List.filled(slot_count, List.filled(8, u8(0xFF)))
  for number in max(record_count - slot_count, 0)..record_count {
    slots[number % slot_count] = full_reading(number)
  }

  slots
}

pub fn with_wrong_check(slot: [u8]) -> List<u8> { slot[..7] + [slot[7] ^ 1] }

// That logger's records, with a character for each: `.` reads −20.0 °C, `=` −18.0 °C and `W`
// −10.0 °C. `c` is a small change of 0, and `x` has a wrong check byte.
pub fn evening(sketch: Str) -> List<List<u8>> { continued([], at(20, 0), sketch) }

// Adds more of them, with the clock set to a new time. `L` is a restart that lost the clock, and
// `R` is one that kept it.
pub fn continued(slots: [List<u8>], clock: ClockTime, sketch: Str) -> List<List<u8>> {
  slots + List.filled_by(sketch.size, step => {
    event: Event = match sketch[step] {
      '.' | 'x' => :full(-200)
      '=' => :full(-180)
      'W' => :full(-100)
      'c' => :change(0)
      'L' => :restart(true)
      'R' => :restart(false)
      else => panic("not a kind of record")
    }

    bytes = record.encode(Record { counter: slots.size + step, clock: clock + 5 * step, event })
    if sketch[step] == 'x' { with_wrong_check(bytes) } else { bytes }
  })
}

// Adds records whose clock stands still at this time.
pub fn stopped(slots: [List<u8>], clock: ClockTime, sketch: Str) -> List<List<u8>> {
  var all = slots.list()
  for step in 0..sketch.size { all = continued(all, clock, sketch[step..step + 1]) }
  all
}

// Its spells run from 20:05 to 21:05 and from 21:35 to 21:55, and its newest record is from 22:55.
pub fn two_spells() -> List<List<u8>> { evening("..WWWWWWWWWWW.......WWW.............") }

pub fn points_in(slots: [List<u8>]) -> List<Point> {
  log.read(slots.flat_map(slot => slot))?.points else panic("no order")
}
