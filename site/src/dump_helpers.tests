// Builds the dumps that tests read, from oldest record to newest:
//
//     evening("..WW").then(0, "L").then(0, "..").then_blank(2)
//
// A sketch has a character for each record. `.` reads −20.0 °C, `=` −18.0 °C and `W` −10.0 °C. `c`
// is a small change of 0, and `x` has a wrong check byte. `L` is a restart that lost the clock, and
// `R` is one that kept it.
import time
import ./hex
import ./log { Log }
import ./readings { Point }
import ./record { ClockTime, Event, Record, SensorValue }
import ./words

// The bytes of each slot.
pub data TestDump { slots: List<List<u8>> = [] }

const blank_slot = List.filled(8, u8(0xFF))

// The logger's clock at this time on 7 Jan 2027.
pub fn at(hour: Int, minute: Int) -> ClockTime {
  words.clock_at(time.Date { year: 2027, month: 1, day: 7 }, hour, minute)
}

pub fn on_25_october(hour: Int, minute: Int) -> ClockTime {
  words.clock_at(time.Date { year: 2026, month: 10, day: 25 }, hour, minute)
}

pub fn starting_at(clock: ClockTime, sketch: Str) -> TestDump { TestDump {}.then(clock, sketch) }

pub fn evening(sketch: Str) -> TestDump { starting_at(at(20, 0), sketch) }

// Its spells run from 20:05 to 21:05 and from 21:35 to 21:55, and its newest record is from 22:55.
pub fn two_spells() -> TestDump { evening("..WWWWWWWWWWW.......WWW.............") }

pub fn dump_of(bytes: [u8]) -> TestDump {
  TestDump { slots: bytes.chunks(8).map(slot => slot.list()) }
}

// Adds records five minutes apart, from this time on.
pub fn TestDump.then(self, clock: ClockTime, sketch: Str) -> TestDump {
  var longer = self
  for i, letter in sketch.bytes { longer.add_sketched(clock + 5 * i, letter) }
  longer
}

// Adds records whose clock stands still at this time.
pub fn TestDump.then_stopped(self, clock: ClockTime, sketch: Str) -> TestDump {
  var longer = self
  for letter in sketch.bytes { longer.add_sketched(clock, letter) }
  longer
}

pub fn TestDump.then_record(self, clock: ClockTime, event: Event) -> TestDump {
  TestDump { slots: @slots + [@next_record(clock, event)] }
}

pub fn TestDump.then_blank(self, count: Size) -> TestDump {
  TestDump { slots: @slots + List.filled(count, blank_slot) }
}

fn TestDump.add_sketched(edit self, clock: ClockTime, letter: u8) {
  bytes = @next_record(clock, match letter {
    '.' | 'x' => :full(-200)
    '=' => :full(-180)
    'W' => :full(-100)
    'c' => :change(0)
    'L' => :restart(true)
    'R' => :restart(false)
    else => panic("not a kind of record")
  })

  @slots.push(if letter == 'x' { with_wrong_check(bytes) } else { bytes })
}

fn TestDump.next_record(self, clock: ClockTime, event: Event) -> List<u8> {
  record.encode(Record { counter: @slots.size, clock, event })
}

// The bytes of one record from a logger that takes a full reading every five minutes. Record 0 has
// counter 0, and is from 7 Jan 2027, 20:00.
pub fn full_reading(number: Int, temperature: SensorValue = -200) -> List<u8> {
  clock = at(20, 0) + 5 * number
  record.encode(Record { counter: number % 4096, clock, event: :full(temperature) })
}

// That logger's cold records with these numbers, one to a slot.
pub fn cold_records(numbers: [Int]) -> TestDump {
  TestDump { slots: numbers.map(number => full_reading(number)) }
}

// Its memory, once it has written this many records in a cold room.
pub fn cold_ring(slot_count: Size, record_count: Size) -> TestDump {
  var ring = TestDump {}.then_blank(slot_count)
  for number in max(record_count - slot_count, 0)..record_count {
    ring.slots[number % slot_count] = full_reading(number)
  }

  ring
}

pub fn with_wrong_check(slot: [u8]) -> List<u8> { slot[..7] + [slot[7] ^ 1] }

pub fn TestDump.bytes(self) -> List<u8> { @slots.flat_map(slot => slot) }

pub fn TestDump.hex(self) -> Text { hex.format(@bytes()) }

pub fn TestDump.log(self) -> Log { log_of(@bytes()) }

pub fn TestDump.points(self) -> List<Point> { @log().points }

pub fn log_of(bytes: [u8]) -> Log { log.read(bytes) else panic("no order") }
