// The logger's memory is a ring of eight-byte slots, and each slot holds one record.
//
//     A3 A2   38 56 08   FF 2E   43
//     |\__/   \______/   \___/   |
//     | counter  clock   value   check
//     kind: A is a full reading, B a restart, C a change and D a door event
//
// Blank memory is all FF, so no kind is F. If one were, a wrong byte could turn a blank slot into a
// record.

pub const slot_size = 8
pub const counter_range = 4096

// While it has power, the logger never waits longer than this many minutes between two records.
pub const longest_wait = 5

pub type Counter = Int where 0 <= it < counter_range

// A clock counts minutes from the start of 2020, and goes back to zero if it's lost.
pub type ClockTime = Int where 0 <= it < 0x100_0000

// Temperatures are in tenths of a degree Celsius.
pub type SensorValue = Int where -600 <= it <= 600
pub type Change = Int where -128 <= it <= 127

pub type Event =
  | full(temperature: SensorValue)
  | change(amount: Change)
  | door(amount: Change, is_open: Bool)
  | restart(is_clock_lost: Bool)

pub data Record { counter: Counter, clock: ClockTime, event: Event }

pub type Damage =
  | failed_check
  | unknown_kind
  | impossible_value
  | cut_short
  | shared_counter
  | blanked
  | stale(expected: Counter)

pub type Slot = erased | damaged(Damage) | intact(Record)

// How far the temperature has moved since the record before, if this kind of record says.
pub fn Event.amount(self) -> Change? {
  claim if self is :change(amount) | :door(amount, _) { result == amount } else { result is none }

  match self {
    :change(amount) | :door(amount, _) => amount
    :full(_) | :restart(_) => none
  }
}

pub fn Slot.record(self) -> Record? {
  claim if self is :intact(found) { result == found } else { result is none }

  if self is :intact(record) { record } else { none }
}

// Reads one slot's bytes. Only the last slot of a dump can have too few.
pub fn decode(bytes: [u8]) -> Slot {
  claim every found: Record { (result == :intact(found)) == encodes(bytes, found) }

  // Only blank memory is left out of the sequence. Anything else is a record or is damage.
  claim (result == :erased) == every byte in bytes { byte == 0xFF }
  claim if result is :damaged(damage) { explains(damage, bytes) }

  if bytes.size == slot_size and bytes[7] == checksum(bytes[..7]) { return decode_body(bytes[..7]) }
  if bytes.all(byte => byte == 0xFF) { return :erased }
  :damaged(if bytes.size < slot_size { :cut_short } else { :failed_check })
}

// Whether the logger has used a slot, even if it can't be read now. One wrong byte in blank memory
// doesn't count.
pub fn was_written(bytes: [u8]) -> Bool {
  claim result == (bytes.count(byte => byte != 0xFF) >= 2)
  claim if decode(bytes) is :intact(_) { result }

  proof if decode(bytes) is :intact(_) { record_is_far_from_blank(bytes) }
  bytes.count(byte => byte != 0xFF) > 1
}

// Whether these bytes hold this record, in the format that README.md gives.
spec fn encodes(bytes: [u8], found: Record) -> Bool {
  if bytes.size != 8 { return false }
  (kind, high, low) = (bytes[0] / 16, Int(bytes[5]), Int(bytes[6]))
  found.counter == bytes[0] % 16 * 256 + bytes[1]
    and found.clock == bytes[2] * 0x1_0000 + bytes[3] * 0x100 + bytes[4]
    and bytes[7] == crc_of(bytes[..7])
    and match found.event {
      :full(temperature) => kind == 0xA and high * 256 + low == temperature.floor_mod(0x1_0000)
      :change(amount) => kind == 0xC and high == amount.floor_mod(256) and low == 0
      :door(amount, is_open) =>
        kind == 0xD and high == amount.floor_mod(256) and low == Int(is_open)
      :restart(is_clock_lost) => kind == 0xB and high == 0 and low == Int(is_clock_lost)
    }
}

// Whether this is the first thing that's wrong with some bytes that aren't a record.
spec fn explains(damage: Damage, bytes: [u8]) -> Bool {
  if bytes.size < 8 { return damage == :cut_short }
  if bytes.size > 8 or bytes[7] != crc_of(bytes[..7]) { return damage == :failed_check }
  damage == if 0xA0 <= bytes[0] <= 0xDF { :impossible_value } else { :unknown_kind }
}

fn decode_body(body: [u8]) -> Slot {
  require body.size == 7

  [head, count, clock_high, clock_middle, clock_low, high, low] =
    body else return :damaged(:cut_short)

  kind = head / 16
  if kind is not 0xA..=0xD { return :damaged(:unknown_kind) }
  event = decode_event(kind, high, low) else return :damaged(:impossible_value)

  :intact(Record {
    counter: Int(head % 16) * 256 + count,
    clock: (Int(clock_high) * 256 + clock_middle) * 256 + clock_low,
    event,
  })
}

fn decode_event(kind: u8, high: u8, low: u8) -> Event? {
  match kind {
    0xA => :full(try SensorValue.of(signed(high) * 256 + low))
    0xC if low == 0 => :change(signed(high))
    0xD if low <= 1 => :door(signed(high), low == 1)
    0xB if high == 0 and low <= 1 => :restart(low == 1)
    else => none
  }
}

fn signed(byte: u8) -> Change {
  if byte < 128 { Int(byte) } else { Int(byte) - 256 }
}

pub fn encode(record: Record) -> List<u8> {
  body = encode_body(record)
  body + [checksum(body)]
}

fn encode_body(record: Record) -> List<u8> {
  (kind, high, low) = match record.event {
    :full(temperature) => (0xA, temperature.floor_div(256), temperature)
    :change(amount) => (0xC, amount, 0)
    :door(amount, is_open) => (0xD, amount, if is_open { 1 } else { 0 })
    :restart(is_clock_lost) => (0xB, 0, if is_clock_lost { 1 } else { 0 })
  }

  [
    u8(kind * 16 + record.counter / 256),
    u8(record.counter % 256),
    u8(record.clock / 65536),
    u8(record.clock / 256 % 256),
    u8(record.clock % 256),
    u8(high.floor_mod(256)),
    u8(low.floor_mod(256)),
  ]
}

// This is CRC-8 with the polynomial 0x07.
pub fn checksum(body: [u8]) -> u8 {
  claim result == crc_of(body)

  var crc: u8 = 0
  for byte in body { crc = mix(crc ^ byte) }

  crc
}

// Takes one byte through all eight rounds of the CRC at once.
fn mix(byte: u8) -> u8 {
  claim result == eight_rounds(byte)

  carried = (byte >> 6) ^ (byte >> 7)
  both = byte ^ carried
  both ^ (both <<% 1) ^ (both <<% 2)
}

spec fn crc_of(body: [u8]) -> u8 {
  last = body.last() else return 0
  eight_rounds(crc_of(body[..body.size - 1]) ^ last)
}

// The CRC as textbooks give it, a bit at a time.
spec fn eight_rounds(byte: u8) -> u8 {
  round(round(round(round(round(round(round(round(byte))))))))
}

spec fn round(crc: u8) -> u8 {
  if crc >= 0x80 { (crc <<% 1) ^ 0x07 } else { crc <<% 1 }
}

spec fn differ_only_at(at: Int, good: [u8], bad: [u8]) -> Bool {
  good.size == bad.size and every i in 0..good.size { (good[i] == bad[i]) == (i != at) }
}

pub proof fn reads_back(record: Record) { claim decode(encode(record)) == :intact(record) }

pub proof fn one_wrong_byte_is_caught(at: Int, good: [u8], bad: [u8]) {
  require decode(good) is :intact(_)
  require 0 <= at < slot_size and differ_only_at(at, good, bad)
  claim decode(bad) is :damaged(_)

  crc_notices(at, good[..7], bad[..7])
}

pub proof fn one_wrong_byte_in_a_blank_slot_is_caught(at: Int, blank: [u8], bad: [u8]) {
  require blank.size == slot_size and decode(blank) == :erased
  require 0 <= at < slot_size and differ_only_at(at, blank, bad)
  claim decode(bad) is :damaged(_)
}

// No kind is F, and if the next six bytes are all FF, the check isn't.
proof fn record_is_far_from_blank(bytes: [u8]) {
  require bytes.size == 8 and 0xA0 <= bytes[0] <= 0xDF and bytes[7] == crc_of(bytes[..7])
  claim bytes.count(byte => byte != 0xFF) >= 2

  prove any i in 1..8 { bytes[i] != 0xFF }
}

proof fn crc_notices(at: Int, good: [u8], bad: [u8]) {
  require differ_only_at(at, good, bad)
  claim (crc_of(good) != crc_of(bad)) == (0 <= at < good.size)

  if good.size > 0 {
    last = good.size - 1
    crc_notices(at, good[..last], bad[..last])
    rounds_lose_nothing(crc_of(good[..last]) ^ good[last], crc_of(bad[..last]) ^ bad[last])
  }
}

proof fn rounds_lose_nothing(a: u8, b: u8) {
  claim (eight_rounds(a) == eight_rounds(b)) == (a == b)
}
