import codec

fn decode_hex(hex: Str) -> Slot { decode(codec.from_hex(hex) else panic("not hex")) }

// The CRC as textbooks give it, a bit at a time.
fn plain_crc(bytes: [u8]) -> u8 {
  var crc: u8 = 0
  for byte in bytes {
    crc ^= byte
    for _ in 0..8 {
      crc = if crc >= 0x80 { (crc <<% 1) ^ 0x07 } else { crc <<% 1 }
    }
  }

  crc
}

fn decode_with_good_check(hex: Str) -> Slot {
  body = codec.from_hex(hex) else panic("not hex")
  decode(body + [plain_crc(body)])
}

// This is the published check value of CRC-8/SMBUS.
expect plain_crc("123456789") == 0xF4

test "the checksum is the usual CRC-8" (body: [u8; 7]) { expect checksum(body) == plain_crc(body) }

test "each field is read from its own bytes" {
  expect decode_with_good_check("A3A2384B1CFF2E")
    == :intact(Record { counter: 0x3A2, clock: 0x384B1C, event: :full(-210) })
}

test "each kind of record is read" {
  expect decode_with_good_check("A0000000000105").record()?.event == :full(261)
  expect decode_with_good_check("C000000000FD00").record()?.event == :change(-3)
  expect decode_with_good_check("D0000000007F01").record()?.event == :door(127, true)
  expect decode_with_good_check("D0000000008000").record()?.event == :door(-128, false)
  expect decode_with_good_check("B0000000000001").record()?.event == :restart(true)
  expect decode_with_good_check("B0000000000000").record()?.event == :restart(false)
}

test "a slot that the logger couldn't have written is damaged" {
  expect decode_hex("A3A2384B1CFF2E00") == :damaged(:failed_check)
  expect decode_hex("A3A2384B") == :damaged(:cut_short)
  expect decode_hex("0000000000000000") == :damaged(:unknown_kind)
  for hex in ["A0000000000259", "C0000000000101", "D0000000000002", "B0000000000100"] {
    expect decode_with_good_check(hex) == :damaged(:impossible_value)
  }
}

expect decode_hex("FFFFFFFFFFFFFFFF") == :erased

test "no single wrong byte turns a blank slot into a record" {
  for at in 0..8 {
    for wrong in 0..255 {
      var bytes = List.filled(8, u8(0xFF))
      bytes[at] = u8(wrong)
      expect decode(bytes) is :damaged(_)
    }
  }
}
