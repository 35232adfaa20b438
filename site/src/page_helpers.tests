import test_tabs { BrowserTab, css, open_tab }
import ./dump_helpers { TestDump, cold_ring, full_reading, two_spells }

// This dump was worked out apart from the page's own encoder. From oldest to newest, it holds:
//
//     address  counter  clock  record               temperature  until the next record
//     0028     4092     22:00  change +0.2          unknown      5 min unknown
//     0030     4093     22:05  full reading         −20.0        5 min cold
//     0038     4094     22:10  change +1.0          −19.0        2 min cold
//     0040     4095     22:12  door opened, +0.5    −18.5        3 min warm
//     0048     0        22:15  change +2.5          −16.0        4 min warm
//     0050     1        22:19  door closed, +4.0    −12.0        6 min unknown
//     0058                     damaged              unknown
//     0060     3        22:25  change −5.0          unknown      5 min unknown
//     0068     4        22:30  full reading         −19.0        3 min cold
//     0000     5        22:33  change −0.5          −19.5        can't be timed
//     0008     6        00:00  restart, clock lost  unknown      0 min unknown
//     0010     7        00:00  full reading         −17.0        5 min warm
//     0018     8        00:05  change −2.0          −19.0        4 min cold
//     0020     9        00:09  change −1.0          −20.0
pub const short_night = """
  0000: C0 05 38 56 29 FB 00 7F
  0008: B0 06 00 00 00 00 01 09
  0010: A0 07 00 00 00 FF 56 86
  0018: C0 08 00 00 05 EC 00 FF
  0020: C0 09 00 00 09 F6 00 F9
  0028: CF FC 38 56 08 02 00 5E
  0030: AF FD 38 56 0D FF 38 06
  0038: CF FE 38 56 12 0A 00 81
  0040: DF FF 38 56 14 05 01 C2
  0048: C0 00 38 56 17 19 00 56
  0050: D0 01 38 56 1B 28 00 BA
  0058: C0 02 38 56 1C E6 00 68
  0060: C0 03 38 56 21 CE 00 60
  0068: A0 04 38 56 26 FF 42 68
  """

// This one was worked out in the same way, and has what the first lacks. No reading is warm.
//
//     address  counter  clock  record               temperature  until the next record
//     0000     10       22:00  full reading         −20.0        5 min cold
//     0008     11       22:05  change +0.1          −19.9        10 min unknown, as 12 is missing
//     0010     13       22:15  change +0.1          unknown      5 min unknown
//     0018     14       22:20  full reading         −20.0        can't be timed
//     0020     15       21:25  change +0.0          −20.0        15 min unknown
//     0028     16       21:30  change +0.0          unknown
//     0030                     a copy of 0028       unknown
//     0038     18       21:40  full reading         −21.0
//     0040                     never written
//     0048                     never written
const rough_night = """
  0000: A0 0A 38 56 08 FF 38 DF
  0008: C0 0B 38 56 0D 01 00 B8
  0010: C0 0D 38 56 17 01 00 6B
  0018: A0 0E 38 56 1C FF 38 72
  0020: C0 0F 38 55 E5 00 00 AC
  0028: C0 10 38 55 EA 00 00 E5
  0030: C0 10 38 55 EA 00 00 E5
  0038: A0 12 38 55 F4 FF 2E C0
  0040: FF FF FF FF FF FF FF FF
  0048: FF FF FF FF FF FF FF FF
  """

// Eight readings of −10.0 °C, five minutes apart.
pub const warm_dump = """
  A000385590FF9C75 A001385595FF9C9C A00238559AFF9CA0 A00338559FFF9C49
  A0043855A4FF9C9B A0053855A9FF9C23 A0063855AEFF9C4E A0073855B3FF9C54
  """

// Thirty-two slots, of which the last hour's are warm.
pub fn warm_ending() -> TestDump {
  var dump = cold_ring(32, 32)
  for number in 20..32 { dump.slots[number] = full_reading(number, temperature: -20) }
  dump
}

pub fn paste_dump(tab: BrowserTab, text: Str) {
  tab.click("Paste a dump")
  tab.type("Hex dump", text)
  tab.click("Read the dump")
}

// Loads the page, and pastes straight onto it.
pub fn open_text(text: Str) -> BrowserTab {
  tab = open_tab("/")
  tab.paste("Paste a dump", text)
  tab
}

pub fn open_short_night() -> BrowserTab { open_text(short_night) }

pub fn open_rough_night() -> BrowserTab { open_text(rough_night) }

pub fn open_dump(dump: TestDump) -> BrowserTab { open_text(dump.hex()) }

pub fn report_lines(tab: BrowserTab) -> List<Text> {
  tab.click("Copy report")
  report = tab.copied() else panic("nothing was copied")
  report.lines().map(line => Text(line))
}

// The top of the inspector: the temperature, the kind of record and its place.
pub fn selected(tab: BrowserTab) -> Text {
  tab.texts(css("#inspector .display, #inspector h2, #place")).join(" | ")
}

pub fn decided(tab: BrowserTab) -> Text { tab.texts(css("#decision")).join(" | ") }

pub fn allow(tab: BrowserTab, minutes: Str) { tab.type("Allowed minutes in a row", minutes) }

// Replaces the field's text in one go, as typing would empty it on the way.
pub fn set_stock(tab: BrowserTab, typed: Str) {
  tab.press_in("Stock came in", "ctrl+a")
  if typed.is_empty() { tab.press("backspace") } else { tab.paste("Stock came in", typed) }
}

// The decision, and the note under it if there is one.
pub fn answer(tab: BrowserTab) -> List<Text> { tab.texts(css("#decision, #decision + p")) }

// The answers for `two_spells`, with no time for the stock and with 21:05.
pub const over_for_50 = "Over the allowance of 30 min: above −18.0 °C for at least 50 min in a row."

pub const since_21_05: List<Text> = [
  "Within the allowance of 30 min, from 7 Jan 2027, 21:05 to 22:55.",
  "Stock came in 7 Jan 2027, 21:05. Earlier spells left out: 1.",
]

pub fn open_at_21_05() -> BrowserTab {
  tab = open_dump(two_spells())
  tab.type("Stock came in", "2027-01-07 21:05")
  tab
}
