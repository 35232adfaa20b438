// What the page makes of a slot that has stuck, and kept its record from an earlier lap.
import test_tabs { css }
import ./dump_helpers { TestDump, cold_records, cold_ring, full_reading }
import ./page_helpers { open_dump, report_lines, selected }
import ./record { Record }

with test_tabs

// Slot 100 is a lap behind, which in this memory is half of the counter's range.
fn largest_stuck_ring() -> TestDump {
  var dump = cold_ring(2048, 3000)
  dump.slots[100] = full_reading(100)
  dump
}

test "one stuck slot doesn't get the largest memory refused" {
  set_time_limit(120s)
  tab = open_dump(largest_stuck_ring())
  expect tab.texts(css("dialog .alert")) == []
  expect tab.texts(css(".figures dd")) == ["0 min", "10 min", "170 h 25 min", "−20.0 °C"]
  expect report_lines(tab).has("Records: 2048, with 1 damaged")
  expect tab.texts(css("tbody .finding, tbody .address")) == ["Unknown: damaged record", "0320"]
  tab.click("Show the bytes at 0320")
  expect selected(tab) == "--.- °C | Damaged | 1197 of 2048, at 0320"
  expect tab.texts(css(".field dd"))
    == ["This record is left from an earlier lap: counter 2148 belonged here."]
}

test "a reading that's stuck from two weeks ago doesn't make the headline" {
  var dump = cold_ring(32, 4000)
  dump.slots[5] = full_reading(5, temperature: -20)
  tab = open_dump(dump)
  expect tab.texts(css("#headline")) == ["No reading above −18.0 °C, but the log is incomplete"]
  expect tab.texts(css(".figures dd")) == ["0 min", "10 min", "2 h 25 min", "−20.0 °C"]
  expect tab.has_text(css("#ending"), "is from 21 Jan 2027, 17:15,")
}

test "a stale record is found where the counter rolls over" {
  var dump = TestDump {}
  for number, counter in [4094, 4095, 100, 1, 2] {
    found = record.decode(full_reading(number)).record() else panic("not a record")
    dump.slots.push(record.encode(Record { ..found, counter }))
  }

  tab = open_dump(dump)
  expect tab.texts(css(".line.damaged .address")) == ["0010"]
  expect tab.texts(css(".figures dd")) == ["0 min", "10 min", "10 min", "−20.0 °C"]
}

test "records that have only changed places aren't stale" {
  tab = open_dump(cold_records([0, 4, 2, 3, 1, 5]))
  expect tab.count(css(".line.damaged")) == 0
  expect tab.texts(css("#headline")) == ["At or below −18.0 °C for all 25 min"]
}

test "damage that would leave the counters with no order isn't added, and the page says why" {
  set_time_limit(120s)
  tab = open_dump(largest_stuck_ring())
  tab.click("Show the bytes at 0320")
  tab.click("Older record")
  tab.click("What if it were damaged?")
  expect tab.is_visible(
    "Nothing was changed. Without this record, the stale one beside it would be believed, and the counters would be too far apart to put in order."
  )
  expect selected(tab) == "−20.0 °C | Full reading | 1196 of 2048, at 0318"
  expect tab.texts(css(".figures dd")) == ["0 min", "10 min", "170 h 25 min", "−20.0 °C"]
  expect tab.count(css(".altered")) == 0
}

test "damage that would make unknown time count as cold isn't added, and the page says why" {
  // Only record 0 shows that 100 is stale, and 100 would vouch for the time up to 101.
  tab = open_dump(cold_records([0, 100, 2, 101]))
  tab.click(css("#slot-0"))
  tab.click("What if it were damaged?")
  expect tab.texts(css(".figures dd")) == ["0 min", "8 h 25 min", "0 min", "−20.0 °C"]
  expect tab.is_visible(
    "Nothing was changed. Without this record, the stale one beside it would be believed, and unknown time would count as known."
  )
  expect tab.count(css(".altered")) == 0
}

test "other damage beside a stuck slot is added, and the slot is then read like any other" {
  tab = open_dump(cold_records([0, 100, 2, 3]))
  expect tab.texts(css(".line.damaged .address")) == ["0008"]
  tab.click(css("#slot-0"))
  tab.click("What if it were damaged?")
  expect tab.texts(css(".line.damaged .address")) == ["0000"] and tab.count(css(".altered")) == 1
}
