import ./record { ClockTime, Record }

const broken = Slot.damaged(:failed_check)

fn numbered(counter: Counter, clock: ClockTime = 0) -> Slot {
  :intact(Record { counter, clock, event: :change(0) })
}

fn positions(slots: [Slot]) -> List<Int>? {
  (try oldest_first(slots)).map(entry => Int(entry.position))
}

test "the oldest record is the one after the last overwrite" {
  expect positions([numbered(14), numbered(15), numbered(12), numbered(13)]) == [2, 3, 0, 1]
}

test "the counter rolls over from 4095 to 0" {
  expect positions([numbered(1), numbered(4094), numbered(4095), numbered(0)]) == [1, 2, 3, 0]
}

test "a clock that runs backward changes nothing" {
  expect positions([numbered(7, clock: 900), numbered(8, clock: 0), numbered(6, clock: 950)])
    == [2, 0, 1]
}

test "a record left over from the last lap is the oldest, wherever it lies" {
  expect positions([numbered(14), numbered(11), numbered(16), numbered(13)]) == [1, 3, 0, 2]
}

test "damaged slots keep their places, across the end of the memory too" {
  expect positions([broken, numbered(15), numbered(12), broken]) == [2, 3, 0, 1]
}

test "damage between the newest and the oldest record is taken as the newest" {
  expect positions([numbered(14), broken, numbered(12), numbered(13)]) == [2, 3, 0, 1]
}

test "damage at the start of a memory that hasn't filled is the oldest" {
  expect positions([broken, broken, numbered(2), broken, :erased]) == [0, 1, 2, 3]
}

test "a memory with no intact record is left in its own order" {
  expect positions([broken, :erased, broken]) == [0, 2]
  expect positions([]) == []
}

test "counters that are half of their range apart have no order" {
  expect positions([numbered(2047), numbered(0)]) == [1, 0]
  expect positions([numbered(2048), numbered(0)]) is none
  expect positions([numbered(2049), numbered(0)]) == [0, 1]
}

test "two records with one counter are both damaged" {
  bytes =
    [5, 6, 5].flat_map(counter => record.encode(Record { counter, clock: 0, event: :change(0) }))
  expect read_slots(bytes) == [:damaged(:shared_counter), numbered(6), :damaged(:shared_counter)]
}

test "a damaged record shares its counter with nothing" {
  good = record.encode(Record { counter: 5, clock: 0, event: :change(0) })
  expect read_slots(good + good[..7] + [good[7] ^ 1] + good[..7])
    == [numbered(5), broken, :damaged(:cut_short)]
}

test "any ring is read from its write position" (
  first: Counter,
  turn: u8,
  clocks: List<ClockTime>,
) {
  size = clocks.size
  var slots = List.filled(size, Slot.erased), expected = List<Int>()
  for age, clock in clocks {
    slots[(age + turn) % size] = numbered((first + age) % counter_range, clock: clock)
    expected.push((age + turn) % size)
  }

  expect positions(slots) == expected
}
