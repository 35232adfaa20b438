import ./helpers { broken, intact }
import ./record { ClockTime, Record }

fn numbered(counter: Counter, clock: ClockTime = 0) -> Slot { intact(counter, clock, :change(0)) }

fn positions(slots: [Slot]) -> List<Int>? {
  (try oldest_first(slots)).map(entry => Int(entry.position))
}

fn read_counters(counters: [Counter]) -> List<Slot> {
  read_slots(counters.flat_map(counter => record.encode(Record {
    counter,
    clock: 0,
    event: :change(0),
  })))
}

fn stale(expected: Counter) -> Slot { :damaged(:stale(expected)) }

test "the oldest record is the one after the last overwrite" {
  expect positions([numbered(14), numbered(15), numbered(12), numbered(13)]) == [2, 3, 0, 1]
}

test "the counter rolls over from 4095 to 0" {
  expect positions([numbered(1), numbered(4094), numbered(4095), numbered(0)]) == [1, 2, 3, 0]
}

test "a clock that runs backward changes nothing" {
  expect positions([numbered(7, clock: 900), numbered(8, clock: 0), numbered(6, clock: 950)])
    == [2, 0, 1]
}

test "a record left over from the last lap is the oldest, wherever it lies" {
  expect positions([numbered(14), numbered(11), numbered(16), numbered(13)]) == [1, 3, 0, 2]
}

test "damaged slots keep their places, across the end of the memory too" {
  expect positions([broken, numbered(15), numbered(12), broken]) == [2, 3, 0, 1]
}

test "damage between the newest and the oldest record is taken as the newest" {
  expect positions([numbered(14), broken, numbered(12), numbered(13)]) == [2, 3, 0, 1]
}

test "damage at the start of a memory that hasn't filled is the oldest" {
  expect positions([broken, broken, numbered(2), broken, :erased]) == [0, 1, 2, 3]
}

test "a memory with no intact record is left in its own order" {
  expect positions([broken, :erased, broken]) == [0, 2]
  expect positions([]) == []
}

test "counters that are half of their range apart have no order" {
  expect positions([numbered(2047), numbered(0)]) == [1, 0]
  expect positions([numbered(2048), numbered(0)]) is none
  expect positions([numbered(2049), numbered(0)]) == [0, 1]
}

test "two records with one counter are both damaged" {
  expect read_counters([5, 6, 5])
    == [:damaged(:shared_counter), numbered(6), :damaged(:shared_counter)]
}

test "a damaged record shares its counter with nothing" {
  good = record.encode(Record { counter: 5, clock: 0, event: :change(0) })
  expect read_slots(good + good[..7] + [good[7] ^ 1] + good[..7])
    == [numbered(5), broken, :damaged(:cut_short)]
}

test "a record is stale from exactly a lap away, behind or ahead" {
  for counter in [4093, 5, 2049] { expect read_counters([0, counter, 2, 3])[1] == stale(1) }
  for counter in [4094, 4] {
    expect read_counters([0, counter, 2, 3])[1] == numbered(counter)
  }
}

test "the last slot is next to the first" {
  expect read_counters([8, 13, 10, 11])[0] == stale(12)
  expect read_counters([12, 9, 10, 100])[3] == stale(11)
}

test "shared counters are set aside before any record is judged stale" {
  shared = Slot.damaged(:shared_counter)
  expect read_counters([10, 100, 12, 100]) == [numbered(10), shared, numbered(12), shared]
  expect read_counters([10, 100, 12, 12]) == [numbered(10), numbered(100), shared, shared]
}

test "all records are judged at once, so a stuck slot just before the newest takes it along" {
  expect read_counters([10, 6, 12, 8, 9])
    == [numbered(10), stale(11), stale(7), numbered(8), numbered(9)]
}

test "two stuck slots side by side are taken at their word" {
  counters: List<Counter> = [20, 15, 16, 23, 24, 25]
  expect read_counters(counters) == counters.map(counter => numbered(counter))
}

test "any ring is read from its write position" (
  first: Counter,
  turn: u8,
  clocks: List<ClockTime>,
) {
  size = clocks.size
  var slots = List.filled(size, Slot.erased), expected = List<Int>()
  for age, clock in clocks {
    slots[(age + turn) % size] = numbered((first + age) % counter_range, clock: clock)
    expected.push((age + turn) % size)
  }

  expect positions(slots) == expected
}
