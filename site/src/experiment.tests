import ./dump_helpers { cold_records, log_of }
import ./harm_helpers { Harm, harmed }
import ./record { Counter }
import ./room_helpers { Happening, Limit, SlotCount, run }
import ./timeline

// Tries the page's experiment on each record of a memory whose counters are all close together.
fn expect_no_gain_from_damage(log: Log, limit: Int) {
  before = timeline.build(log.points, limit).totals
  for point in log.points {
    if point.slot is not :intact(_) { continue }
    damaged = with_damage(log, point.position) catch refusal {
      beside = [-1, 1].map(step => log.slots[(point.position + step).floor_mod(log.slots.size)])
      expect refusal == :adds_known_time and beside.any(slot => slot is :damaged(:stale(_)))
      continue
    }

    after = timeline.build(damaged.points, limit).totals
    expect damaged.slots[point.position] == :damaged(:failed_check)
    expect after.cold <= before.cold and after.warm <= before.warm
  }
}

test "damaging one more record leaves an order, and never adds to the time that's known" (
  slot_count: SlotCount,
  counter: Counter,
  happenings: List<Happening>,
  limit: Limit,
  harms: List<Harm>,
) {
  (written, facts) = run(slot_count, counter, happenings)
  log = log_of(harmed(written, facts, harms[..min(harms.size, 3)]))
  expect_no_gain_from_damage(log, limit)
}

test "added damage gains no known time in a small memory with any two records out of place" {
  for one in 0..16 {
    for other in 0..16 {
      expect_no_gain_from_damage(cold_records([0, one, 2, other, 4]).log(), -180)
    }
  }
}
