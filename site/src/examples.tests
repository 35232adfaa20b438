import ./dump_helpers { log_of }
import ./spans { State }
import ./timeline { Totals }

fn states(example: Example) -> List<State> {
  timeline.build(log_of(example.bytes()).points, -180).stretches.map(stretch => stretch.state)
}

test "the first example has an overwrite, a rollover, damage and a lost clock" {
  found = log_of(Example.door_ajar.bytes())
  expect found.points[0].position != 0 and found.rollover() is not none
  expect found.damaged_count() == 3
  expect found.records().any(it => it.event == :restart(true))
}

test "the quiet night is twelve cold hours" {
  expect timeline.build(log_of(Example.quiet_night.bytes()).points, -180).totals
    == Totals { warm: 0, cold: 720, unknown: 0, gaps: 0 }
}

test "the clocks go back while the room is warm" {
  expect states(:clocks_go_back)[..5] == [:cold, :warm, :unknown(:clock_jump), :warm, :cold]
}

test "the failing chip has no warm reading, but much that's unknown" {
  totals = timeline.build(log_of(Example.failing_chip.bytes()).points, -180).totals
  expect totals.warm == 0 and totals.unknown > 240
}
