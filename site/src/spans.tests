import ./helpers { broken, intact, points_of }
import ./record { Event, Slot }

const damage = State.unknown(:lost(:damage))
const restart = State.unknown(:lost(:restart))
const clock_jump = State.unknown(:clock_jump)
const clock_stopped = State.unknown(:clock_stopped)

// Each span's state, minutes and gaps, for a limit of −18 °C.
fn judged(slots: [Slot]) -> List<(State, Int, Int)> {
  divide(points_of(slots), -180).map(span => (span.state, span.minutes, span.gaps))
}

test "the limit itself is cold, and a span that crosses it either way is warm" {
  slots = [
    intact(1, 0, :full(-181)),
    intact(2, 5, :change(1)),
    intact(3, 9, :change(1)),
    intact(4, 12, :change(-1)),
  ]

  expect judged(slots) == [(:cold, 5, 0), (:warm, 4, 0), (:warm, 3, 0)]
}

test "the time around damage is unknown, though both sides are cold" {
  slots = [intact(1, 0, :full(-250)), broken, intact(3, 10, :change(0)), intact(4, 15, :full(-250))]
  expect judged(slots) == [(damage, 10, 0), (damage, 5, 0)]
}

test "the time around a missing record is unknown, even between full readings" {
  expect judged([intact(1, 100, :full(-250)), intact(3, 104, :full(-250))])
    == [(:unknown(:lost(:missing_records)), 4, 0)]
}

test "damage can't be timed if the clock moved further than the lost records explain" {
  expect judged([intact(1, 0, :full(-250)), broken, intact(3, 11, :full(-250))]) == [(damage, 0, 1)]
}

test "damage at the end of the log has no length" {
  expect judged([intact(1, 0, :full(-250)), broken, broken]) == [(damage, 0, 1)]
}

test "a power cut is timed only if the clock was kept" {
  before = intact(1, 100, :full(-250))
  expect judged([before, intact(2, 190, :restart(false))]) == [(restart, 90, 0)]
  expect judged([before, intact(2, 90, :restart(false))]) == [(restart, 0, 1)]
  expect judged([before, intact(2, 102, :restart(true))]) == [(restart, 0, 1)]
}

test "a power cut isn't timed by a lost clock just because its restart is damaged" {
  // The battery is flat, so every cut loses the clock. The second one could have lasted all night.
  slots = [
    intact(1, 0, :restart(true)),
    intact(2, 0, :full(-250)),
    broken,
    intact(4, 0, :full(-190)),
  ]
  expect judged(slots) == [(restart, 0, 0), (damage, 0, 1)]
}

test "lost records are timed only if the clock is too far on to have restarted among them" {
  before = intact(1, 2, :full(-250))
  expect judged([before, broken, broken, intact(4, 10, :full(-250))]) == [(damage, 0, 1)]
  expect judged([before, broken, broken, intact(4, 11, :full(-250))]) == [(damage, 9, 0)]
}

test "a clock that jumps either way adds no time and takes none away" {
  before = intact(1, 100, :full(-250))
  expect judged([before, intact(2, 99, :change(0))]) == [(clock_jump, 0, 1)]
  expect judged([before, intact(2, 106, :change(0))]) == [(clock_jump, 0, 1)]
}

test "a clock that stands still is a gap between two readings, but not beside any other record" {
  (before, is_first_a_reading) =
    each((Event.full(-250), true), (Event.change(0), true), (Event.door(0, true), false))
  (after, is_second_a_reading) =
    each((Event.full(-250), true), (Event.change(0), true), (Event.door(0, false), false))
  slots = [intact(0, 95, :full(-250)), intact(1, 100, before), intact(2, 100, after)]
  expect points_of(slots).all(point => point.temperature() == -250)
  expect judged(slots)[1]
    == if is_first_a_reading and is_second_a_reading {
      (clock_stopped, 0, 1)
    } else {
      (:cold, 0, 0)
    }

  expect judged([intact(1, 100, before), intact(2, 100, :restart(false)), intact(3, 100, after)])
    == [(restart, 0, 0), (restart, 0, 0)]
}

test "a stopped clock is still a gap where the time is unknown for another reason" {
  before = intact(1, 100, :full(-250))
  expect judged([before, broken, intact(3, 100, :full(-250))]) == [(damage, 0, 1)]
  expect judged([before, intact(3, 100, :full(-250))])
    == [(:unknown(:lost(:missing_records)), 0, 1)]
  expect judged([intact(1, 100, :change(0)), intact(2, 100, :change(0))])
    == [(:unknown(:lost(:no_start)), 0, 1)]
}

expect judged([]) == [] and judged([intact(1, 0, :full(0))]) == []
