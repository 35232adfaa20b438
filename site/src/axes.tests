import ./helpers { broken, intact, points_of }
import ./record { Slot }

fn percents(slots: [Slot]) -> List<F64> {
  places(slots.size, spans.divide(points_of(slots), 0)).map(place => (place * 100.0).round())
}

// The clock goes back an hour after the third record.
const set_back: List<Slot> = [
  intact(1, 118, :full(-200)),
  intact(2, 120, :change(0)),
  intact(3, 125, :change(0)),
  intact(4, 68, :change(0)),
  intact(5, 73, :change(0)),
  intact(6, 76, :change(0)),
]

test "points go from left to right when the clock goes back" {
  expect percents(set_back) == [0.0, 10.0, 35.0, 60.0, 85.0, 100.0]
}

test "the ticks follow the clock back, and skip the jump" {
  points = points_of(set_back)
  found = ticks(points, spans.divide(points, 0), percents(set_back), 8)
  expect found.map(tick => (tick.x, Int(tick.clock))) == [(10.0, 120), (70.0, 70), (95.0, 75)]
}

test "a damaged record is halfway between its neighbors" {
  expect percents([intact(1, 0, :full(0)), broken, intact(3, 10, :full(0))]) == [0.0, 50.0, 100.0]
}

test "a very long power cut is drawn short" {
  expect percents([
    intact(1, 0, :full(0)), intact(2, 5, :change(0)), intact(3, 90_000, :restart(false)),
  ]) == [0.0, 50.0, 100.0]
}

expect percents([]) == [] and percents([broken]) == [50.0]

test "the scale holds the readings and the limit" {
  points = points_of([intact(1, 0, :full(-213)), intact(2, 5, :full(-190))])
  expect scale(points, -180).lines() == [-220, -210, -200, -190, -180, -170]
  expect scale(points, 0).lines() == [-250, -200, -150, -100, -50, 0, 50]
  expect scale([], -180).y(-180) == 50.0
}
