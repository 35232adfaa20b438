import ./helpers { broken, intact, points_of }
import ./record { Slot }

fn marked(slots: [Slot]) -> List<(Kind, Int, Int)> {
  points = points_of(slots)
  find(points, spans.divide(points, 0)).map(mark => (mark.kind, Int(mark.from), Int(mark.to)))
}

const opened = intact(1, 0, :door(0, true))
const later = intact(2, 5, :full(0))

test "the door is open until it closes, or until the log ends" {
  expect marked([opened, later, intact(3, 6, :door(0, false)), intact(4, 10, :change(0))])
    == [(:door, 0, 2)]
  expect marked([opened, later]) == [(:door, 0, 1)]
}

test "the door isn't shown as open through damage or a restart" {
  expect marked([opened, later, broken, intact(4, 15, :full(0))])
    == [(:door, 0, 1), (:damage, 2, 2)]
  expect marked([opened, later, intact(3, 50, :restart(false))])
    == [(:door, 0, 1), (:restart, 2, 2)]
}

expect marked([later, intact(3, 2, :change(0))]) == [(:clock_jump, 0, 1)]
expect marked([later, intact(3, 5, :change(0))]) == [(:clock_stopped, 0, 1)]
