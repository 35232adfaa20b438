import ./helpers { broken, intact, points_of }

fn mixed_points() -> List<Point> {
  points_of([
    intact(1, 0, :full(-200)),
    intact(2, 5, :change(5)),
    intact(3, 9, :change(5)),
    intact(4, 12, :change(30)),
    intact(5, 17, :change(10)),
    broken,
    intact(7, 27, :change(100)),
    intact(8, 3, :full(-190)),
    intact(9, 5, :change(0)),
  ])
}

test "neighboring spans in one state make one stretch" {
  expect build(mixed_points(), -180).stretches == [
    Span { from: 0, to: 2, state: :cold, minutes: 9, gaps: 0 },
    Span { from: 2, to: 4, state: :warm, minutes: 8, gaps: 0 },
    Span { from: 4, to: 7, state: :unknown(:lost(:damage)), minutes: 10, gaps: 1 },
    Span { from: 7, to: 8, state: :cold, minutes: 2, gaps: 0 },
  ]
}

test "the limit moves time between warm and cold, and never touches unknown time" {
  expect build(mixed_points(), -180).totals == Totals { warm: 8, cold: 11, unknown: 10, gaps: 1 }
  expect build(mixed_points(), 600).totals == Totals { warm: 0, cold: 19, unknown: 10, gaps: 1 }
  expect build(mixed_points(), -600).totals == Totals { warm: 19, cold: 0, unknown: 10, gaps: 1 }
}

test "the warmest point is the warmest that's known" {
  expect readings.warmest(mixed_points())?.position == 4
  expect readings.warmest(mixed_points()[5..7]) is none
}

expect build([], -180).totals == Totals { warm: 0, cold: 0, unknown: 0, gaps: 0 }
