import ./dump_helpers { log_of }
import ./harm_helpers { Harm, harmed }
import ./helpers { broken, intact, points_of }
import ./record { Counter }
import ./room_helpers { Happening, Limit, SlotCount, record_numbers, run }
import ./verdict

fn mixed_points() -> List<Point> {
  points_of([
    intact(1, 0, :full(-200)),
    intact(2, 5, :change(5)),
    intact(3, 9, :change(5)),
    intact(4, 12, :change(30)),
    intact(5, 17, :change(10)),
    broken,
    intact(7, 27, :change(100)),
    intact(8, 3, :full(-190)),
    intact(9, 5, :change(0)),
  ])
}

test "neighboring spans in one state make one stretch" {
  expect build(mixed_points(), -180).stretches == [
    Span { from: 0, to: 2, state: :cold, minutes: 9, gaps: 0 },
    Span { from: 2, to: 4, state: :warm, minutes: 8, gaps: 0 },
    Span { from: 4, to: 7, state: :unknown(:lost(:damage)), minutes: 10, gaps: 1 },
    Span { from: 7, to: 8, state: :cold, minutes: 2, gaps: 0 },
  ]
}

test "the limit moves time between warm and cold, and never touches unknown time" {
  expect build(mixed_points(), -180).totals == Totals { warm: 8, cold: 11, unknown: 10, gaps: 1 }
  expect build(mixed_points(), 600).totals == Totals { warm: 0, cold: 19, unknown: 10, gaps: 1 }
  expect build(mixed_points(), -600).totals == Totals { warm: 19, cold: 0, unknown: 10, gaps: 1 }
}

test "the warmest point is the warmest that's known" {
  expect readings.warmest(mixed_points())?.position == 4
  expect readings.warmest(mixed_points()[5..7]) is none
}

expect build([], -180).totals == Totals { warm: 0, cold: 0, unknown: 0, gaps: 0 }

test "a damaged memory never gives a wrong temperature or length, or calls warm time cold" (
  slot_count: SlotCount,
  counter: Counter,
  happenings: List<Happening>,
  limit: Limit,
  harms: List<Harm>,
) {
  (written, facts) = run(slot_count, counter, happenings)

  // Much damage leaves little that's known, so this also tries each smaller amount.
  for harm_count in 0..=min(harms.size, 12) {
    taken = if harm_count == 12 { harms[..] } else { harms[..harm_count] }
    log = log_of(harmed(written, facts, taken))
    number = record_numbers(log, facts)
    for index, point in log.points {
      if point.temperature() is some(temperature) {
        expect number[index].map(it => facts[it].temperature) == temperature
      }
    }

    timeline = build(log.points, limit)
    for span in timeline.spans {
      if span.gaps > 0 { continue }
      (from, to) = (number[span.from] else panic("damaged"), number[span.to] else panic("damaged"))

      // A clock that's moved by less than five minutes for each record can't be told from one that
      // wasn't.
      expect span.minutes == facts[to].minute - facts[from].minute
        or facts[from + 1..=to].any(fact => fact.is_after_clock_move)

      if span.state is :unknown(_) { continue }
      expect to == from + 1 and not facts[to].is_restart
      expect (span.state == :cold) == (max(facts[from].temperature, facts[to].temperature) <= limit)
    }

    if verdict.finding(log.points, timeline) == :cold {
      known = number.filter_map(it => it)
      expect facts[known[0]..=known[known.size - 1]].all(
        fact => fact.temperature <= limit and not fact.is_restart
      )
    }
  }
}

test "with a flat battery, every length that's given is the time that really passed" (
  slot_count: SlotCount,
  counter: Counter,
  drawn: List<Happening>,
  harms: List<Harm>,
) {
  // Nobody sets the clock, and every power cut loses it.
  happenings = ([Happening.power_cut(0, true)] + drawn).map(happening => match happening {
    :power_cut(minutes, _) => Happening.power_cut(minutes, true)
    :move_clock(_) => Happening.sample(5, 0)
    else => happening
  })

  (written, facts) = run(slot_count, counter, happenings)
  log = log_of(harmed(written, facts, harms))
  number = record_numbers(log, facts)
  for span in build(log.points, -180).spans {
    if span.gaps > 0 { continue }
    (from, to) = (number[span.from] else panic("damaged"), number[span.to] else panic("damaged"))
    expect span.minutes == facts[to].minute - facts[from].minute
  }
}
