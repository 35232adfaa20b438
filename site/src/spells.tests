import ./helpers { broken, intact, points_of }
import ./record { Event, Slot }
import ./step_helpers { Step, every_short_log, slots_after }
import ./timeline

const cold = Event.full(-200)
const warm = Event.full(-100)
const steady = Event.change(0)

// One record every five minutes.
fn slots_of(events: [Event]) -> List<Slot> {
  List.filled_by(events.size, k => intact(k, 1000 + 5 * k, events[k]))
}

fn spells_in(slots: [Slot]) -> List<Spell> { find(points_of(slots), -180) }

fn spell(from: Size, to: Size, at_least: Int, at_most: Int?) -> Spell {
  Spell { from, to, at_least, at_most }
}

test "a spell runs between cold readings, and its at-least leaves out both crossings" {
  expect spells_in(slots_of([cold, cold, warm, warm, warm, cold, cold])) == [spell(1, 5, 10, 20)]
  expect spells_in(slots_of([cold, warm, cold])) == [spell(0, 2, 0, 10)]
}

test "a reading on the limit ends one spell and begins the next" {
  expect spells_in(slots_of([cold, warm, warm, :full(-180), warm, cold]))
    == [spell(0, 3, 5, 15), spell(3, 5, 0, 10)]
}

test "damage, a missing record, a restart or a jump of the clock breaks a run, but not its spell" {
  before = slots_of([cold, warm, warm])
  (between, at_most) = each<(List<Slot>, Int?)>(
    ([broken, intact(4, 1020, warm)], 35),
    ([intact(4, 1020, warm)], 35),
    ([intact(3, 1015, :restart(false)), intact(4, 1020, warm)], 35),
    ([intact(3, 900, warm), intact(4, 1020, warm)], none),
  )

  slots = before + between + [intact(5, 1025, warm), intact(6, 1030, warm), intact(7, 1035, cold)]
  expect spells_in(slots) == [spell(0, slots.size - 1, 10, at_most)]
}

test "unknown time between two neighboring cold readings is a spell" {
  expect spells_in([intact(0, 1000, cold), intact(3, 1015, cold)]) == [spell(0, 1, 0, 15)]
  expect spells_in([intact(0, 1000, cold), intact(1, 1006, cold)]) == [spell(0, 1, 0, none)]
}

test "a spell at either end of the log has no upper bound" {
  expect spells_in(slots_of([warm, warm, cold, cold, warm]))
    == [spell(0, 2, 5, none), spell(3, 4, 0, none)]
  expect spells_in([broken, intact(1, 1005, cold), broken])
    == [spell(0, 1, 0, none), spell(1, 2, 0, none)]
}

test "a lone record is a spell unless it's a cold reading" {
  expect spells_in([]) == [] and spells_in(slots_of([cold])) == []
  for slots in [slots_of([warm]), slots_of([steady]), [broken]] {
    expect spells_in(slots) == [spell(0, 0, 0, none)]
  }
}

test "the opening changes are left out only if they run straight into a full reading" {
  expect spells_in(slots_of([steady, steady, cold, cold])) == []
  expect spells_in(slots_of([steady, steady, warm, cold])) == [spell(2, 3, 0, none)]
  expect spells_in(slots_of([steady, warm])) == [spell(1, 1, 0, none)]
  expect spells_in(slots_of([steady, steady])) == [spell(0, 1, 0, none)]
  expect spells_in(slots_of([steady, steady, :restart(false), cold])) == [spell(0, 3, 0, none)]
  expect spells_in(slots_of([steady, steady]) + [intact(3, 1015, cold)]) == [spell(0, 2, 0, none)]
}

// README.md's rules for spells, worked slowly from the timeline's stretches.
fn slow_spells(points: [Point], limit: Int) -> List<Spell> {
  if points.is_empty() { return [] }
  timeline = timeline.build(points, limit)
  start = if timeline.stretches.first() is some(opening)
      and opening.state == :unknown(:lost(:no_start))
      and points[opening.to].slot.record()?.event is some(:full(_)) {
    opening.to
  } else {
    0
  }

  judged = List<Size>.filled_by(points.size - start, i => start + i)
  colds = judged.filter(i => points[i].temperature() is some(known) and known <= limit)
  warms = judged.filter(i => points[i].temperature() is some(known) and known > limit)
  var ends = List<(Size, Size)>()
  if not colds.has(start) { ends.push((start, colds.first() else points.size - 1)) }
  for i in 1..colds.size { ends.push((colds[i - 1], colds[i])) }
  if colds.last() is some(last) and last != points.size - 1 { ends.push((last, points.size - 1)) }

  var found = List<Spell>()
  for (from, to) in ends {
    parts = timeline.spans.filter(span => from <= span.from < to)
    has_cold_ends = colds.has(from) and colds.has(to)
    if has_cold_ends and parts.all(span => span.state == :cold) { continue }

    var at_least = 0
    for first in from..=to {
      for last in first..=to {
        run = parts.filter(span => first <= span.from < last)
        if not warms.has(last) or run.any(span => span.state is :unknown(_)) { break }
        at_least = max(at_least, run.sum(span => span.minutes))
      }
    }

    minutes = parts.filter(span => span.state != :cold).sum(span => span.minutes)
    is_bounded = has_cold_ends and parts.all(span => span.gaps == 0)
    found.push(Spell { from, to, at_least, at_most: if is_bounded { minutes } else { none } })
  }

  found
}

test "the spells match a slow model" (steps: List<Step>) {
  points = points_of(slots_after(steps))
  expect find(points, -180) == slow_spells(points, -180)
}

test "the spells of every short log match the slow model" {
  for steps in every_short_log() {
    points = points_of(slots_after(steps))
    expect find(points, -180) == slow_spells(points, -180)
  }
}

test "each warm or unknown span that's judged is in one spell, and no cold one is in any" (
  steps: List<Step>,
) {
  points = points_of(slots_after(steps))
  found = find(points, -180)
  for span in timeline.build(points, -180).spans {
    is_wanted = span.from >= first_judged(points) and span.state != :cold
    expect found.count(it => it.from < span.to and span.from < it.to) == Int(is_wanted)
    expect found.count(it => it.from <= span.from and span.to <= it.to) == Int(is_wanted)
  }
}
