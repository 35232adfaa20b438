// A simulated cold room and its logger, so that what's read from a memory can be compared with what
// really happened.
import ./log { Log }
import ./logger { Logger }
import ./record { Counter }
import ./step_helpers { Wait }

pub type Drift = Int where -40 <= it <= 40
pub type SlotCount = Int where 2 <= it <= 40

// The room starts at −20.0 °C, so it often crosses one of these limits.
pub type Limit = Int where -260 <= it <= -140

pub type Happening =
  | sample(Wait, Drift)
  | door(Wait, Drift, is_open: Bool)
  | power_cut(minutes: u8, is_clock_lost: Bool)
  | move_clock(minutes: i8)

// What really happened when a record was written. `minute` is true time, and not the logger's.
pub data Fact {
  bytes: List<u8>,
  minute: Int,
  temperature: Int,
  is_restart: Bool,
  is_after_clock_move: Bool,
}

// Runs a logger, and returns its memory with the facts about every record that it ever wrote.
pub fn run(
  slot_count: SlotCount,
  counter: Counter,
  happenings: [Happening],
) -> (List<u8>, List<Fact>) {
  var logger = Logger(slot_count, counter, 3_000_000)
  var facts = List<Fact>(), minute = 0, temperature = -200, is_after_clock_move = false
  for happening in [Happening.sample(0, 0)] + happenings {
    (wait, drift) = match happening {
      :sample(wait, drift) | :door(wait, drift, _) => (wait, drift)
      :power_cut(minutes, _) => (Int(minutes), 0)
      :move_clock(_) => (0, 0)
    }

    minute += wait
    logger.clock += wait
    temperature = (temperature + drift).clamp(-600, 600)
    match happening {
      :sample(_, _) => logger.sample(temperature)
      :door(_, _, is_open) => logger.move_door(is_open, temperature)
      :power_cut(_, is_clock_lost) => logger.restart(is_clock_lost, temperature)
      :move_clock(minutes) => {
        logger.clock = max(logger.clock + minutes, 0)
        is_after_clock_move = true
        continue
      }
    }

    for is_restart in [true, false] {
      if is_restart and happening is not :power_cut(_, _) { continue }
      start = facts.size % slot_count * 8
      facts.push(Fact {
        bytes: logger.memory[start..start + 8],
        minute,
        temperature,
        is_restart,
        is_after_clock_move: is_after_clock_move
          or (is_restart and happening is :power_cut(_, true)),
      })
    }

    is_after_clock_move = false
  }

  (logger.memory, facts)
}

// A small move of the clock can't be seen in a dump, so some tests have nobody set it.
pub fn without_clock_moves(happenings: [Happening]) -> List<Happening> {
  happenings.map(it => if it is :move_clock(_) { Happening.sample(5, 0) } else { it })
}

// Which of the logger's records each point is, or none if its bytes aren't any of them.
pub fn record_numbers(dump: Log, facts: [Fact]) -> List<Int?> {
  dump.points.map(point => {
    facts.find_where(fact => fact.bytes == dump.bytes_at(point.position)).map(it => Int(it))
  })
}

// The longest that the room was above the limit in a row, as (at least, at most), going by all that
// the logger measured. Nothing is known of the room during a power cut.
pub fn real_warm_run(facts: [Fact], limit: Int) -> (Int, Int) {
  var at_least = 0, at_most = 0, surely = 0, possibly = 0
  for i in 1..facts.size {
    (before, after) = (facts[i - 1], facts[i])
    (was_warm, is_warm) = (before.temperature > limit, after.temperature > limit)
    minutes = after.minute - before.minute
    surely = if was_warm and is_warm and not after.is_restart { surely + minutes } else { 0 }
    if not was_warm and not before.is_restart { possibly = 0 }
    if was_warm or is_warm or after.is_restart { possibly += minutes }
    (at_least, at_most) = (max(at_least, surely), max(at_most, possibly))
  }

  (at_least, at_most)
}
