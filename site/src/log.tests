import ./logger { Logger }
import ./record { Counter }
import ./report

type Wait = Int where 0 <= it <= 5
type Drift = Int where -40 <= it <= 40
type Limit = Int where -260 <= it <= -140
type SlotCount = Int where 2 <= it <= 40

type Step =
  | sample(Wait, Drift)
  | door(Wait, Drift, is_open: Bool)
  | power_cut(minutes: u8, is_clock_lost: Bool)
  | move_clock(minutes: i8)

// What really happened when a record was written. `minute` is true time, and not the logger's.
data Fact { position: Size, minute: Int, temperature: Int, is_after_clock_move: Bool }

// Runs a logger, and returns its memory with the facts about the records that are still in it.
fn run(slot_count: SlotCount, counter: Counter, steps: [Step]) -> (List<u8>, List<Fact>) {
  var logger = Logger(slot_count, counter, 3_000_000)
  var facts = List<Fact>(), minute = 0, temperature = -200, is_after_clock_move = false
  logger.sample(temperature)
  facts.push(Fact { position: 0, minute, temperature, is_after_clock_move })
  for step in steps {
    (wait, drift) = match step {
      :sample(wait, drift) | :door(wait, drift, _) => (wait, drift)
      :power_cut(minutes, _) => (Int(minutes), 0)
      :move_clock(_) => (0, 0)
    }

    minute += wait
    logger.clock += wait
    temperature = (temperature + drift).clamp(-600, 600)
    match step {
      :sample(_, _) => logger.sample(temperature)
      :door(_, _, is_open) => logger.move_door(is_open, temperature)
      :power_cut(_, is_clock_lost) => logger.restart(is_clock_lost, temperature)
      :move_clock(minutes) => {
        logger.clock = max(logger.clock + minutes, 0)
        is_after_clock_move = true
        continue
      }
    }

    for _ in 0..if step is :power_cut(_, _) { 2 } else { 1 } {
      facts.push(Fact {
        position: facts.size % slot_count,
        minute,
        temperature,
        is_after_clock_move,
      })
    }

    is_after_clock_move = false
  }

  (logger.memory, facts[max(facts.size - slot_count, 0)..])
}

test "an undamaged memory is read in the order it was written" (
  slot_count: SlotCount,
  counter: Counter,
  steps: List<Step>,
) {
  (memory, facts) = run(slot_count, counter, steps)
  log = read(memory) else panic("no order")
  expect log.points.map(point => point.position) == facts.map(fact => fact.position)
}

test "a damaged memory never gives a wrong temperature, or calls warm time cold" (
  slot_count: SlotCount,
  counter: Counter,
  steps: List<Step>,
  limit: Limit,
  harm: List<(u8, u8)>,
) {
  (written, facts) = run(slot_count, counter, steps)
  var memory = written
  for (place, mask) in harm[..min(harm.size, 3)] {
    // Each slot has one byte that can be hit, since a check can miss damage to several.
    position = place % slot_count
    memory[position * 8 + position % 8] ^= mask
  }

  log = read(memory) else panic("no order")
  truth = Map.of(facts, fact => (fact.position, fact))
  for point in log.points {
    if point.temperature() is some(temperature) {
      expect temperature == truth[point.position].temperature
    }
  }

  for span in report.build(log.points, limit).spans {
    if span.state is :unknown(_) { continue }
    (first, last) = (truth[log.points[span.from].position], truth[log.points[span.to].position])
    expect (span.state == :cold) == (max(first.temperature, last.temperature) <= limit)

    // A clock that's moved by less than five minutes can't be told from one that wasn't.
    expect span.minutes == last.minute - first.minute or last.is_after_clock_move
  }
}

test "the largest memory is read, with a rollover in it" {
  var logger = Logger(2048, 1000, 0)
  for _ in 0..3600 {
    logger.clock += 5
    logger.sample(-200)
  }

  log = read(logger.memory) else panic("no order")
  expect log.points.size == 2048 and log.points[0].position == 3600 - 2048
  expect log.rollover()?.position == 3096 - 2048

  // The oldest eight changes have lost their full reading.
  expect report.build(log.points, -180).totals
    == report.Totals { warm: 0, cold: 2039 * 5, unknown: 8 * 5, gaps: 0 }
}

test "a dump that stops partway through a record ends with damage" {
  var logger = Logger(2, 0, 0)
  logger.sample(-200)
  logger.sample(-201)
  log = read(logger.memory[..13]) else panic("no order")
  expect log.slots[1] == :damaged(:cut_short) and log.bytes_at(1).size == 5
}
