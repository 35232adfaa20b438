// A simulated logger, which writes the examples and the tests' dumps. The reader doesn't use it.
import ./record { Change, ClockTime, Counter, Event, Record, SensorValue, counter_range, slot_size }

const records_between_full_readings = 12

pub type Logger {
  pub readonly memory: List<u8>,
  // The slot that will be written next.
  pub readonly position: Size = 0,
  pub clock: ClockTime,
  counter: Counter,
  temperature: SensorValue = 0,
  changes_left: Size = 0,
}

pub fn Logger.new(slot_count: Size, counter: Counter, clock: ClockTime) -> Logger {
  require slot_count > 0

  Logger { memory: List.filled(slot_count * slot_size, u8(0xFF)), counter, clock }
}

// Logs a temperature, in full if it's time for that or the change is too large.
pub fn Logger.sample(edit self, temperature: SensorValue) {
  if @changes_left > 0 and Change.of(temperature - @temperature) is some(amount) {
    @write(:change(amount))
    @changes_left -= 1
  } else {
    @write(:full(temperature))
    @changes_left = records_between_full_readings - 1
  }

  @temperature = temperature
}

// The temperature has to be within a small change of the last one.
pub fn Logger.move_door(edit self, is_open: Bool, temperature: SensorValue) {
  @write(:door(temperature - @temperature, is_open))
  @temperature = temperature
}

pub fn Logger.restart(edit self, is_clock_lost: Bool, temperature: SensorValue) {
  if is_clock_lost { @clock = 0 }
  @write(:restart(is_clock_lost))
  @changes_left = 0
  @sample(temperature)
}

fn Logger.write(edit self, event: Event) {
  for offset, byte in record.encode(Record { counter: @counter, clock: @clock, event }) {
    @memory[@position * slot_size + offset] = byte
  }

  @position = (@position + 1) % (@memory.size / slot_size)
  @counter = (@counter + 1) % counter_range
}
