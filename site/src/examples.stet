// Example dumps, each written by the simulated logger in a simulated cold room.
import time { Date }
import ./logger { Logger }
import ./record { ClockTime, Counter, longest_wait, slot_size }
import ./words { clock_at }

pub table Example | title: Str {
  door_ajar       | "The door left ajar"
  quiet_night     | "A quiet night"
  clocks_go_back  | "The clocks go back"
  failing_chip    | "A failing memory chip"
}

pub fn Example.bytes(self) -> List<u8> {
  match self {
    :door_ajar => door_ajar()
    :quiet_night => quiet_night()
    :clocks_go_back => clocks_go_back()
    :failing_chip => failing_chip()
  }
}

fn door_ajar() -> List<u8> {
  var room = Room(3890, clock_at(Date { year: 2027, month: 1, day: 7 }, 3, 0))
  room.run(392)
  room.open_door(3)
  room.run(128)
  room.open_door(14)
  room.run(305)
  room.open_door(2)
  room.run(236)
  room.open_door(88)
  room.run(172)
  room.cut_power(25, is_clock_lost: true)
  room.run(150)
  room.dump(damaged: [137, 138, 244])
}

fn quiet_night() -> List<u8> {
  var room = Room(0, clock_at(Date { year: 2027, month: 1, day: 4 }, 18, 0))
  room.run(187)
  room.open_door(2)
  room.run(531)
  room.dump(damaged: [])
}

fn clocks_go_back() -> List<u8> {
  var room = Room(2200, clock_at(Date { year: 2026, month: 10, day: 24 }, 18, 0))
  room.run(458)
  room.move_door(true)
  room.run(22, toward: door_open)
  room.logger.clock -= 60
  room.run(20, toward: door_open)
  room.move_door(false)
  room.run(170)
  room.cut_power(50, is_clock_lost: false)
  room.run(140)
  room.dump(damaged: [])
}

fn failing_chip() -> List<u8> {
  var room = Room(710, clock_at(Date { year: 2027, month: 1, day: 5 }, 4, 0))
  room.run(1500)
  room.dump(damaged: [9, 44, 70, 71, 72, 111, 205, 219] + List.filled_by(31, i => 150 + i))
}

// The temperatures that the room drifts toward.
const set_point = -21.5
const door_open = -8.0
const power_off = -14.0

type Room { logger: Logger, celsius: F64 = set_point, age: Int = 0, since_record: Int = 0 }

fn Room.new(counter: Counter, clock: ClockTime) -> Room {
  var room = Room { logger: Logger(256, counter, clock) }
  room.logger.sample(room.reading())
  room
}

// The compressor's cycle makes the air swing a little around the room's temperature.
fn Room.reading(self) -> Int {
  swing = 0.7 * (F64(@age) / 8.0).sin() + 0.25 * (F64(@age) / 37.0).sin()
  ((@celsius + swing) * 10.0).round().to_int_clamped(-600, 600)
}

fn Room.drift(edit self, toward: F64) {
  @celsius += (toward - @celsius) * 0.03
  @age += 1
  @logger.clock += 1
}

fn Room.run(edit self, minutes: Int, toward: F64 = set_point) {
  for _ in 0..minutes {
    @drift(toward)
    @since_record += 1
    if @since_record == longest_wait {
      @logger.sample(@reading())
      @since_record = 0
    }
  }
}

fn Room.move_door(edit self, is_open: Bool) { @logger.move_door(is_open, @reading()) }

fn Room.open_door(edit self, minutes: Int) {
  @move_door(true)
  @run(minutes, toward: door_open)
  @move_door(false)
}

fn Room.cut_power(edit self, minutes: Int, is_clock_lost: Bool) {
  for _ in 0..minutes { @drift(power_off) }
  @logger.restart(is_clock_lost, @reading())
  @since_record = 0
}

// Returns the memory, with a byte spoiled in each of these slots.
fn Room.dump(self, damaged: [Int]) -> List<u8> {
  var bytes = @logger.memory
  for position in damaged { bytes[position * slot_size + position % 7] ^= 0x24 }
  bytes
}
