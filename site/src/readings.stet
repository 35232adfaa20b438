// Works out the temperature at each entry, by adding changes to the last full reading.
import ./order { Entry, counter_of, steps_between }
import ./record { ClockTime, Slot }

// Why a temperature isn't known. It stays unknown until the next full reading.
pub type Loss = no_start | damage | missing_records | restart

// `base` is the index of the full reading that a temperature is counted from.
pub type Reading = known(temperature: Int, base: Size) | lost(Loss)

pub data Point { position: Size, slot: Slot, reading: Reading }

pub fn Point.temperature(self) -> Int? {
  claim if @reading is :known(temperature, _) { result == temperature } else { result is none }

  if @reading is :known(temperature, _) { temperature } else { none }
}

// A reading that equals the limit is cold. A point with no temperature is neither warm nor cold.
pub fn Point.is_warm(self, limit: Int) -> Bool {
  @temperature() is some(temperature) and temperature > limit
}

pub fn Point.is_cold(self, limit: Int) -> Bool {
  @temperature() is not none and not @is_warm(limit)
}

pub fn Point.clock(self) -> ClockTime? {
  claim if @slot is :intact(found) { result == found.clock } else { result is none }

  @slot.record()?.clock
}

pub fn full_temperature(slot: Slot) -> Int? {
  if slot is :intact(found) and found.event is :full(temperature) { temperature } else { none }
}

pub fn change_in(slot: Slot) -> Int? {
  if slot is :intact(found) and found.event.amount() is some(amount) { amount } else { none }
}

// Whether both records are intact, and the logger wrote nothing between them.
pub fn is_next(before: Slot, after: Slot) -> Bool {
  claim result
    == (before is :intact(a) and after is :intact(b) and b.counter == (a.counter + 1) % 4096)

  counter_of(before) is some(a) and counter_of(after) is some(b) and steps_between(a, b) == 1
}

// Whether the point at `base` is a full reading, and every one from there to `last` is an intact
// change with the very next counter.
pub spec fn is_unbroken(points: [Point], base: Int, last: Int) -> Bool {
  0 <= base <= last < points.size
    and full_temperature(points[base].slot) is not none
    and every k in base + 1..=last {
      change_in(points[k].slot) is not none and is_next(points[k - 1].slot, points[k].slot)
    }
}

// A full reading gives its own temperature, and a change moves a known one by its amount.
pub spec fn add_up(points: [Point]) -> Bool {
  every i in 0..points.size {
    points[i].temperature()
      == if full_temperature(points[i].slot) is some(temperature) {
        some(temperature)
      } else if i > 0
          and is_next(points[i - 1].slot, points[i].slot)
          and points[i - 1].temperature() is some(before)
          and change_in(points[i].slot) is some(amount) {
            some(before + amount)
          } else {
            none
          }
  }
}

pub spec fn have_unbroken_runs(points: [Point]) -> Bool {
  every i in 0..points.size {
    if points[i].reading is :known(_, base) { is_unbroken(points, base, i) }
  }
}

// After a damaged record, no temperature is given until the next full reading.
pub spec fn wait_out_damage(points: [Point]) -> Bool {
  every i in 0..points.size {
    every damaged in 0..=i {
      if points[damaged].slot is :damaged(_) and points[i].reading is :known(_, base) {
        damaged < base <= i and full_temperature(points[base].slot) is not none
      }
    }
  }
}

// A point with no temperature names the latest thing that broke the run.
pub spec fn say_why_lost(points: [Point]) -> Bool {
  every i in 0..points.size {
    if points[i].reading is :lost(loss) {
      if points[i].slot is not :intact(_) {
        loss == :damage
      } else if points[i].slot is :intact(found) and found.event is :restart(_) {
        loss == :restart
      } else if i == 0 {
        loss == :no_start
      } else if is_next(points[i - 1].slot, points[i].slot) {
        points[i - 1].reading == :lost(loss)
      } else {
        loss == if points[i - 1].slot is :intact(_) { :missing_records } else { :damage }
      }
    }
  }
}

pub fn rebuild(entries: [Entry]) -> List<Point> {
  claim result.size == entries.size
  claim every i in 0..result.size {
    result[i].position == entries[i].position and result[i].slot == entries[i].slot
  }

  claim add_up(result)
  claim have_unbroken_runs(result)
  claim wait_out_damage(result)
  claim say_why_lost(result)

  var points = List<Point>()
  for index, entry in entries {
    reading = next_reading(points.last(), entry.slot, index)
    points.push(Point { position: entry.position, slot: entry.slot, reading })
  }

  points
}

fn next_reading(previous: Point?, slot: Slot, index: Size) -> Reading {
  :intact(found) = slot else return :lost(:damage)
  if found.event is :full(temperature) { return :known(temperature, index) }
  amount = found.event.amount() else return :lost(:restart)
  before = previous else return :lost(:no_start)
  if before.slot is not :intact(_) { return :lost(:damage) }
  if not is_next(before.slot, slot) { return :lost(:missing_records) }

  match before.reading {
    :known(temperature, base) => :known(temperature + amount, base)
    :lost(loss) => :lost(loss)
  }
}

// The point that has the highest known temperature.
pub fn warmest(points: [Point]) -> Point? {
  claim every point in points {
    if point.temperature() is some(temperature) {
      result?.temperature() is some(highest) and temperature <= highest
    }
  }

  claim if result is some(found) { points.has(found) and found.temperature() is not none }

  points
    .filter(point => point.temperature() is not none)
    .max_by(point => point.temperature() else 0)
}
