// What the page has open, and what the person has chosen.
import ./assessment { Allowance, Assessment }
import ./examples { Example }
import ./experiment
import ./log { Log }
import ./readings
import ./record { ClockTime, SensorValue }
import ./timeline

pub type Source = example(Example) | own(name: Text)

pub var source = Source.example(:door_ajar)
pub var dump = read_example(:door_ajar)

// The dump as it was opened, kept while the person is trying out damage of their own.
var original: Log? = none

pub live is_altered = @original is not none
pub live opened_bytes = if @original is some(untouched) { untouched.bytes } else { @dump.bytes }

// The latest dump of the person's own, with its name, so that looking at an example doesn't lose
// it.
var own: (Text, Log)? = none

pub live can_go_back = @own is not none and @source is :example(_)

pub var limit: SensorValue = -180
pub var allowance: Allowance = 30

// When the stock came in, by the clock of the open dump's logger.
pub var came_in: ClockTime? = none

// Views use this as a key, so that their filters and zoom don't carry over to another dump.
pub var open_count = 0

// The position of the selected slot. An open dump always has at least one.
pub var selected: Size = first_choice(@dump)

pub live selected_index = @dump.index_of(@selected)
pub live points_by_position = @dump.points_by_position()
pub live timeline = timeline.build(@dump.points, @limit)
pub live assessment = Assessment(@dump.points, @limit, @allowance, @came_in)

pub live title: Text = match @source {
  :example(example) => "Example: {example.title}"
  :own(name) => name
}

fn open(take new_source: Source, take new_dump: Log) {
  @source = new_source
  @dump = new_dump
  @original = none
  @came_in = none
  @open_count += 1
  @selected = first_choice(@dump)
}

pub fn open_own(name: Str, opened: Log) {
  @own = (name, opened)
  open(:own(name), opened)
}

pub fn go_back() {
  if @own is some((name, kept)) { open(:own(name), kept) }
}

pub fn open_example(example: Example) { open(:example(example), read_example(example)) }

pub fn set_limit(tenths: SensorValue) { @limit = tenths }

pub fn set_allowance(minutes: Allowance) { @allowance = minutes }

pub fn set_came_in(clock: ClockTime?) { @came_in = clock }

pub fn select(position: Size) { @selected = position }

pub fn select_index(index: Size) { @selected = @dump.points[index].position }

// The point that's this many records newer than the selected one.
pub fn neighbor(distance: Int) -> Size? {
  @dump.points.get((try @selected_index) + distance)?.position
}

pub fn step(distance: Int) { @selected = neighbor(distance) else @selected }

// If the damage is refused, nothing changes.
pub fn damage_selected() {
  if @dump.slots[@selected] is not :intact(_) { return }
  damaged = experiment.with_damage(@dump, @selected)
  if @original is none { @original = @dump }
  @dump = damaged
}

pub fn undo_damage() {
  if @original.take() is some(untouched) { @dump = untouched }
}

fn first_choice(opened: Log) -> Size {
  readings.warmest(opened.points)?.position else opened.points.first()?.position else 0
}

fn read_example(example: Example) -> Log {
  log.read(example.bytes()) else panic("an example's records are always in order")
}
