// What the page has open, and what the person has chosen.
import ./examples { Example }
import ./log { Log }
import ./record { SensorValue }
import ./report

pub type Source = example(Example) | own(name: Text)

pub var source = Source.example(:door_ajar)
pub var dump = read_example(:door_ajar)
pub var limit: SensorValue = -180

pub live summary = report.build(@dump.points, @limit)

pub live title: Text = match @source {
  :example(example) => "Example: {example.title}"
  :own(name) => name
}

pub fn open(take new_source: Source, take new_dump: Log) {
  @source = new_source
  @dump = new_dump
}

pub fn open_example(example: Example) { open(:example(example), read_example(example)) }

pub fn set_limit(tenths: SensorValue) { @limit = tenths }

fn read_example(example: Example) -> Log {
  log.read(example.bytes()) else panic("an example's records are always in order")
}
