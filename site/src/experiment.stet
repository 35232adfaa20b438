// Damage that the person tries out, to see what depends on a record.
import ./log { Log }
import ./record { slot_size }
import ./spans

// Damaging a stale record's neighbor gets the stale one believed, which can do either of these.
pub type Refusal = no_order | adds_known_time

// Flips one bit of the record at this position.
pub fn with_damage(dump: Log, position: Size) -> Log fails Refusal {
  var bytes = copy dump.bytes
  bytes[position * slot_size + 5] ^= 0x10
  damaged = log.read(bytes) else fail Refusal.no_order

  known_before = Set.of(known_spans(dump))
  if known_spans(damaged).any(span => not known_before.has(span)) { fail Refusal.adds_known_time }
  damaged
}

// The slots at the ends of each span that's warm or cold. Any limit gives the same ones.
fn known_spans(dump: Log) -> List<(Size, Size)> {
  spans.divide(dump.points, 0)
    .filter(span => span.state is :warm | :cold)
    .map(span => (dump.points[span.from].position, dump.points[span.to].position))
}

pub fn Refusal.message(self) -> Text {
  outcome = match self {
    :no_order => "the counters would be too far apart to put in order"
    :adds_known_time => "unknown time would count as known"
  }

  "Nothing was changed. Without this record, the stale one beside it would be believed, and {outcome}."
}
