import ./dump_helpers { log_of }
import ./harm_helpers { Harm, harmed }
import ./record { Counter }
import ./room_helpers { Happening, SlotCount, run }
import ./timeline
import ./words

test "however a memory is cut or damaged, its report gives the time of the last record that's left" (
  slot_count: SlotCount,
  counter: Counter,
  happenings: List<Happening>,
  harms: List<Harm>,
) {
  (written, facts) = run(slot_count, counter, happenings)
  log = log_of(harmed(written, facts, harms))
  last_written =
    facts.map(fact => record.decode(fact.bytes)).last_where(slot => log.slots.has(slot))
  origin = Origin { title: "", is_altered: false }
  said = text(origin, log, timeline.build(log.points, -180), Assessment(log.points, -180, 30, none))
  time =
    said.cut_text("The last readable record is from ").1.map(rest => Text(rest.cut_text(", by").0))
  expect time == last_written?.record().map(found => words.moment(found.clock))
}
