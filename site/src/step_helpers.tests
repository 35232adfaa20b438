// Generated logs, for the tests of spells.
import ./helpers { broken, intact }
import ./record { Slot }

pub type Wait = Int where 0 <= it <= 5
pub type Offset = Int where -2 <= it <= 3

// Readings stay near the limit, so that it's often crossed or just met.
pub type Step = reading(Wait, Offset) | change(Wait, Offset) | trouble(Trouble)

pub type Trouble = damaged | missing | restart(minutes: u8, is_clock_lost: Bool) | move_clock(i8)

pub fn slots_after(steps: [Step]) -> List<Slot> {
  var slots = List<Slot>(), clock = 1000
  for number, step in steps {
    counter = (4090 + number) % 4096
    clock = match step {
      :reading(wait, _) | :change(wait, _) => clock + wait
      :trouble(:damaged | :missing) => clock + 5
      :trouble(:restart(minutes, is_clock_lost)) => if is_clock_lost { 0 } else { clock + minutes }
      :trouble(:move_clock(minutes)) => max(clock + minutes, 0)
    }

    slots.push(match step {
      :reading(_, offset) => intact(counter, clock, :full(-180 + offset))
      :change(_, offset) => intact(counter, clock, :change(offset))
      :trouble(:damaged) => broken
      :trouble(:missing) => :erased
      :trouble(:restart(_, is_clock_lost)) => intact(counter, clock, :restart(is_clock_lost))
      :trouble(:move_clock(_)) => intact(counter, clock, :change(0))
    })
  }

  slots
}

pub fn every_short_log() -> List<List<Step>> {
  choices = [
    Step.reading(5, 0),
    :reading(4, 1),
    :change(3, 0),
    :trouble(:damaged),
    :trouble(:missing),
    :trouble(:restart(20, false)),
    :trouble(:move_clock(-1)),
  ]

  List.filled_by(
    choices.size.pow(5),
    number => List.filled_by(5, place => choices[number / choices.size.pow(place) % choices.size]),
  )
}
