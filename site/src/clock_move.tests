import ./record { ClockTime, Event }

const reading = Event.full(-200)

// The first record is a reading, and the second comes this many steps of the counter after it.
fn move_of(from: ClockTime, to: ClockTime, steps: Int, event: Event) -> ClockMove {
  between(
    Record { counter: 4095, clock: from, event: reading },
    Record { counter: steps - 1, clock: to, event },
  )
}

test move_of {
  100, 105, 1, reading         => :ran
  100, 106, 1, reading         => :set_forward
  100, 110, 2, reading         => :ran
  100, 111, 2, reading         => :set_forward
  100, 900, 1, :restart(false) => :ran
  100, 900, 2, :restart(false) => :set_forward
  100, 100, 1, reading         => :stopped
  100, 100, 1, :door(0, true)  => :ran
  100, 99, 1, reading          => :went_back
  100, 99, 1, :restart(false)  => :went_back
  100, 0, 1, :restart(true)    => :lost
  100, 900, 1, :restart(true)  => :lost
  100, 6, 2, reading           => :went_back
  100, 5, 2, reading           => :maybe_lost(true)
  5, 5, 2, reading             => :maybe_lost(false)
}
