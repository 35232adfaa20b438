// Names what the logger's clock did from one intact record to the next.
import ./order { steps_between }
import ./record { Record, longest_wait }

pub type ClockMove =
  // It can be believed. The time across any other move is a gap of unknown length.
  | ran
  // It showed one minute for two readings.
  | stopped
  // It jumped further ahead than the records explain.
  | set_forward
  | went_back
  // A restart says that it started again from zero.
  | lost
  // It's so near zero that one of the records that can't be read may be such a restart.
  | maybe_lost(has_gone_back: Bool)

pub fn between(before: Record, after: Record) -> ClockMove {
  if after.event == :restart(true) { return :lost }

  unread = steps_between(before.counter, after.counter) - 1
  has_gone_back = after.clock < before.clock
  if unread > 0 and after.clock <= unread * longest_wait { return :maybe_lost(has_gone_back) }
  if has_gone_back { return :went_back }
  if is_stopped(before, after) { return :stopped }

  // Only a power cut explains a record that's overdue.
  is_power_cut = after.event == :restart(false) and unread == 0
  if after.clock > due(before, after) and not is_power_cut { :set_forward } else { :ran }
}

// The latest time for the second record, if the logger had power and its clock was left alone.
pub fn due(before: Record, after: Record) -> Int {
  before.clock + steps_between(before.counter, after.counter) * longest_wait
}

// The logger never writes two readings in one minute, though a door event or a restart can share
// one with any record.
fn is_stopped(before: Record, after: Record) -> Bool {
  claim result == are_readings_at_one_time(before, after)

  before.clock == after.clock
    and before.event is :full(_) | :change(_)
    and after.event is :full(_) | :change(_)
}

pub spec fn are_readings_at_one_time(a: Record, b: Record) -> Bool {
  a.clock == b.clock
    and every event in [a.event, b.event] { event is not :door(_, _) | :restart(_) }
}
