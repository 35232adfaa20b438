// Leaves out the spells that ended before the stock came in.
import time
import ./record { ClockTime }
import ./words

// Reads a time such as "2027-01-07 21:05".
pub fn read_time(typed: Str) -> ClockTime? {
  (date, some(time_of_day)) = typed.trim().cut(' ') else return none
  [_, _, ':', _, _] = time_of_day.bytes else return none
  day = try time.Date.parse(date)
  hour = try time_of_day.bytes[..2].parse_digits(10)
  minute = try time_of_day.bytes[3..].parse_digits(10)
  if 2020 <= day.year <= 2050 and hour < 24 and minute < 60 {
    words.clock_at(day, hour, minute)
  } else {
    none
  }
}
