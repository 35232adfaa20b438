// How temperatures, lengths of time and the logger's clock are written.
import time
import ./record { ClockTime }

const clock_start = time.Date { year: 2020, month: 1, day: 1 }
const minutes_a_day = 24 * 60

// Writes tenths of a degree as a number, with a true minus sign.
pub fn tenths(value: Int) -> Text {
  "{if value < 0 { "−" } else { "" }}{value.abs() / 10}.{value.abs() % 10}"
}

pub fn degrees(value: Int) -> Text { "{tenths(value)} °C" }

pub fn change(amount: Int) -> Text { "{if amount >= 0 { "+" } else { "" }}{degrees(amount)}" }

pub fn duration(minutes: Int) -> Text {
  match (minutes / 60, minutes % 60) {
    (0, rest) => "{rest} min"
    (hours, 0) => "{hours.with_commas()} h"
    (hours, rest) => "{hours.with_commas()} h {rest} min"
  }
}

// A length of time that may have gaps in it which can't be measured.
pub fn length(minutes: Int, gaps: Int) -> Text {
  // Time with a gap in it is never given as if it were exact.
  claim if gaps == 0 { result == duration(minutes) }
  claim if gaps != 0 {
    result == if minutes == 0 { "Can’t be timed" } else { "{duration(minutes)} or more" }
  }

  if gaps == 0 { return duration(minutes) }
  if minutes == 0 { "Can’t be timed" } else { "{duration(minutes)} or more" }
}

pub fn time_of_day(clock: ClockTime) -> Text {
  "{(clock % minutes_a_day / 60).zero_pad(2)}:{(clock % 60).zero_pad(2)}"
}

pub fn date(clock: ClockTime) -> Text {
  day = clock_start.plus_days(clock / minutes_a_day) else panic("a clock only reaches 2051")
  "{day.day} {time.month_names[day.month - 1][..3]} {day.year}"
}

pub fn moment(clock: ClockTime) -> Text { "{date(clock)}, {time_of_day(clock)}" }

// An end whose time isn't known is written as "?".
pub fn period(start: ClockTime?, end: ClockTime?) -> Text {
  if start is some(from) and end is some(to) and date(from) == date(to) {
    return "{moment(from)} to {time_of_day(to)}"
  }

  "{start.map(moment) else "?"} to {end.map(moment) else "?"}"
}

pub fn clock_at(day: time.Date, hour: Int, minute: Int) -> ClockTime {
  time.days_between(clock_start, day) * minutes_a_day + hour * 60 + minute
}

expect [-185, -5, 0, 42].map(tenths) == ["−18.5", "−0.5", "0.0", "4.2"]
expect [-3, 0, 12].map(change) == ["−0.3 °C", "+0.0 °C", "+1.2 °C"]
expect [0, 59, 60, 135].map(duration) == ["0 min", "59 min", "1 h", "2 h 15 min"]
expect length(0, 1) == "Can’t be timed" and length(20, 2) == "20 min or more"
expect moment(0) == "1 Jan 2020, 00:00" and moment(0xFF_FFFF) == "24 Nov 2051, 20:15"
expect moment(clock_at(time.Date { year: 2028, month: 2, day: 29 }, 23, 59)) == "29 Feb 2028, 23:59"

test "a length of time reads back as its minutes" (minutes: ClockTime) {
  var total = 0
  for part in duration(minutes).replace(",", "").words().list().chunks(2) {
    count = part[0].to_int() else panic("not a number")
    total += if part[1] == "h" { count * 60 } else { count }
  }

  expect total == minutes
}
