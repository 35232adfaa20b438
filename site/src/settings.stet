// Reads what's typed into the three settings. Each reader returns none for text that it can't use.
import time
import ./assessment { Allowance }
import ./record { ClockTime, SensorValue }
import ./words

type Celsius = Decimal(1)

// Reads a temperature as tenths of a degree, with either minus sign and either decimal mark.
pub fn read_limit(typed: Str) -> SensorValue? {
  SensorValue.of((try Celsius.read(typed.trim().replace("−", "-").replace(",", "."))).units)
}

pub fn read_allowance(typed: Str) -> Allowance? { Allowance.of(try typed.trim().to_int()) }

// Reads a time such as "2027-01-07 21:05".
pub fn read_stock_time(typed: Str) -> ClockTime? {
  (date, some(time_of_day)) = typed.trim().cut(' ') else return none
  [_, _, ':', _, _] = time_of_day.bytes else return none
  day = try time.Date.parse(date)
  hour = try time_of_day.bytes[..2].parse_digits(10)
  minute = try time_of_day.bytes[3..].parse_digits(10)
  if 2020 <= day.year <= 2050 and hour < 24 and minute < 60 {
    words.clock_at(day, hour, minute)
  } else {
    none
  }
}
