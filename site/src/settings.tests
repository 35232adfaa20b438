expect ["-18", " −0,5 ", "60.0"].map(read_limit) == [some(-180), some(-5), some(600)]
expect ["", "-", "-18.55", "60.1", "cold"].all(typed => read_limit(typed) is none)
expect ["1", " 30 ", "1440"].map(read_allowance) == [some(1), some(30), some(1440)]
expect ["", "0", "-5", "1441", "2.5", "30 min"].all(typed => read_allowance(typed) is none)

test "every temperature that's written reads back" {
  for value in -600..=600 { expect read_limit(words.tenths(value)) == value }
}

test "a time is read from the first minute of 2020 to the last of 2050" {
  (typed, written) = each(
    ("2020-01-01 00:00", "1 Jan 2020, 00:00"),
    (" 2027-01-07 21:05 ", "7 Jan 2027, 21:05"),
    ("2028-02-29 09:59", "29 Feb 2028, 09:59"),
    ("2050-12-31 23:59", "31 Dec 2050, 23:59"),
  )

  expect read_stock_time(typed).map(words.moment) == written
}

test "a time that isn't real, is out of range or is written another way is refused" {
  for typed in [
    "2027-02-30 10:00", "2027-02-29 10:00", "2027-01-07 24:00", "2027-01-07 21:60",
    "2019-12-31 23:00", "2051-01-01 00:00", "9999-01-01 00:00", "tonight", "", "21:05",
    "2027-1-7 21:05", "2027-01-07 9:05", "2027-01-07 +9:05", "2027-01-07 21:-5", "2027-01-07 21.05",
    "2027-01-07T21:05", "2027-01-07 21:05:00", "2027-01-07 21:é",
  ] {
    expect read_stock_time(typed) is none
  }
}

test "no half-typed time is taken for a whole one" {
  typed = "2027-01-07 21:05"
  for size in 0..typed.size { expect read_stock_time(typed[..size]) is none }
}
