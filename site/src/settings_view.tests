import test_tabs { css, open_tab }
import ./dump_helpers { evening }
import ./page_helpers {
  allow, answer, decided, open_at_21_05, open_dump, open_short_night, over_for_50, paste_dump,
  set_stock, since_21_05,
}

with test_tabs

test "the limit can be typed or stepped" {
  tab = open_tab("/")
  tab.type("Example", "A quiet night")
  tab.type("Limit in °C", "-30")
  expect tab.texts(css("#headline")) == ["Above −30.0 °C for 12 h"]
  tab.click("Raise the limit")
  expect tab.value("Limit in °C") == "−29.5"
  tab.press_in("Limit in °C", "down")
  tab.click("Lower the limit")
  expect tab.texts(css("#headline")) == ["Above −30.5 °C for 12 h"]
}

test "a limit that can't be read leaves the last one in use, and says so" {
  tab = open_tab("/")
  tab.type("Limit in °C", "-")
  expect tab.is_visible("Use −60 to 60, such as −18.5. Still showing −18.0 °C.")
  tab.type("Limit in °C", "60")
  tab.click("Raise the limit")
  expect tab.value("Limit in °C") == "60.0"
    and tab.texts(css("#limit-hint")).all(it => it.is_empty())
}

test "the limit that's shown is still the one in use when another dump is opened" {
  tab = open_short_night()
  tab.type("Limit in °C", "-30")
  tab.type("Example", "A quiet night")
  expect tab.value("Limit in °C") == "-30"
  expect tab.texts(css("#headline")) == ["Above −30.0 °C for 12 h"]
}

test "an allowance that can't be used gets a hint, and leaves the last one in force" {
  tab = open_dump(evening("..WWWWW....."))
  field = "Allowed minutes in a row"
  for typed in ["0", "1441", "2.5", ""] {
    allow(tab, "19")
    expect tab.texts(css("#allowance-hint")).all(it => it.is_empty())

    // Typing 1441 a key at a time would pass through 144, which is a good value.
    tab.press_in(field, "ctrl+a")
    if typed.is_empty() { tab.press("backspace") } else { tab.paste(field, typed) }
    expect tab.value(field) == typed
    expect tab.is_visible("Use a whole number from 1 to 1440. Still showing 19 min.")
    expect decided(tab)
      == "Over the allowance of 19 min: above −18.0 °C for at least 20 min in a row."
  }

  tab.type("Limit in °C", "-10")
  expect tab.texts(css("#decision.within"))
    == ["Within the allowance of 19 min, from 7 Jan 2027, 20:00 to 20:55."]
}

test "opening another dump keeps the allowance" {
  set_time_limit(120s)
  tab = open_tab("/")
  allow(tab, "29")
  paste_dump(tab, evening("..WWWWW.....").hex())
  expect tab.value("Allowed minutes in a row") == "29"
  expect decided(tab) == "Possibly over the allowance of 29 min, in 1 spell."
}

test "a time that can't be used gets a hint, and leaves the last one in force until it's emptied" {
  tab = open_at_21_05()
  hint = "Use a real date and time from 2020 to 2050, such as 2027-01-07 21:05."
  for typed in ["2027-02-30 10:00", "2027-01-07 24:00", "2019-12-31 23:00", "tonight"] {
    set_stock(tab, typed)
    expect tab.value("Stock came in") == typed and answer(tab) == since_21_05
    expect tab.is_visible("{hint} Still showing 7 Jan 2027, 21:05.")
  }

  set_stock(tab, "")
  expect answer(tab) == [over_for_50] and tab.texts(css("#stock-hint")).all(it => it.is_empty())
  set_stock(tab, "tonight")
  expect answer(tab) == [over_for_50] and tab.is_visible("{hint} Still showing every spell.")
}

test "trying out damage keeps the stock's time, and opening another dump clears it" {
  set_time_limit(120s)
  tab = open_at_21_05()
  for button in ["What if it were damaged?", "Restore the dump"] {
    tab.click(button)
    expect tab.value("Stock came in") == "2027-01-07 21:05" and answer(tab) == since_21_05
  }

  tab.type("Example", "A quiet night")
  expect tab.value("Stock came in") == "" and answer(tab).size == 1
  set_stock(tab, "2027-01-07 21:05")
  set_stock(tab, "tonight")
  tab.click("Back to your dump")
  expect tab.value("Stock came in") == "" and answer(tab) == [over_for_50]
  expect tab.texts(css("#stock-hint")).all(it => it.is_empty())
}

test "the stock's field is beside the allowance, and fits a phone with its hint and its note" {
  tab = open_at_21_05()
  expect tab.bounding_box(css("#stock")).y == tab.bounding_box(css("#allowance")).y
  tab.resize(320, 740)
  expect not tab.overflows_horizontally(css("#stock"))
  set_stock(tab, "tonight")
  expect not tab.overflows_horizontally(css("html"))
}
