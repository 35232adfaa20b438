import test_tabs { css, open_blank_tab, open_tab, wait }

with test_tabs

test "the page opens on an example, and says that it is one" {
  tab = open_tab("/")
  expect tab.is_visible("Example: The door left ajar")
  tab.type("Example", "A quiet night")
  expect tab.texts(css("#headline")) == ["At or below −18.0 °C for all 12 h"]
}

test "the limit can be typed or stepped" {
  tab = open_tab("/")
  tab.type("Example", "A quiet night")
  tab.type("Limit in °C", "-30")
  expect tab.texts(css("#headline")) == ["Above −30.0 °C for 12 h"]
  tab.click("Raise the limit")
  expect tab.value("Limit in °C") == "−29.5"
  tab.press_in("Limit in °C", "down")
  tab.click("Lower the limit")
  expect tab.texts(css("#headline")) == ["Above −30.5 °C for 12 h"]
}

test "a limit that can't be read leaves the last one in use, and says so" {
  tab = open_tab("/")
  tab.type("Limit in °C", "-")
  expect tab.is_visible("Use −60 to 60, such as −18.5. Still showing −18.0 °C.")
  tab.type("Limit in °C", "60")
  tab.click("Raise the limit")
  expect tab.value("Limit in °C") == "60.0"
    and tab.texts(css("#limit-hint")).all(it => it.is_empty())
}

test "the guide takes a record apart, and closes again" {
  tab = open_tab("/")
  tab.click("How it’s read")
  expect tab.texts(css(".specimen code"))[..4] == ["F", "3A2", "385608", "FF2E"]
  tab.press("escape")
  expect tab.count(css("dialog")) == 0
}

test "the page fits a phone, and opens at the top" {
  tab = open_blank_tab()
  tab.resize(360, 740)
  tab.visit("/")
  wait(1s)
  expect not tab.overflows_horizontally(css("html"))
  expect tab.bounding_box(css(".top-bar")).y == 0.0
}
