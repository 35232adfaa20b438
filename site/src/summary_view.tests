import test_tabs { BrowserTab, css }
import ./page_helpers { open_rough_night, open_short_night }

with test_tabs

fn tones(tab: BrowserTab) -> List<Text> {
  ["warm", "uncertain", "cold"]
    .filter(tone => tab.count(css(".summary.is-{tone}")) > 0)
    .map(tone => Text(tone))
}

test "a log with unknown time isn't worded or colored as an all-clear" {
  tab = open_rough_night()
  expect tab.texts(css("#headline, #caveat")) == [
    "No reading above −18.0 °C, but the log is incomplete",
    "The temperature is unknown for 30 min, plus 1 gap of unknown length. The room may have been warm then.",
  ]
  expect tones(tab) == ["uncertain"]
  tab.type("Limit in °C", "-20")
  expect tab.texts(css("#headline")) == ["Above −20.0 °C for 5 min"] and tones(tab) == ["warm"]
  tab.type("Limit in °C", "-18")
  tab.type("Example", "A quiet night")
  expect tones(tab) == ["cold"]
  expect tab.texts(css("#caveat"))
    == ["Every minute from the oldest record to the newest is accounted for."]
}

test "each figure has its own label and color" {
  tab = open_short_night()
  expect tab.texts(css(".figures dt, .figures dd")).join(" | ")
    == "Above the limit | 12 min | Unknown | 16 min or more | Known cold | 14 min | Warmest reading | −12.0 °C"
  expect ["warm", "unknown", "cold"].map(
    shade => tab.texts(css(".figures dt:has(.{shade})")).join(", ")
  ) == ["Above the limit", "Unknown", "Known cold"]
}

test "the limit that's shown is still the one in use when another dump is opened" {
  tab = open_short_night()
  tab.type("Limit in °C", "-30")
  tab.type("Example", "A quiet night")
  expect tab.value("Limit in °C") == "-30"
  expect tab.texts(css("#headline")) == ["Above −30.0 °C for 12 h"]
}
