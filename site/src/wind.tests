// Choosing the wind.
import json
import test_tabs { open_tab }
import ./helpers { line, sentences }
import ./rules/afternoon { sample_day }
import ./rules/clock { sharp }
import ./rules/logbook { Logbook }

with test_tabs

test "a light wind stretches the times and changes the warnings" {
  tab = open_tab("/")
  tab.click("Light wind")
  tab.click("Light wind")
  expect tab.attribute("Light wind", "aria-pressed") == "true"
  expect line(tab, "race-2") == "Race 2 3 starts 13:55 – 14:50"
  expect sentences(tab)[0]
    .starts_with("The Toppers are likely to reach the wing mark amid the Skiffs at 13:25.")
  expect tab.is_visible("7 warnings")
  tab.click("Undo")
  expect tab.is_visible("4 warnings")
}

test "the wind that's blowing is lit, and any press replaces one that's dated ahead" {
  // She chose Light at what the clock said was 14:05, and it's now been put back an hour.
  logbook = Logbook(sample_day().after(:set_wind(:light), sharp(845)), :practice(785))
  tab = open_tab("/")
  tab.store(:unsent, "race-day", json.encode(logbook))
  expect tab.attribute("Medium wind", "aria-pressed") == "true"

  (wind, times) = each(("Light wind", "15:00 – 15:45"), ("Medium wind", "14:38 – 15:12"))
  tab.click(wind)
  expect tab.attribute(wind, "aria-pressed") == "true"
  expect line(tab, "race-3") == "Race 3 2 starts {times}"
}
