// Afternoons that an older build saved.
import test_tabs { BrowserTab, open_blank_tab, open_tab }
import ../helpers { fire_guns, line, next_gun }

with test_tabs

// Returns a tab that has only an older build's save, in which the Fireballs have gone.
fn tab_with_older_save() -> BrowserTab {
  other = open_tab("/", browser: "other")
  fire_guns(other, 1)

  tab = open_blank_tab()
  tab.store(:local, "race-day", other.stored(:unsent, "race-day"))
  tab.visit("/")
  tab
}

test "an afternoon that an older build saved carries on" {
  tab = tab_with_older_save()
  expect line(tab, "start-120") == "Start 2 Gone 13:05 – 13:32"
  tab.click("Postpone")
  tab.reload()
  expect line(tab, "start-120") == "Start 2 Gone 13:05 – 13:32"
  expect next_gun(tab) == "Next gun in 10 min: 13:15 Lasers + Toppers"
}

test "an older build's afternoon doesn't stand in for a damaged save" {
  tab = tab_with_older_save()
  tab.store(:unsent, "race-day", "\{")
  tab.reload()
  expect tab.is_visible("The saved afternoon couldn't be read, so this is the sample one.")
  expect next_gun(tab) == "Next gun in 5 min: 13:05 Fireballs"
}

test "an older build's damaged save is reported until the next save, and is left where it is" {
  tab = open_blank_tab()
  tab.store(:local, "race-day", "\{")
  tab.visit("/")
  expect tab.is_visible("The saved afternoon couldn't be read, so this is the sample one.")
  tab.click("Postpone")
  expect not tab.is_visible("The saved afternoon couldn't be read, so this is the sample one.")
  expect tab.stored(:local, "race-day") == "\{"
}
