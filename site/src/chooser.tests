import test_tabs { BrowserTab, css, open_tab }
import ./helpers { choose, line, outline, pick, press, sentences }

with test_tabs

fn summary(tab: BrowserTab) -> Text { tab.texts(css(".summary p > *")).join(". ") }

test "two starts are swapped, and a start that can't be says why" {
  tab = open_tab("/")
  choose(tab, "start-230")
  press(tab, "swap")
  expect tab.texts(css(".choice:enabled .label"))
    == ["13:42 · Race 2 · Skiffs + Fireballs", "13:54 · Race 2 · Lasers + Optimists"]
  expect tab.texts(css(".choice:disabled small"))[0] == "The Toppers would sail Race 1 twice."

  pick(tab, "13:54 · Race 2 · Lasers + Optimists")
  expect line(tab, "start-230") == "Start 2 13:47 – 14:10"
  expect line(tab, "start-220") == "Start 3 after the Lasers rest 13:54 – 14:28"
  expect summary(tab) == "5 warnings. Last boat in at 15:12"
}

test "a fleet gets a start of its own, unless the menu is closed first" {
  tab = open_tab("/")
  choose(tab, "fleet-132")
  before = outline(tab)
  press(tab, "shift")
  tab.click("Close")
  expect outline(tab) == before

  press(tab, "shift")
  pick(tab, "A start of their own")
  expect line(tab, "fleet-132") == "Toppers 1 lap 13:15 – 13:38"
  expect line(tab, "start-140") == "Start 5 13:20 – 13:47"
}

test "a race is offered the fleets that it lacks" {
  tab = open_tab("/")
  choose(tab, "race-3")
  press(tab, "add_fleet")
  expect tab.texts(css(".choice:enabled .label")) == ["Toppers", "Optimists"]
  expect tab.texts(css(".choice:enabled .label + small"))
    == ["Last boat in at 15:12", "Last boat in at 15:15"]
  pick(tab, "Optimists")
  expect outline(tab).last() == "Optimists 1 lap 14:48 – 15:15"
}

test "three suggestions clear the afternoon" {
  tab = open_tab("/")
  expect summary(tab) == "4 warnings. Last boat in at 15:12"
  for left in [2, 1, 0] {
    tab.click("Suggest")
    tab.click(css(".choice:first-child"))
    expect sentences(tab).size == left
  }

  expect tab.is_visible("Clear at every mark") and tab.is_disabled("Suggest")
}

test "a race that was emptied shows the fleet that's added to it" {
  tab = open_tab("/")
  for start in [310, 320] {
    choose(tab, "start-{start}")
    press(tab, "remove")
  }

  expect line(tab, "race-3") == "Race 3 no starts"
  choose(tab, "race-3")
  press(tab, "add_fleet")
  pick(tab, "Toppers")
  expect outline(tab).last() == "Toppers 1 lap 14:32 – 14:55"
}
