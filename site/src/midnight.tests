// Afternoons whose last race is after midnight already.
import test_tabs { BrowserTab, css, open_tab }
import ./reading { choose, gun_of, line, outline, press, status }

with test_tabs

const midnight = "That would put a start after midnight."

fn tab_from(first_gun: Str) -> BrowserTab {
  tab = open_tab("/")
  tab.click("New afternoon")
  tab.type("First gun", first_gun)
  tab.click("Begin the afternoon")
  tab
}

fn expect_refused(tab: BrowserTab, branch: Str, button: Str) {
  choose(tab, branch)
  before = outline(tab)
  expect tab.count(css("[data-button={button}].blocked")) == 1
  press(tab, button)
  expect status(tab) == "Not changed. {midnight}" and outline(tab) == before
}

test "a fleet isn't added back after midnight" {
  tab = tab_from("23:05")
  choose(tab, "fleet-231")
  press(tab, "remove")
  choose(tab, "race-2")
  press(tab, "add_fleet")
  expect tab.count(css(".choice:enabled")) == 0
  expect tab.texts(css(".choice:nth-child(4) > *")) == ["Toppers", midnight]
}

test "a wait or a lap doesn't carry a start across midnight, but a lap may end after it" {
  set_time_limit(120s)
  tab = tab_from("23:00")
  expect gun_of(tab, "start-230") == "23:59"
  expect_refused(tab, "start-230", "delay")
  expect_refused(tab, "fleet-132", "add_lap")

  choose(tab, "fleet-222")
  press(tab, "add_lap")
  expect line(tab, "fleet-222") == "Optimists 2 laps 23:54 – 00:48"
}

test "a start can wait until 23:59, and only a longer rest takes it further" {
  set_time_limit(120s)
  tab = tab_from("22:55")
  choose(tab, "start-230")
  press(tab, "delay")
  expect gun_of(tab, "start-230") == "23:59" and gun_of(tab, "race-3") == "00:33"
  expect_refused(tab, "start-230", "delay")

  tab.click("Rest 10 minutes")
  tab.click(css(".choice .label", text: "15 minutes"))
  expect gun_of(tab, "start-230") == "00:04"
}
