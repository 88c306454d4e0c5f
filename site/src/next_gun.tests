import json
import test_tabs { open_tab }
import ./helpers {
  choose, clock_face, fire_guns, line, next_gun, press, put_clock_on, sentences, status,
}
import ./rules/afternoon { sample_day }
import ./rules/clock { sharp }
import ./rules/logbook { Logbook }

with test_tabs

test "a gone start stays fixed through a postponement, a lull, a move and a reload" {
  tab = open_tab("/")
  tab.click("Postpone")
  expect next_gun(tab) == "Next gun in 10 min: 13:10 Fireballs"
  fire_guns(tab, 1)
  expect clock_face(tab) == "13:10" and tab.is_disabled("Undo")

  tab.click("Postpone")
  tab.click("Light wind")
  choose(tab, "start-140")
  press(tab, "earlier")
  tab.reload()
  expect line(tab, "start-120") == "Start 2 Gone 13:10 – 13:50"
  expect line(tab, "fleet-121") == "Fireballs 2 laps 13:10 – 13:50"
  expect next_gun(tab) == "Next gun in 10 min: 13:20 Optimists"
}

test "a start isn't marked without a yes, nor twice from two tabs" {
  (tab, other) = (open_tab("/"), open_tab("/"))
  tab.click("Gone")
  tab.click("Not yet")
  expect next_gun(tab) == "Next gun in 5 min: 13:05 Fireballs"

  tab.click("Gone")
  fire_guns(other, 1)
  tab.click("Yes, gone")
  expect status(tab) == "Not changed. The 13:05 start has gone, so its time and fleets are fixed."
  expect next_gun(tab) == "Next gun in 5 min: 13:10 Lasers + Toppers"
}

test "an overdue start went on time, or goes now" {
  tab = open_tab("/")
  put_clock_on(tab, 15)
  expect next_gun(tab) == "Next gun 10 min overdue: 13:05 Fireballs"
  tab.click("Went on time")
  tab.click("Yes, gone")
  tab.click("Gone now")
  tab.click("Yes, gone")
  expect line(tab, "start-120") == "Start 2 Gone 13:05 – 13:32"
  expect line(tab, "start-130") == "Start 3 Gone 13:15 – 13:49"
}

test "a light wind stretches the times and changes the warnings" {
  tab = open_tab("/")
  tab.click("Light wind")
  tab.click("Light wind")
  expect tab.attribute("Light wind", "aria-pressed") == "true"
  expect line(tab, "race-2") == "Race 2 3 starts 13:55 – 14:50"
  expect sentences(tab)[0]
    .starts_with("The Toppers are likely to reach the wing mark amid the Skiffs at 13:25.")
  expect tab.is_visible("7 warnings")
  tab.click("Undo")
  expect tab.is_visible("4 warnings")
}

test "a fleet that's racing can be shortened, until it's too late" {
  tab = open_tab("/")
  choose(tab, "fleet-111")
  press(tab, "remove_lap")
  expect line(tab, "fleet-111") == "Skiffs 1 lap 13:00 – 13:12"
  tab.click("Undo")
  put_clock_on(tab, 10)
  press(tab, "remove_lap")
  expect status(tab) == "Not changed. The leading Skiffs have begun their last lap by now."
}

test "Undo doesn't send a fleet round again once its leaders have finished" {
  tab = open_tab("/")
  choose(tab, "fleet-111")
  press(tab, "remove_lap")
  put_clock_on(tab, 10)
  tab.click("Undo")
  expect line(tab, "fleet-111") == "Skiffs 1 lap 13:00 – 13:12"
  expect status(tab)
    == "Not changed. The leading Skiffs have finished by now, so they can't have their lap back."
  expect tab.is_enabled("Undo")
}

test "a tab that hasn't heard of another's gun can't lose it" {
  other = open_tab("/", browser: "other")
  fire_guns(other, 1)

  tab = open_tab("/")
  tab.click("Postpone")
  tab.store(:unsent, "race-day", other.stored(:unsent, "race-day"), is_heard: false)
  tab.click(each("Undo", "Postpone", "Put the clock on 5 minutes"))
  tab.reload()
  expect line(tab, "start-120") == "Start 2 Gone 13:05 – 13:32"
}

test "Undo doesn't erase work that this tab hadn't heard of" {
  other = open_tab("/", browser: "other")
  other.click("Light wind")

  tab = open_tab("/")
  is_postponed_first = each(true, false)
  if is_postponed_first { tab.click("Postpone") }
  tab.store(:unsent, "race-day", other.stored(:unsent, "race-day"), is_heard: false)
  if not is_postponed_first { tab.click("Postpone") }
  tab.click("Undo")
  expect tab.attribute("Light wind", "aria-pressed") == "true"
}

test "a yes doesn't fix fleets that the question didn't name" {
  (tab, other) = (open_tab("/"), open_tab("/"))
  tab.click("Gone")
  choose(other, "fleet-132")
  press(other, "earlier_start")
  expect tab.is_visible("Fireballs gone at 13:05?")

  tab.click("Yes, gone")
  expect status(tab) == "Not changed. That start was altered while the question was open."
  expect next_gun(tab) == "Next gun in 5 min: 13:05 Fireballs + Toppers"
}

test "the wind that's blowing is lit, and any press replaces one that's dated ahead" {
  // She chose Light at what the clock said was 14:05, and it's now been put back an hour.
  logbook = Logbook(sample_day().after(:set_wind(:light), sharp(845)), :practice(785))
  tab = open_tab("/")
  tab.store(:unsent, "race-day", json.encode(logbook))
  expect tab.attribute("Medium wind", "aria-pressed") == "true"

  (wind, times) = each(("Light wind", "15:00 – 15:45"), ("Medium wind", "14:38 – 15:12"))
  tab.click(wind)
  expect tab.attribute(wind, "aria-pressed") == "true"
  expect line(tab, "race-3") == "Race 3 2 starts {times}"
}
