// What Undo takes back, and when it asks, holds a gun or is refused.
import test_tabs { css, open_tab }
import ../helpers {
  choose, finish, fire_guns, line, lit_wind, next_gun, outline, press, put_clock_on, racing_tab,
  status,
}

with test_tabs

test "a removed race takes its buttons with it, and Undo brings it back" {
  tab = open_tab("/")
  before = outline(tab)
  choose(tab, "race-2")
  press(tab, "remove")
  expect outline(tab).size == before.size - 9 and tab.count(css(".move")) == 0
  tab.click("Undo")
  expect outline(tab) == before and tab.is_disabled("Undo")
}

test "a prompt Undo brings back the old time exactly, even one that's due" {
  (minutes, countdown) = each((0, "in 5 min"), (5, "due now"))
  tab = open_tab("/")
  put_clock_on(tab, minutes)
  choose(tab, "start-130")
  press(tab, "earlier")
  tab.click("Undo")
  expect next_gun(tab) == "Next gun {countdown}: 13:05 Fireballs"
  expect status(tab) == "Undid the last change."
}

const held_fireballs =
  "Undid the last change, but held the Fireballs' gun at 13:10 to keep their warning."

test "a late Undo gives five minutes to the fleet that it brings to the next gun" {
  tab = open_tab("/")
  choose(tab, "fleet-321")
  press(tab, "remove_lap")
  choose(tab, "start-130")
  press(tab, "earlier")
  put_clock_on(tab, 5)
  expect next_gun(tab) == "Next gun due now: 13:05 Lasers + Toppers"

  tab.click("Undo")
  expect next_gun(tab) == "Next gun in 5 min: 13:10 Fireballs"
  expect status(tab) == held_fireballs
  expect line(tab, "race-2") == "Race 2 3 starts 13:47 – 14:33"

  tab.click("Undo")
  expect line(tab, "fleet-321") == "Fireballs 2 laps 14:48 – 15:15"
  expect next_gun(tab) == "Next gun in 5 min: 13:10 Fireballs"
}

test "a late Undo of a postponement holds the gun, but only if it would come too soon" {
  tab = open_tab("/")
  postponements = each(1, 2)
  for _ in 0..postponements { tab.click("Postpone") }
  put_clock_on(tab, 5)
  for left in reverse 0..postponements {
    tab.click("Undo")
    expect next_gun(tab) == "Next gun in 5 min: 13:10 Fireballs"
    expect status(tab) == if left == 0 { held_fireballs } else { "Undid the last change." }
  }
}

test "a prompt Undo of a wind doesn't ask" {
  tab = open_tab("/")
  fire_guns(tab, 3)
  tab.click("Light wind")
  tab.click("Undo")
  expect lit_wind(tab) == "Medium wind" and tab.count(css("dialog")) == 0
}

test "a late Undo of a wind asks first, and stays on offer until she says yes" {
  tab = open_tab("/")
  fire_guns(tab, 3)
  tab.click("Light wind")
  put_clock_on(tab, 20)
  before = (tab.stored(:unsent, "race-day"), status(tab))

  tab.click("Undo")
  expect tab.is_visible("Undo the Light wind?")
  expect tab.is_visible("It has blown since 13:15. Times will be reckoned as if it never had.")
  if each(true, false) { tab.click("Keep it") } else { tab.press("escape") }
  expect lit_wind(tab) == "Light wind" and line(tab, "race-2").starts_with("Race 2 3 starts 13:50")
  expect (tab.stored(:unsent, "race-day"), status(tab)) == before

  tab.click("Undo")
  tab.click("Yes, undo")
  expect lit_wind(tab) == "Medium wind" and line(tab, "race-2") == "Race 2 3 starts 13:42 – 14:28"
  expect tab.is_disabled("Undo")
}

test "Undo doesn't send a fleet round again once its leaders have finished" {
  tab = open_tab("/")
  choose(tab, "fleet-111")
  press(tab, "remove_lap")
  put_clock_on(tab, 10)
  tab.click("Undo")
  expect line(tab, "fleet-111") == "Skiffs 1 lap 13:00 – 13:12"
  expect status(tab)
    == "Not changed. The leading Skiffs have finished by now, so they can't have their lap back."
  expect tab.is_enabled("Undo")
}

test "changes outlast a reload, and Undo can't erase another tab's work" {
  (tab, other) = (open_tab("/"), open_tab("/"))
  choose(tab, "race-3")
  press(tab, "remove")
  choose(other, "start-230")
  press(other, "remove")
  expect tab.is_disabled("Undo")
  tab.reload()
  expect outline(tab).last() == "Optimists 1 lap 13:54 – 14:21"
}

test "Undo doesn't erase work that this tab hadn't heard of" {
  other = open_tab("/", browser: "other")
  other.click("Light wind")

  tab = open_tab("/")
  is_postponed_first = each(true, false)
  if is_postponed_first { tab.click("Postpone") }
  tab.store(:unsent, "race-day", other.stored(:unsent, "race-day"), is_heard: false)
  if not is_postponed_first { tab.click("Postpone") }
  tab.click("Undo")
  expect tab.attribute("Light wind", "aria-pressed") == "true"
}

test "a yes to Undo doesn't erase what another tab saved while the question was open" {
  set_time_limit(120s)
  other = open_tab("/", browser: "other")
  other.click("Fresh wind")

  tab = open_tab("/")
  tab.click("Light wind")
  put_clock_on(tab, 5)
  tab.click("Undo")
  tab.store(:unsent, "race-day", other.stored(:unsent, "race-day"), is_heard: each(true, false))
  tab.click("Yes, undo")
  expect lit_wind(tab) == "Fresh wind"
  expect status(tab)
    == "Not changed. Another tab altered the afternoon while the question was open."
}

test "Undo ends at a reload" {
  tab = open_tab("/")
  choose(tab, "race-2")
  press(tab, "remove")
  expect tab.is_enabled("Undo")
  tab.reload()
  expect line(tab, "race-2") == "" and line(tab, "race-3") == "Race 3 2 starts 13:54 – 14:28"
  expect tab.is_disabled("Undo")
}

test "a late Undo erases a finish without asking" {
  set_time_limit(120s)
  tab = racing_tab(40, chosen: "fleet-121")
  finish(tab, 0)
  expect line(tab, "fleet-121") == "Fireballs Finished 2 laps 13:05 – 13:40"

  put_clock_on(tab, 5)
  tab.click("Undo")
  expect tab.count(css("dialog")) == 0
  expect line(tab, "fleet-121") == "Fireballs 2 laps 13:05 – 13:32"
  expect status(tab)
    == "Undid the last change, but held the Skiffs + Fireballs' gun at 13:50 to keep their warning."
}
