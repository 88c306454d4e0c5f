import test_tabs { css, open_tab }
import ./helpers {
  choose, expect_refused, fire_guns, line, lit_wind, next_gun, outline, press, put_clock_on,
  sentences, status,
}

with test_tabs

test "a fleet is shifted to the next start, with its laps, and the warnings follow" {
  tab = open_tab("/")
  choose(tab, "fleet-132")
  expect status(tab) == "Race 1 › Start 3 › Toppers"
  press(tab, "later_start")
  expect status(tab) == "Shifted the Race 1 Toppers one start later."
  expect line(tab, "fleet-132") == "Toppers 1 lap 13:15 – 13:38"
  expect sentences(tab)[0]
    == "The Toppers are likely to reach the windward mark amid the Fireballs at 13:21."
}

test "dropping a lap does what its button foretold, and brings the next race forward" {
  tab = open_tab("/")
  choose(tab, "fleet-121")
  choose(tab, "lap-121-2")
  expect tab.texts(css("[data-button=remove_lap] .better")) == ["−2 warnings"]
  press(tab, "remove_lap")
  expect sentences(tab).size == 2
  expect line(tab, "fleet-121") == "Fireballs 1 lap 13:05 – 13:19"
  expect line(tab, "start-210") == "Start 1 after the Skiffs rest 13:33 – 14:00"
  expect tab.texts(css("[data-button=add_lap] .worse")) == ["+2 warnings"]
  press(tab, "add_lap")
  expect line(tab, "fleet-121") == "Fireballs 2 laps 13:05 – 13:32"
}

test "a race carries its starts, fleets and laps" {
  tab = open_tab("/")
  choose(tab, "race-3")
  press(tab, "earlier")
  expect outline(tab)[10..17] == [
    "Race 3 2 starts 13:54 – 14:28",
    "Start 1 after the Lasers rest 13:54 – 14:28",
    "Skiffs 2 laps 13:54 – 14:17",
    "Lasers 2 laps 13:54 – 14:28",
    "Start 2 13:59 – 14:26",
    "Fireballs 2 laps 13:59 – 14:26",
    "Race 2 3 starts 14:36 – 15:15",
  ]
}

test "a start waits five minutes more, and then less" {
  tab = open_tab("/")
  choose(tab, "start-230")
  press(tab, "delay")
  expect line(tab, "start-230") == "Start 3 waits 5 min extra 14:04 – 14:27"
  press(tab, "hasten")
  expect line(tab, "start-230") == "Start 3 13:59 – 14:22"
}

test "for the next start, a longer wait is a postponement, which can be taken back" {
  tab = open_tab("/")
  choose(tab, "start-120")
  press(tab, "delay")
  expect line(tab, "start-120") == "Start 2 13:10 – 13:37"
  press(tab, "hasten")
  expect line(tab, "start-120") == "Start 2 13:05 – 13:32"
  press(tab, "hasten")
  expect status(tab) == "Not changed. The next start needs its five minutes of warning."
}

test "a refused move explains itself and disturbs nothing" {
  attempts = [
    ("start-110", "later", "The 13:00 start has gone, so its time and fleets are fixed."),
    ("fleet-111", "later_start", "The 13:00 start has gone, so its time and fleets are fixed."),
    ("fleet-121", "earlier_start", "The 13:00 start has gone, so its time and fleets are fixed."),
    ("start-120", "earlier", "Nothing can go ahead of the 13:00 start, which has gone."),
    ("fleet-111", "finished", "The Skiffs only started at 13:00."),
    ("fleet-111", "still_racing", "The Skiffs aren't expected until 13:23."),
    ("race-2", "earlier", "Race 1 has begun, so it keeps its place."),
    ("start-140", "later", "The Optimists would sail Race 2 twice."),
    ("fleet-141", "remove_lap", "The Optimists have only one lap, and a race needs at least that."),
  ]
  tab = open_tab("/")
  for (branch, button, reason) in attempts {
    choose(tab, branch)
    before = sentences(tab)
    expect_refused(tab, button, reason)
    expect sentences(tab) == before and tab.is_disabled("Undo")
  }
}

test "a removed race takes its buttons with it, and Undo brings it back" {
  tab = open_tab("/")
  before = outline(tab)
  choose(tab, "race-2")
  press(tab, "remove")
  expect outline(tab).size == before.size - 9 and tab.count(css(".move")) == 0
  tab.click("Undo")
  expect outline(tab) == before and tab.is_disabled("Undo")
}

test "changes outlast a reload, and Undo can't erase another tab's work" {
  (tab, other) = (open_tab("/"), open_tab("/"))
  choose(tab, "race-3")
  press(tab, "remove")
  choose(other, "start-230")
  press(other, "remove")
  expect tab.is_disabled("Undo")
  tab.reload()
  expect outline(tab).last() == "Optimists 1 lap 13:54 – 14:21"
}

const held_fireballs =
  "Undid the last change, but held the Fireballs' gun at 13:10 to keep their warning."

test "a late Undo gives five minutes to the fleet that it brings to the next gun" {
  tab = open_tab("/")
  choose(tab, "fleet-321")
  press(tab, "remove_lap")
  choose(tab, "start-130")
  press(tab, "earlier")
  put_clock_on(tab, 5)
  expect next_gun(tab) == "Next gun due now: 13:05 Lasers + Toppers"

  tab.click("Undo")
  expect next_gun(tab) == "Next gun in 5 min: 13:10 Fireballs"
  expect status(tab) == held_fireballs
  expect line(tab, "race-2") == "Race 2 3 starts 13:47 – 14:33"

  tab.click("Undo")
  expect line(tab, "fleet-321") == "Fireballs 2 laps 14:48 – 15:15"
  expect next_gun(tab) == "Next gun in 5 min: 13:10 Fireballs"
}

test "a prompt Undo brings back the old time exactly, even one that's due" {
  (minutes, countdown) = each((0, "in 5 min"), (5, "due now"))
  tab = open_tab("/")
  put_clock_on(tab, minutes)
  choose(tab, "start-130")
  press(tab, "earlier")
  tab.click("Undo")
  expect next_gun(tab) == "Next gun {countdown}: 13:05 Fireballs"
  expect status(tab) == "Undid the last change."
}

test "a late Undo of a postponement holds the gun, but only if it would come too soon" {
  tab = open_tab("/")
  postponements = each(1, 2)
  for _ in 0..postponements { tab.click("Postpone") }
  put_clock_on(tab, 5)
  for left in reverse 0..postponements {
    tab.click("Undo")
    expect next_gun(tab) == "Next gun in 5 min: 13:10 Fireballs"
    expect status(tab) == if left == 0 { held_fireballs } else { "Undid the last change." }
  }
}

test "a late Undo of a wind asks first, and stays on offer until she says yes" {
  tab = open_tab("/")
  fire_guns(tab, 3)
  tab.click("Light wind")
  put_clock_on(tab, 20)
  before = (tab.stored(:unsent, "race-day"), status(tab))

  tab.click("Undo")
  expect tab.is_visible("Undo the Light wind?")
  expect tab.is_visible("It has blown since 13:15. Times will be reckoned as if it never had.")
  if each(true, false) { tab.click("Keep it") } else { tab.press("escape") }
  expect lit_wind(tab) == "Light wind" and line(tab, "race-2").starts_with("Race 2 3 starts 13:50")
  expect (tab.stored(:unsent, "race-day"), status(tab)) == before

  tab.click("Undo")
  tab.click("Yes, undo")
  expect lit_wind(tab) == "Medium wind" and line(tab, "race-2") == "Race 2 3 starts 13:42 – 14:28"
  expect tab.is_disabled("Undo")
}

test "a prompt Undo of a wind doesn't ask" {
  tab = open_tab("/")
  fire_guns(tab, 3)
  tab.click("Light wind")
  tab.click("Undo")
  expect lit_wind(tab) == "Medium wind" and tab.count(css("dialog")) == 0
}

test "a yes to Undo doesn't erase what another tab saved while the question was open" {
  set_time_limit(120s)
  other = open_tab("/", browser: "other")
  other.click("Fresh wind")

  tab = open_tab("/")
  tab.click("Light wind")
  put_clock_on(tab, 5)
  tab.click("Undo")
  tab.store(:unsent, "race-day", other.stored(:unsent, "race-day"), is_heard: each(true, false))
  tab.click("Yes, undo")
  expect lit_wind(tab) == "Fresh wind"
  expect status(tab)
    == "Not changed. Another tab altered the afternoon while the question was open."
}
