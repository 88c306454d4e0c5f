import test_tabs { css, open_tab }
import ./helpers { choose, expect_refused, line, outline, press, put_clock_on, sentences, status }

with test_tabs

test "a fleet is shifted to the next start, with its laps, and the warnings follow" {
  tab = open_tab("/")
  choose(tab, "fleet-132")
  expect status(tab) == "Race 1 › Start 3 › Toppers"
  press(tab, "later_start")
  expect status(tab) == "Shifted the Race 1 Toppers one start later."
  expect line(tab, "fleet-132") == "Toppers 1 lap 13:15 – 13:38"
  expect sentences(tab)[0]
    == "The Toppers are likely to reach the windward mark amid the Fireballs at 13:21."
}

test "dropping a lap does what its button foretold, and brings the next race forward" {
  tab = open_tab("/")
  choose(tab, "fleet-121")
  choose(tab, "lap-121-2")
  expect tab.texts(css("[data-button=remove_lap] .better")) == ["−2 warnings"]
  press(tab, "remove_lap")
  expect sentences(tab).size == 2
  expect line(tab, "fleet-121") == "Fireballs 1 lap 13:05 – 13:19"
  expect line(tab, "start-210") == "Start 1 after the Skiffs rest 13:33 – 14:00"
  expect tab.texts(css("[data-button=add_lap] .worse")) == ["+2 warnings"]
  press(tab, "add_lap")
  expect line(tab, "fleet-121") == "Fireballs 2 laps 13:05 – 13:32"
}

test "a race carries its starts, fleets and laps" {
  tab = open_tab("/")
  choose(tab, "race-3")
  press(tab, "earlier")
  expect outline(tab)[10..17] == [
    "Race 3 2 starts 13:54 – 14:28",
    "Start 1 after the Lasers rest 13:54 – 14:28",
    "Skiffs 2 laps 13:54 – 14:17",
    "Lasers 2 laps 13:54 – 14:28",
    "Start 2 13:59 – 14:26",
    "Fireballs 2 laps 13:59 – 14:26",
    "Race 2 3 starts 14:36 – 15:15",
  ]
}

test "a start waits five minutes more, and then less" {
  tab = open_tab("/")
  choose(tab, "start-230")
  press(tab, "delay")
  expect line(tab, "start-230") == "Start 3 waits 5 min extra 14:04 – 14:27"
  press(tab, "hasten")
  expect line(tab, "start-230") == "Start 3 13:59 – 14:22"
}

test "a start waits at most 30 minutes extra" {
  set_time_limit(120s)
  tab = open_tab("/")
  choose(tab, "start-230")
  for _ in 0..6 { press(tab, "delay") }
  expect line(tab, "start-230") == "Start 3 waits 30 min extra 14:29 – 14:52"
  expect_refused(tab, "delay", "A start can wait at most 30 extra minutes.")
}

test "for the next start, a longer wait is a postponement, which can be taken back" {
  tab = open_tab("/")
  choose(tab, "start-120")
  press(tab, "delay")
  expect line(tab, "start-120") == "Start 2 13:10 – 13:37"
  press(tab, "hasten")
  expect line(tab, "start-120") == "Start 2 13:05 – 13:32"
  press(tab, "hasten")
  expect status(tab) == "Not changed. The next start needs its five minutes of warning."
}

test "a refused move explains itself and disturbs nothing" {
  attempts = [
    ("start-110", "later", "The 13:00 start has gone, so its time and fleets are fixed."),
    ("fleet-111", "later_start", "The 13:00 start has gone, so its time and fleets are fixed."),
    ("fleet-121", "earlier_start", "The 13:00 start has gone, so its time and fleets are fixed."),
    ("start-120", "earlier", "Nothing can go ahead of the 13:00 start, which has gone."),
    ("fleet-111", "finished", "The Skiffs only started at 13:00."),
    ("fleet-111", "still_racing", "The Skiffs aren't expected until 13:23."),
    ("race-2", "earlier", "Race 1 has begun, so it keeps its place."),
    ("start-140", "later", "The Optimists would sail Race 2 twice."),
    ("fleet-141", "remove_lap", "The Optimists have only one lap, and a race needs at least that."),
  ]
  tab = open_tab("/")
  for (branch, button, reason) in attempts {
    choose(tab, branch)
    before = sentences(tab)
    expect_refused(tab, button, reason)
    expect sentences(tab) == before and tab.is_disabled("Undo")
  }
}

test "a fleet that's racing can be shortened, until it's too late" {
  tab = open_tab("/")
  choose(tab, "fleet-111")
  press(tab, "remove_lap")
  expect line(tab, "fleet-111") == "Skiffs 1 lap 13:00 – 13:12"
  tab.click("Undo")
  put_clock_on(tab, 10)
  press(tab, "remove_lap")
  expect status(tab) == "Not changed. The leading Skiffs have begun their last lap by now."
}
