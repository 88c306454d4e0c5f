import json
import test_tabs { BrowserTab, css, open_tab, wait }
import ./helpers {
  begin_afternoon, choose, expect_refused, finish, fire_guns, gun_of, line, load, next_gun, outline,
  pick, press, put_clock_on, racing_tab, sentences, set_back, shown, status, tab_at,
}
import ./rules/afternoon { sample_day }
import ./rules/clock { sharp }
import ./rules/logbook { Logbook }
import ./rules/samples { ended, racing_day }

with test_tabs

test "a fleet that has gone has three other buttons" {
  tab = open_tab("/")
  choose(tab, "fleet-121")
  expect tab.texts(css(".move > span"))
    == ["Start above", "Start below", "Shift to…", "Drop a lap", "Add a lap", "Remove"]
  fire_guns(tab, 1)
  expect tab.texts(css(".move > span"))
    == ["Start above", "Start below", "Finished", "Drop a lap", "Still racing", "Abandon"]
}

test "a late finish puts the next race back, can be corrected, and outlasts a wind and a reload" {
  set_time_limit(120s)
  tab = racing_tab(40, chosen: "fleet-121")
  press(tab, "finished")
  expect shown(tab) == ["Fireballs finished at 13:40?", "13:40"] and tab.is_disabled("1 min later")
  set_back(tab, 34)
  expect shown(tab)[1] == "13:06" and tab.is_disabled("1 min earlier")
  tab.click("Not yet")
  expect line(tab, "fleet-121") == "Fireballs 2 laps 13:05 – 13:32" and tab.is_disabled("Undo")

  finish(tab, 2)
  expect status(tab) == "Marked the Race 1 Fireballs as finished at 13:38."
  expect line(tab, "fleet-121") == "Fireballs Finished 2 laps 13:05 – 13:38"
  expect gun_of(tab, "race-2") == "13:48" and tab.is_visible("6 warnings")

  press(tab, "finished")
  expect shown(tab) == ["Fireballs finished at 13:38?", "13:38"]
  set_back(tab, 2)
  tab.click("Yes, finished")
  expect gun_of(tab, "race-2") == "13:46"

  tab.click("Light wind")
  tab.reload()
  expect line(tab, "fleet-121") == "Fireballs Finished 2 laps 13:05 – 13:36"
  expect gun_of(tab, "race-2") == "13:46"
}

test "an early finish brings the next race forward and clears its meeting, until it's undone" {
  set_time_limit(120s)
  meeting = "The Fireballs are likely to reach the leeward mark amid the Toppers at 13:27."
  tab = racing_tab(25, chosen: "fleet-121")
  expect tab.texts(css("[data-button=finished] .effect")) == ["−2 warnings"]
  finish(tab, 0)
  expect gun_of(tab, "race-2") == "13:35"
  expect tab.is_visible("2 warnings") and not sentences(tab).has(meeting)

  tab.click("Undo")
  expect line(tab, "fleet-121") == "Fireballs 2 laps 13:05 – 13:32"
  expect gun_of(tab, "race-2") == "13:42"
  expect tab.is_visible("4 warnings") and sentences(tab).has(meeting)
}

test "a finish doesn't pull the next gun to less than five minutes from now" {
  set_time_limit(120s)
  tab = racing_tab(35, chosen: "fleet-121")
  finish(tab, 7)
  expect next_gun(tab) == "Next gun in 5 min: 13:40 Skiffs + Fireballs"
}

test "a fleet that's still racing is expected in five minutes, until its finish is recorded" {
  set_time_limit(120s)
  tab = racing_tab(35, chosen: "fleet-121")
  press(tab, "still_racing")
  tab.click("Undo")
  expect line(tab, "fleet-121") == "Fireballs 2 laps 13:05 – 13:32"

  press(tab, "still_racing")
  expect status(tab) == "Marked the Race 1 Fireballs as still racing."
  expect line(tab, "fleet-121") == "Fireballs 2 laps 13:05 – 13:40"
  expect gun_of(tab, "race-2") == "13:50"
  expect_refused(tab, "still_racing", "The Fireballs aren't expected until 13:40.")
  choose(tab, "fleet-131")
  expect_refused(tab, "still_racing", "The Lasers aren't expected until 13:44.")

  tab.click("Fresh wind")
  expect line(tab, "fleet-121") == "Fireballs 2 laps 13:05 – 13:40"
  put_clock_on(tab, 5)
  choose(tab, "fleet-121")
  finish(tab, 3)
  expect gun_of(tab, "race-2") == "13:47"
}

fn expect_lasers_resail(tab: BrowserTab) {
  expect line(tab, "start-130") == "Start 3 Gone 13:10 – 13:33"
  expect line(tab, "fleet-131") == "Lasers Abandoned 2 laps 13:10 – 13:20"
  expect line(tab, "fleet-132") == "Toppers 1 lap 13:10 – 13:33"
  expect line(tab, "race-1") == "Race 1 5 starts 13:00 – 14:04"
  expect line(tab, "start-322") == "Start 5 after the Lasers rest 13:30 – 14:04"
  expect line(tab, "fleet-323") == "Lasers 2 laps 13:30 – 14:04"
  expect gun_of(tab, "fleet-221") == "14:14" and tab.is_visible("Last boat in at 15:32")
}

test "a resail is one change, which Undo takes back, and which a kept order leaves out" {
  set_time_limit(120s)
  tab = racing_tab(20, chosen: "fleet-131")
  before = outline(tab)
  press(tab, "abandon")
  expect shown(tab) == ["Lasers abandoned at 13:20?", "13:20"]
  tab.click("Abandon and resail")
  expect status(tab) == "Marked the Race 1 Lasers as abandoned at 13:20, to resail."
  expect_lasers_resail(tab)

  choose(tab, "race-1")
  press(tab, "add_fleet")
  expect tab.is_visible("The Lasers would sail Race 1 twice.")
  tab.click("Close")

  if each(true, false) {
    tab.click("Undo")
    expect outline(tab) == before and tab.is_disabled("Undo")
  } else {
    begin_afternoon(tab, keeps_order: true)
    expect line(tab, "race-1") == "Race 1 4 starts 13:00 – 13:44"
    expect line(tab, "start-130") == "Start 3 13:10 – 13:44"
    expect line(tab, "fleet-131") == "Lasers 2 laps 13:10 – 13:44"
  }
}

test "an abandoned fleet takes no more changes, but can be added to its race again" {
  set_time_limit(120s)
  miss = "The Lasers may reach the leeward mark just behind the Optimists at 13:37."
  tab = racing_tab(20, chosen: "fleet-131")
  expect tab.is_visible(miss)
  press(tab, "abandon")
  tab.click("Yes, abandon")
  expect not tab.is_visible(miss) and gun_of(tab, "fleet-221") == "13:52"
  for button in ["finished", "still_racing", "abandon", "remove_lap"] {
    expect_refused(tab, button, "The Lasers' race was abandoned at 13:20.")
  }

  choose(tab, "race-1")
  press(tab, "add_fleet")
  pick(tab, "Lasers")
  expect_lasers_resail(tab)
}

test "once the next race has begun, a fleet can be abandoned, but can't resail" {
  set_time_limit(120s)
  tab = racing_tab(15, chosen: "fleet-121")
  fire_guns(tab, 1)
  for button in ["finished", "still_racing", "abandon"] {
    expect_refused(tab, button, "The Fireballs have started again, at 13:42.")
  }

  choose(tab, "fleet-131")
  press(tab, "abandon")
  tab.click("Abandon and resail")
  expect status(tab) == "Not changed. Nothing can go ahead of the 13:42 start, which has gone."
  expect line(tab, "fleet-131") == "Lasers 2 laps 13:10 – 13:44"

  press(tab, "abandon")
  tab.click("Yes, abandon")
  expect line(tab, "fleet-131") == "Lasers Abandoned 2 laps 13:10 – 13:42"
  expect gun_of(tab, "fleet-221") == "13:52"
}

test "in its gun's own minute, a fleet can be abandoned, but can't have finished" {
  tab = open_tab("/")
  choose(tab, "fleet-111")
  expect_refused(tab, "finished", "The Skiffs only started at 13:00.")
  press(tab, "abandon")
  expect tab.is_disabled("1 min earlier") and tab.is_disabled("1 min later")
  tab.click("Abandon and resail")
  expect line(tab, "fleet-111") == "Skiffs Abandoned 2 laps 13:00 – 13:00"
  expect line(tab, "start-322") == "Start 5 13:20 – 13:43"
  expect next_gun(tab) == "Next gun in 5 min: 13:05 Fireballs" and gun_of(tab, "race-2") == "13:53"
}

test "a yes is refused if another tab has altered that sailing, whether or not this one has heard" {
  set_time_limit(120s)
  (button, yes, altered) = each(
    ("finished", "Yes, finished", ended(racing_day(), 131, :finished, 799, 800)),
    ("finished", "Yes, finished", sample_day()),
    ("abandon", "Yes, abandon", racing_day().after(:still_racing(131), sharp(825))),
    ("abandon", "Abandon and resail", racing_day().after(:shorten(131), sharp(800))),
  )
  tab = open_tab("/")
  load(tab, racing_day(), 800)
  choose(tab, "fleet-131")
  press(tab, button)
  save = json.encode(Logbook(altered, :practice(825)))
  tab.store(:unsent, "race-day", save, is_heard: each(true, false))
  tab.click(yes)
  expect status(tab)
    == "Not changed. Another tab altered the Lasers' race while the question was open."
  expect tab.stored(:unsent, "race-day") == save
}

test "two tabs can have questions open about two fleets, and neither's Undo erases the other's" {
  set_time_limit(120s)
  (tab, other) = (racing_tab(30, chosen: "fleet-131"), open_tab("/"))
  choose(other, "fleet-132")
  press(tab, "abandon")
  press(other, "finished")
  tab.click("Yes, abandon")
  other.click("Yes, finished")
  expect tab.is_disabled("Undo")
  expect line(tab, "fleet-131") == "Lasers Abandoned 2 laps 13:10 – 13:30"
  expect line(tab, "fleet-132") == "Toppers Finished 1 lap 13:10 – 13:30"
}

test "a tab that missed a save asks about the sailing as it now stands" {
  tab = racing_tab(20, chosen: "fleet-131")
  logbook = Logbook(ended(racing_day(), 131, :finished, 798, 800), :practice(800))
  tab.store(:unsent, "race-day", json.encode(logbook), is_heard: false)
  finish(tab, 1)
  expect line(tab, "fleet-131") == "Lasers Finished 2 laps 13:10 – 13:17"
}

test "a finish stays when the clock is put back behind it, and can be corrected from now" {
  tab = open_tab("/")
  load(tab, ended(racing_day(), 121, :finished, 878, 880), 820)
  choose(tab, "fleet-121")
  finish(tab, 0)
  expect status(tab) == "Not changed. It isn't 14:38 yet."
  expect line(tab, "fleet-121") == "Fireballs Finished 2 laps 13:05 – 14:38"
  finish(tab, 3)
  expect line(tab, "fleet-121") == "Fireballs Finished 2 laps 13:05 – 13:38"
}

test "midnight refuses a question that's open, and then all three buttons" {
  set_time_limit(120s)
  tab = tab_at(racing_day(), 23, 59, 0)
  choose(tab, "fleet-131")
  press(tab, "finished")
  expect shown(tab)[1] == "23:59"

  wait(2m)
  tab.click("Yes, finished")
  expect status(tab) == "Not changed. This afternoon ended at midnight."
  for button in ["finished", "still_racing", "abandon"] {
    expect_refused(tab, button, "This afternoon ended at midnight.")
  }
}

test "once a gun has ended Undo, a finish can be corrected, but not cleared" {
  set_time_limit(120s)
  tab = open_tab("/")
  fire_guns(tab, 2)
  put_clock_on(tab, 5)
  choose(tab, "fleet-132")
  finish(tab, 0)
  fire_guns(tab, 1)
  expect tab.is_disabled("Undo")
  for button in ["still_racing", "abandon"] {
    expect_refused(tab, button, "The Toppers finished at 13:15.")
  }

  finish(tab, 1)
  expect line(tab, "fleet-132") == "Toppers Finished 1 lap 13:10 – 13:14"
}
