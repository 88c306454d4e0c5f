// Choosing how long the fleets rest.
import test_tabs { BrowserTab, css, open_tab }
import ./helpers {
  begin_afternoon, choose, choose_rest, empty_tab, finish, gun_of, line, next_gun, outline, pick,
  press, put_clock_on, racing_tab, status,
}

with test_tabs

fn shown_rest(tab: BrowserTab) -> Text { tab.texts(css(".choose-rest")).join("") }

fn race_2_guns(tab: BrowserTab) -> List<Text> {
  [210, 220, 230].map(start => gun_of(tab, "start-{start}"))
}

test "the Rest menu says what each length would do, and the one in use leaves nothing to undo" {
  tab = open_tab("/")
  expect shown_rest(tab) == "Rest 10 min"
  tab.click("Rest 10 minutes")
  expect tab.texts(css(".choice:enabled .label"))
    == ["5 minutes", "10 minutes", "15 minutes", "20 minutes", "30 minutes"]
  expect tab.texts(css(".choice .label + small"))
    == ["15:02", "15:12", "15:22", "15:32", "15:52"].map(time => "Last boat in at {time}")

  expect tab.texts(css(".choice[aria-current=true] .label")) == ["10 minutes"]
  tab.click(css(".choice[aria-current=true]"))
  expect tab.count(css("dialog")) == 0 and tab.is_disabled("Undo")
  expect tab.stored(:unsent, "race-day") is none
}

test "with no starts, the Rest menu gives no time, and a length can still be chosen" {
  set_time_limit(120s)
  tab = empty_tab()
  tab.click("Rest 10 minutes")
  expect tab.texts(css(".choice:enabled"))
    == [5, 10, 15, 20, 30].map(it => "{it} minutes ±0 warnings")
  pick(tab, "20 minutes")
  expect shown_rest(tab) == "Rest 20 min"

  press(tab, "add_race")
  tab.click("Rest 20 minutes")
  expect tab.texts(css(".choice .label + small")) == List.filled(5, "Last boat in at 13:47")
}

test "a longer rest times the whole afternoon, and outlasts a reload" {
  tab = open_tab("/")
  before = outline(tab)
  choose_rest(tab, 20)
  expect status(tab) == "Set the rest to 20 minutes."
  if each(false, true) { tab.reload() }

  expect shown_rest(tab) == "Rest 20 min" and outline(tab)[..10] == before[..10]
  expect line(tab, "start-210") == "Start 1 after the Fireballs rest 13:52 – 14:19"
  expect race_2_guns(tab) == ["13:52", "14:04", "14:09"]
  expect [gun_of(tab, "start-310"), gun_of(tab, "start-320")] == ["14:58", "15:03"]
  tab.click("Briefing")
  expect tab.has_text(css("dialog"), "a fleet rests for 20 minutes")
}

test "New keeps the chosen rest, with either order" {
  tab = open_tab("/")
  choose_rest(tab, 5)
  expect race_2_guns(tab) == ["13:37", "13:49", "13:54"]

  begin_afternoon(tab, keeps_order: each(false, true))
  expect shown_rest(tab) == "Rest 5 min" and gun_of(tab, "race-2") == "13:37"
}

test "an extra wait comes on top of the rest, and one Undo takes a rest back" {
  tab = open_tab("/")
  choose(tab, "start-210")
  press(tab, "delay")
  expect gun_of(tab, "race-2") == "13:47"
  choose_rest(tab, 15)
  expect gun_of(tab, "race-2") == "13:52"

  if each(false, true) { choose_rest(tab, 15) }
  tab.click("Undo")
  expect shown_rest(tab) == "Rest 10 min" and gun_of(tab, "race-2") == "13:47"
}

test "a shorter rest doesn't pull the next gun to less than five minutes from now" {
  set_time_limit(120s)
  tab = racing_tab(35)
  choose_rest(tab, 5)
  expect next_gun(tab) == "Next gun in 5 min: 13:40 Skiffs + Fireballs"
  expect gun_of(tab, "fleet-221") == "13:49"
}

test "a fleet that had rested is resting again, and a late Undo holds the gun without asking" {
  set_time_limit(120s)
  tab = racing_tab(40)
  tab.click("Now")
  expect tab.texts(css(".legend li"))[0] == "Skiffs rested"
  choose_rest(tab, 20)
  tab.click("Now")
  expect gun_of(tab, "race-2") == "13:52" and tab.texts(css(".legend li"))[0] == "Skiffs resting"

  put_clock_on(tab, 5)
  tab.click("Undo")
  expect tab.count(css("dialog")) == 0 and shown_rest(tab) == "Rest 10 min"
  expect next_gun(tab) == "Next gun in 5 min: 13:50 Skiffs + Fireballs"
}

test "the chosen rest runs from a recorded finish" {
  set_time_limit(120s)
  tab = racing_tab(40, chosen: "fleet-121")
  finish(tab, 2)
  choose_rest(tab, 15)
  expect line(tab, "fleet-121") == "Fireballs Finished 2 laps 13:05 – 13:38"
  expect race_2_guns(tab) == ["13:53", "13:59", "14:04"]
}

test "a resail waits for the chosen rest" {
  set_time_limit(120s)
  tab = racing_tab(20)
  choose_rest(tab, 15)
  choose(tab, "fleet-131")
  press(tab, "abandon")
  tab.click("Abandon and resail")
  expect line(tab, "start-322") == "Start 5 after the Lasers rest 13:35 – 14:09"
  expect gun_of(tab, "fleet-221") == "14:24"
}

test "a postponement outlasts a change of rest" {
  set_time_limit(120s)
  tab = racing_tab(15)
  for _ in 0..2 { tab.click("Postpone") }
  expect gun_of(tab, "race-2") == "13:52"
  choose_rest(tab, 5)
  expect gun_of(tab, "race-2") == "13:52" and gun_of(tab, "race-3") == "14:36"
  choose_rest(tab, 30)
  expect gun_of(tab, "race-2") == "14:02"
}

test "a length adds or clears as many warnings as the menu said" {
  set_time_limit(120s)
  tab = racing_tab(35)
  expect tab.is_visible("3 warnings")
  tab.click("Rest 10 minutes")
  expect tab.texts(css(".choice .effect"))[..2] == ["+2 warnings", "±0 warnings"]
  pick(tab, "5 minutes")
  expect tab.is_visible("5 warnings")

  tab.click("Rest 5 minutes")
  expect tab.texts(css(".choice .effect"))[..2] == ["±0 warnings", "−2 warnings"]
}

test "the timeline draws each rest at the chosen length" {
  // It spans the 172 minutes from 13:00 to the end of the last rest.
  tab = open_tab("/")
  choose_rest(tab, 20)
  expect tab.attribute("Time shown on the course", "max") == "952"
  expect tab.attribute(css(".lane.toppers .rest:first-child"), "style")
    == "left: 19.18%; width: 11.62%;"
}

test "a tab that missed another's choice of rest can still choose the length that it shows" {
  other = open_tab("/", browser: "other")
  choose_rest(other, 20)

  tab = open_tab("/")
  tab.store(:unsent, "race-day", other.stored(:unsent, "race-day"), is_heard: false)
  choose_rest(tab, 10)
  expect shown_rest(tab) == "Rest 10 min"
  tab.click("Undo")
  expect shown_rest(tab) == "Rest 20 min"
}

test "a longer rest moves an overdue gun, and choosing the old length doesn't bring it back" {
  set_time_limit(120s)
  tab = racing_tab(45)
  expect next_gun(tab) == "Next gun 3 min overdue: 13:42 Skiffs + Fireballs"
  choose_rest(tab, 20)
  expect gun_of(tab, "start-210") == "13:52"
  choose_rest(tab, 10)
  expect gun_of(tab, "start-210") == "13:50"
}
