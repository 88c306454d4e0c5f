// By the real clock, she can press at any second of a minute.
import test_tabs { css, open_tab, wait }
import ./helpers {
  choose, choose_rest, clock_face, fill_in_new, fire_guns, gun_of, line, next_gun, pick, press,
  sample_tab_at, set_back, status, tab_at, wait_until,
}
import ./rules/samples { racing_day, usual_day }

with test_tabs

test "a fleet that's moved up to the next gun gets five full minutes" {
  set_time_limit(120s)
  (second, countdown, skiffs) = each(
    (0, "in 5 min: 13:03", "13:08"),
    (1, "in 6 min: 13:04", "13:09"),
    (55, "in 6 min: 13:04", "13:09"),
  )
  tab = tab_at(usual_day(), 12, 57, 50)
  choose(tab, "start-120")
  wait_until(12, 58, second)
  press(tab, "earlier")
  expect next_gun(tab) == "Next gun {countdown} Fireballs" and gun_of(tab, "start-110") == skiffs
  expect clock_face(tab) == "12:58"
}

test "a fleet that's already at the next gun with less isn't put back" {
  tab = tab_at(usual_day(), 12, 58, 55)
  if each(true, false) {
    tab.click("Fresh wind")
  } else {
    choose(tab, "fleet-321")
    press(tab, "remove_lap")
  }

  expect tab.is_enabled("Undo") and next_gun(tab) == "Next gun in 2 min: 13:00 Skiffs"
}

test "Postpone gives at least five full minutes" {
  set_time_limit(120s)
  (hour, minute, second, gun) =
    each((12, 59, 30, "13:05"), (13, 0, 30, "13:06"), (13, 2, 55, "13:08"))
  tab = tab_at(usual_day(), hour, minute, second)
  tab.click("Postpone")
  expect gun_of(tab, "start-110") == gun
}

test "Wait 5 less leaves five full minutes" {
  set_time_limit(120s)
  tab = tab_at(usual_day(), 12, 52, 0)
  for _ in 0..2 { tab.click("Postpone") }
  expect gun_of(tab, "start-110") == "13:10"

  choose(tab, "start-110")
  wait_until(13, 0, 30)
  press(tab, "hasten")
  expect gun_of(tab, "start-110") == "13:06" and tab.count(css("[data-button=hasten].blocked")) == 1
  press(tab, "hasten")
  expect status(tab) == "Not changed. The next start needs its five minutes of warning."
}

test "a late Undo leaves five full minutes" {
  set_time_limit(120s)
  tab = tab_at(usual_day(), 12, 55, 10)
  tab.click("Postpone")
  wait_until(12, 58, 30)
  tab.click("Undo")
  expect status(tab)
    == "Undid the last change, but held the Skiffs' gun at 13:04 to keep their warning."
}

test "a shorter rest leaves five full minutes, and doesn't put a nearer gun back" {
  (minute, second, gun) = each((35, 55, "13:41"), (37, 30, "13:42"))
  tab = tab_at(racing_day(), 13, minute, second)
  choose_rest(tab, 5)
  expect gun_of(tab, "start-210") == gun
}

test "a finish leaves five full minutes" {
  tab = tab_at(racing_day(), 13, 35, 20)
  choose(tab, "fleet-121")
  press(tab, "finished")
  expect tab.is_visible("Fireballs finished at 13:35?")
  set_back(tab, 7)
  tab.click("Yes, finished")
  expect line(tab, "fleet-121") == "Fireballs Finished 2 laps 13:05 – 13:28"
  expect gun_of(tab, "start-210") == "13:41"
}

test "Still racing counts from the minute on the clock's face" {
  tab = tab_at(racing_day(), 13, 35, 55)
  choose(tab, "fleet-121")
  press(tab, "still_racing")
  expect line(tab, "fleet-121") == "Fireballs 2 laps 13:05 – 13:40"
}

test "a menu that's open foretells the times of a press at this very second" {
  set_time_limit(120s)

  // The page opens late in a second, so a tick that came each second after that would be late too.
  tab = tab_at(usual_day(), 12, 57, 50, late_by: 900ms)
  choose(tab, "start-120")
  press(tab, "swap")

  (second, finish) = each((0, "15:15"), (1, "15:16"))
  wait_until(12, 58, second)
  wait(100ms)
  expect tab.texts(css(".choice:first-child .label + small")) == ["Last boat in at {finish}"]
  pick(tab, "13:00 · Race 1 · Skiffs")
  expect tab.texts(css(".summary p span")) == ["Last boat in at {finish}"]
}

test "by the real clock, a start can't go early, and the afternoon ends at midnight" {
  tab = sample_tab_at(9, 30, 0, zone: "Asia/Tokyo")
  fill_in_new(tab, first_gun: "18:29", is_real: true)
  expect tab.is_disabled("Begin the afternoon")
  tab.type("First gun", "18:32")
  tab.click("Begin the afternoon")
  expect clock_face(tab) == "18:30"

  fire_guns(tab, 1)
  expect status(tab) == "Not changed. That start isn't due until 18:32."
  wait(2m)
  expect next_gun(tab) == "Next gun due now: 18:32 Skiffs"
  fire_guns(tab, 1)
  expect status(tab) == "Marked the Race 1 Skiffs start as gone at 18:32."

  tab.close()
  wait(48h)
  expect open_tab("/").is_visible("This afternoon is over")
}
