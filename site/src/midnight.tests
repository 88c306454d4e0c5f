// Afternoons that run up to midnight, or past it.
import test_tabs { BrowserTab, css }
import ./helpers {
  choose, choose_rest, clock_face, expect_refused, finish, fire_guns, gun_of, line, next_gun, press,
  put_clock_on, status, tab_from,
}

with test_tabs

const midnight = "That would put a start after midnight."

test "a fleet isn't added back after midnight" {
  tab = tab_from("23:05")
  choose(tab, "fleet-231")
  press(tab, "remove")
  choose(tab, "race-2")
  press(tab, "add_fleet")
  expect tab.count(css(".choice:enabled")) == 0
  expect tab.texts(css(".choice:nth-child(4) > *")) == ["Toppers", midnight]
}

test "a wait or a lap doesn't carry a start across midnight, but a lap may end after it" {
  set_time_limit(120s)
  tab = tab_from("23:00")
  expect gun_of(tab, "start-230") == "23:59"
  choose(tab, "start-230")
  expect_refused(tab, "delay", midnight)
  choose(tab, "fleet-132")
  expect_refused(tab, "add_lap", midnight)

  choose(tab, "fleet-222")
  press(tab, "add_lap")
  expect line(tab, "fleet-222") == "Optimists 2 laps 23:54 – 00:48"
}

test "a start can wait until 23:59, and only a longer rest takes it further" {
  set_time_limit(120s)
  tab = tab_from("22:55")
  choose(tab, "start-230")
  press(tab, "delay")
  expect gun_of(tab, "start-230") == "23:59" and gun_of(tab, "race-3") == "00:33"
  expect_refused(tab, "delay", midnight)

  choose_rest(tab, 15)
  expect gun_of(tab, "start-230") == "00:04"
}

test "Postpone is refused while it would delay a start after midnight, or carry one across" {
  set_time_limit(120s)
  tab = tab_from("22:20")
  expect gun_of(tab, "start-310") == "23:58" and gun_of(tab, "start-320") == "00:03"
  for branch in ["start-320", "race-3"] {
    tab.click("Postpone")
    expect status(tab) == "Not changed. {midnight}" and gun_of(tab, "start-110") == "22:20"
    choose(tab, branch)
    press(tab, "remove")
  }

  tab.click("Postpone")
  expect gun_of(tab, "start-110") == "22:25"
}

// At 23:57, Race 1 has gone on time, and the next gun is at 00:04.
fn almost_midnight_tab() -> BrowserTab {
  tab = tab_from("23:22")
  fire_guns(tab, 4)
  put_clock_on(tab, 20)
  expect clock_face(tab) == "23:57" and gun_of(tab, "start-210") == "00:04"
  tab
}

test "a removal can bring the next gun forward from after midnight to 23:59" {
  set_time_limit(120s)
  tab = almost_midnight_tab()
  choose(tab, "fleet-212")
  press(tab, "remove")
  expect next_gun(tab) == "Next gun in 2 min: 23:59 Skiffs"
}

test "a shorter rest or a finish leaves the next gun its five minutes, even across midnight" {
  set_time_limit(120s)
  tab = almost_midnight_tab()
  if each(true, false) {
    choose_rest(tab, 5)
  } else {
    choose(tab, "fleet-121")
    finish(tab, 7)
    expect line(tab, "fleet-121") == "Fireballs Finished 2 laps 23:27 – 23:50"
  }

  expect next_gun(tab) == "Next gun in 5 min: 00:02 Skiffs + Fireballs"
}
