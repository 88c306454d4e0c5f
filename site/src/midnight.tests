// Afternoons whose last race is after midnight already.
import test_tabs { css }
import ./helpers { choose, choose_rest, expect_refused, gun_of, line, press, tab_from }

with test_tabs

const midnight = "That would put a start after midnight."

test "a fleet isn't added back after midnight" {
  tab = tab_from("23:05")
  choose(tab, "fleet-231")
  press(tab, "remove")
  choose(tab, "race-2")
  press(tab, "add_fleet")
  expect tab.count(css(".choice:enabled")) == 0
  expect tab.texts(css(".choice:nth-child(4) > *")) == ["Toppers", midnight]
}

test "a wait or a lap doesn't carry a start across midnight, but a lap may end after it" {
  set_time_limit(120s)
  tab = tab_from("23:00")
  expect gun_of(tab, "start-230") == "23:59"
  choose(tab, "start-230")
  expect_refused(tab, "delay", midnight)
  choose(tab, "fleet-132")
  expect_refused(tab, "add_lap", midnight)

  choose(tab, "fleet-222")
  press(tab, "add_lap")
  expect line(tab, "fleet-222") == "Optimists 2 laps 23:54 – 00:48"
}

test "a start can wait until 23:59, and only a longer rest takes it further" {
  set_time_limit(120s)
  tab = tab_from("22:55")
  choose(tab, "start-230")
  press(tab, "delay")
  expect gun_of(tab, "start-230") == "23:59" and gun_of(tab, "race-3") == "00:33"
  expect_refused(tab, "delay", midnight)

  choose_rest(tab, 15)
  expect gun_of(tab, "start-230") == "00:04"
}
