import test_tabs { open_tab }
import ./helpers { choose, clock_face, fire_guns, line, next_gun, press, put_clock_on, status }

with test_tabs

test "a gone start stays fixed through a postponement, a lull, a move and a reload" {
  tab = open_tab("/")
  tab.click("Postpone")
  expect next_gun(tab) == "Next gun in 10 min: 13:10 Fireballs"
  fire_guns(tab, 1)
  expect clock_face(tab) == "13:10" and tab.is_disabled("Undo")

  tab.click("Postpone")
  tab.click("Light wind")
  choose(tab, "start-140")
  press(tab, "earlier")
  tab.reload()
  expect line(tab, "start-120") == "Start 2 Gone 13:10 – 13:50"
  expect line(tab, "fleet-121") == "Fireballs 2 laps 13:10 – 13:50"
  expect next_gun(tab) == "Next gun in 10 min: 13:20 Optimists"
}

test "a start isn't marked without a yes, nor twice from two tabs" {
  (tab, other) = (open_tab("/"), open_tab("/"))
  tab.click("Gone")
  tab.click("Not yet")
  expect next_gun(tab) == "Next gun in 5 min: 13:05 Fireballs"

  tab.click("Gone")
  fire_guns(other, 1)
  tab.click("Yes, gone")
  expect status(tab) == "Not changed. The 13:05 start has gone, so its time and fleets are fixed."
  expect next_gun(tab) == "Next gun in 5 min: 13:10 Lasers + Toppers"
}

test "an overdue start went on time, or goes now" {
  tab = open_tab("/")
  put_clock_on(tab, 15)
  expect next_gun(tab) == "Next gun 10 min overdue: 13:05 Fireballs"
  tab.click("Went on time")
  tab.click("Yes, gone")
  tab.click("Gone now")
  tab.click("Yes, gone")
  expect line(tab, "start-120") == "Start 2 Gone 13:05 – 13:32"
  expect line(tab, "start-130") == "Start 3 Gone 13:15 – 13:49"
}

test "a yes doesn't fix fleets that the question didn't name" {
  (tab, other) = (open_tab("/"), open_tab("/"))
  tab.click("Gone")
  choose(other, "fleet-132")
  press(other, "earlier_start")
  expect tab.is_visible("Fireballs gone at 13:05?")

  tab.click("Yes, gone")
  expect status(tab) == "Not changed. That start was altered while the question was open."
  expect next_gun(tab) == "Next gun in 5 min: 13:05 Fireballs + Toppers"
}
