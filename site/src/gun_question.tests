import test_tabs { BrowserTab, css, open_tab, wait }
import ./helpers { begin_afternoon, line, next_gun, put_clock_on, sample_tab_at, shown, status }

with test_tabs

// At 13:10, the Fireballs' gun is five minutes overdue.
fn overdue_tab() -> BrowserTab {
  tab = open_tab("/")
  put_clock_on(tab, 10)
  tab
}

test "an overdue gun is set a minute a press, from its planned time to now, and stays there" {
  tab = overdue_tab()
  tab.click("Gone now")
  expect shown(tab) == ["Fireballs gone at 13:10?", "13:10"] and tab.is_disabled("1 min later")
  for time in ["13:09", "13:08", "13:07", "13:06", "13:05"] {
    tab.click("1 min earlier")
    expect shown(tab) == ["Fireballs gone at {time}?", time]
  }

  expect tab.is_disabled("1 min earlier")
  tab.double_click("1 min later")
  tab.click("Yes, gone")
  if each(false, true) { tab.reload() }
  expect line(tab, "fleet-121") == "Fireballs 2 laps 13:07 – 13:34"
  expect next_gun(tab) == "Next gun in 2 min: 13:12 Lasers + Toppers"
  expect line(tab, "race-2") == "Race 2 3 starts 13:44 – 14:30"
}

test "a time that's set without a yes is forgotten, and the next question opens at its own" {
  tab = overdue_tab()
  tab.click("Gone now")
  tab.click("1 min earlier")
  if each(true, false) { tab.click("Not yet") } else { tab.press("escape") }
  expect next_gun(tab) == "Next gun 5 min overdue: 13:05 Fireballs"

  tab.click("Went on time")
  expect shown(tab) == ["Fireballs gone at 13:05?", "13:05"] and tab.is_focused("Not yet")
}

test "the real clock moves the latest time on while the question is open, but not the one shown" {
  tab = sample_tab_at(13, 0, 0)
  begin_afternoon(tab, is_real: true)

  tab.click("Gone")
  expect not tab.is_visible("1 min later")
  wait(2m)
  expect shown(tab) == ["Skiffs gone at 13:00?", "13:00"]
  for _ in 0..2 { tab.click("1 min later") }
  expect tab.is_disabled("1 min later")

  wait(1m)
  tab.click("Yes, gone")
  expect status(tab) == "Marked the Race 1 Skiffs start as gone at 13:02."
}

test "if another tab postpones the start meanwhile, a yes is refused, and records no other time" {
  tab = overdue_tab()
  tab.click("Gone now")
  tab.click("1 min earlier")
  open_tab("/").click("Postpone")
  tab.click("Yes, gone")
  expect status(tab) == "Not changed. That start isn't due until 13:15."
  expect next_gun(tab) == "Next gun in 5 min: 13:15 Fireballs"
}

test "on a phone, the buttons that set the time are big, and stay put" {
  tab = overdue_tab()
  tab.resize(320, 640)
  tab.click("Gone now")
  wait(1s)
  boxes = tab.bounding_boxes(css("dialog button"))
  expect boxes.size == 4 and boxes.all(box => box.width >= 56.0 and box.height >= 56.0)
  expect not tab.overflows_horizontally(css("dialog"))

  tab.click("1 min earlier")
  wait(1s)
  expect tab.bounding_boxes(css("dialog button")) == boxes
}
