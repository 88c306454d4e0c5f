import test_tabs { BrowserTab, open_blank_tab, open_tab, wait }
import ./helpers {
  begin_afternoon, choose, clock_face, fill_in_new, fire_guns, line, next_gun, outline, press,
  sample_tab_at, status,
}

with test_tabs

test "a new afternoon keeps the order or goes back to the usual one" {
  tab = open_tab("/")
  choose(tab, "race-3")
  press(tab, "remove")
  begin_afternoon(tab, first_gun: "10:30", keeps_order: true)
  expect clock_face(tab) == "10:20" and tab.is_disabled("Undo")
  expect line(tab, "start-110") == "Start 1 10:30 – 10:53"
  expect line(tab, "race-3") == ""

  begin_afternoon(tab)
  expect line(tab, "race-3") == "Race 3 2 starts 14:38 – 15:12"
}

test "a new afternoon has the wind that was last chosen" {
  tab = open_tab("/")
  tab.click("Light wind")
  begin_afternoon(tab)
  expect line(tab, "start-110") == "Start 1 13:00 – 13:36"
}

test "a form that's left half filled changes nothing" {
  tab = open_tab("/")
  before = outline(tab)
  fill_in_new(tab, first_gun: "")
  expect tab.is_disabled("Begin the afternoon")
  tab.click("Close")
  expect outline(tab) == before
}

test "by the real clock, a start can't go early, and the afternoon ends at midnight" {
  tab = sample_tab_at(9, 30, 0, zone: "Asia/Tokyo")
  fill_in_new(tab, first_gun: "18:29", is_real: true)
  expect tab.is_disabled("Begin the afternoon")
  tab.type("First gun", "18:32")
  tab.click("Begin the afternoon")
  expect clock_face(tab) == "18:30"

  fire_guns(tab, 1)
  expect status(tab) == "Not changed. That start isn't due until 18:32."
  wait(2m)
  expect next_gun(tab) == "Next gun due now: 18:32 Skiffs"
  fire_guns(tab, 1)
  expect status(tab) == "Marked the Race 1 Skiffs start as gone at 18:32."

  tab.close()
  wait(48h)
  expect open_tab("/").is_visible("This afternoon is over")
}

test "a damaged save is reported" {
  tab = open_tab("/")
  tab.store(:unsent, "race-day", "\{")
  expect tab.is_visible("The saved afternoon couldn't be read, so this is the sample one.")
}

test "a save that reads as JSON but uses an id twice is reported, and is kept aside" {
  tab = open_tab("/")
  tab.click("Postpone")
  damaged = (try tab.stored(:unsent, "race-day")).replace(`"id":121`, `"id":131`)
  tab.store(:unsent, "race-day", damaged)
  tab.reload()
  expect tab.is_visible("The saved afternoon couldn't be read, so this is the sample one.")
  expect next_gun(tab) == "Next gun in 5 min: 13:05 Fireballs"

  tab.click("Postpone")
  expect tab.stored(:unsent, "race-day.unread") == damaged
}

// Returns a tab that has only an older build's save, in which the Fireballs have gone.
fn tab_with_older_save() -> BrowserTab {
  other = open_tab("/", browser: "other")
  fire_guns(other, 1)

  tab = open_blank_tab()
  tab.store(:local, "race-day", other.stored(:unsent, "race-day"))
  tab.visit("/")
  tab
}

test "an afternoon that an older build saved carries on" {
  tab = tab_with_older_save()
  expect line(tab, "start-120") == "Start 2 Gone 13:05 – 13:32"
  tab.click("Postpone")
  tab.reload()
  expect line(tab, "start-120") == "Start 2 Gone 13:05 – 13:32"
  expect next_gun(tab) == "Next gun in 10 min: 13:15 Lasers + Toppers"
}

test "an older build's afternoon doesn't stand in for a damaged save" {
  tab = tab_with_older_save()
  tab.store(:unsent, "race-day", "\{")
  tab.reload()
  expect tab.is_visible("The saved afternoon couldn't be read, so this is the sample one.")
  expect next_gun(tab) == "Next gun in 5 min: 13:05 Fireballs"
}

test "an older build's damaged save is reported until the next save, and is left where it is" {
  tab = open_blank_tab()
  tab.store(:local, "race-day", "\{")
  tab.visit("/")
  expect tab.is_visible("The saved afternoon couldn't be read, so this is the sample one.")
  tab.click("Postpone")
  expect not tab.is_visible("The saved afternoon couldn't be read, so this is the sample one.")
  expect tab.stored(:local, "race-day") == "\{"
}

test "the order that's kept is the latest, even if this tab hadn't heard of it" {
  other = open_tab("/", browser: "other")
  choose(other, "race-3")
  press(other, "add_race")

  tab = open_tab("/")
  tab.store(:unsent, "race-day", other.stored(:unsent, "race-day"), is_heard: false)
  begin_afternoon(tab, keeps_order: true)
  expect line(tab, "race-4").starts_with("Race 4 5 starts")
}
