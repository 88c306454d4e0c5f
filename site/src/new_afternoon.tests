import test_tabs { open_tab }
import ./helpers {
  begin_afternoon, choose, clock_face, fill_in_new, line, next_gun, outline, press, sample_tab_at,
}

with test_tabs

test "a new afternoon keeps the order or goes back to the usual one" {
  tab = open_tab("/")
  choose(tab, "race-3")
  press(tab, "remove")
  begin_afternoon(tab, first_gun: "10:30", keeps_order: true)
  expect clock_face(tab) == "10:20" and tab.is_disabled("Undo")
  expect line(tab, "start-110") == "Start 1 10:30 – 10:53"
  expect line(tab, "race-3") == ""

  begin_afternoon(tab)
  expect line(tab, "race-3") == "Race 3 2 starts 14:38 – 15:12"
}

test "a new afternoon has the wind that was last chosen" {
  tab = open_tab("/")
  tab.click("Light wind")
  begin_afternoon(tab)
  expect line(tab, "start-110") == "Start 1 13:00 – 13:36"
}

test "a form that's left half filled changes nothing" {
  tab = open_tab("/")
  before = outline(tab)
  fill_in_new(tab, first_gun: "")
  expect tab.is_disabled("Begin the afternoon")
  tab.click("Close")
  expect outline(tab) == before
}

test "the order that's kept is the latest, even if this tab hadn't heard of it" {
  other = open_tab("/", browser: "other")
  choose(other, "race-3")
  press(other, "add_race")

  tab = open_tab("/")
  tab.store(:unsent, "race-day", other.stored(:unsent, "race-day"), is_heard: false)
  begin_afternoon(tab, keeps_order: true)
  expect line(tab, "race-4").starts_with("Race 4 5 starts")
}

test "by the real clock, the first gun can be in this minute, but no earlier" {
  tab = sample_tab_at(13, 6, 10)
  fill_in_new(tab, first_gun: "13:00", is_real: true)
  expect tab.is_visible("It's already 13:06, so choose a later first gun.")
  expect tab.is_disabled("Begin the afternoon")

  tab.type("First gun", "13:06")
  tab.click("Begin the afternoon")
  expect next_gun(tab) == "Next gun due now: 13:06 Skiffs"
}
