// Ways for page tests to read the page, to work it, and to open it on an afternoon.
import json
import test_tabs { BrowserTab, css, open_blank_tab, open_tab, wait }
import ./rules/clock { Minute }
import ./rules/day { Day }
import ./rules/logbook { Logbook }

const day_ms = 86_400_000

pub fn line(tab: BrowserTab, branch: Str) -> Text {
  tab.texts(css("[data-branch={branch}] > span")).join(" ")
}

pub fn outline(tab: BrowserTab) -> List<Text> {
  tab.texts(css(".line > span")).chunks(2).map(parts => parts.join(" "))
}

pub fn gun_of(tab: BrowserTab, branch: Str) -> Text {
  tab.texts(css("[data-branch={branch}] .times b")).join("")
}

pub fn sentences(tab: BrowserTab) -> List<Text> { tab.texts(css(".meeting")) }

pub fn status(tab: BrowserTab) -> Text { tab.texts(css(".dock [role=status]")).join("") }

pub fn next_gun(tab: BrowserTab) -> Text { tab.texts(css(".next-gun p > *")).join(": ") }

pub fn clock_face(tab: BrowserTab) -> Text { tab.texts(css("[role=timer]")).join("") }

pub fn lit_wind(tab: BrowserTab) -> Text? {
  tab.attribute(css(".winds [aria-pressed=true]"), "aria-label")
}

// The heading of the question that's open, and the time that its buttons have set.
pub fn shown(tab: BrowserTab) -> List<Text> { tab.texts(css("dialog h2, dialog output")) }

pub fn choose(tab: BrowserTab, branch: Str) { tab.click(css("[data-branch={branch}]")) }

pub fn close(tab: BrowserTab, branch: Str) {
  tab.click(css(".branch[aria-expanded=true]:has([data-branch={branch}]) .tree-arrow"))
}

pub fn press(tab: BrowserTab, button: Str) { tab.click(css("[data-button={button}]")) }

pub fn put_clock_on(tab: BrowserTab, minutes: Int) {
  for _ in 0..minutes by 5 { tab.click("Put the clock on 5 minutes") }
}

// Marks this many starts as gone on time.
pub fn fire_guns(tab: BrowserTab, count: Int) {
  for _ in 0..count {
    tab.click("Gone")
    tab.click("Yes, gone")
  }
}

// Picks a row of the menu that's open.
pub fn pick(tab: BrowserTab, label: Str) { tab.click(css(".choice .label", text: label)) }

pub fn choose_rest(tab: BrowserTab, minutes: Int) {
  tab.click(css(".choose-rest"))
  pick(tab, "{minutes} minutes")
}

pub fn set_back(tab: BrowserTab, minutes: Int) {
  for _ in 0..minutes { tab.click("1 min earlier") }
}

// Records the chosen fleet as finished, this long before the time that its question opens at.
pub fn finish(tab: BrowserTab, minutes_ago: Int) {
  press(tab, "finished")
  set_back(tab, minutes_ago)
  tab.click("Yes, finished")
}

// The button foretells a refusal, and a press gives this reason, asks nothing and alters nothing.
pub fn expect_refused(tab: BrowserTab, button: Str, reason: Str) {
  before = (tab.stored(:unsent, "race-day"), outline(tab))
  expect tab.count(css("[data-button={button}].blocked")) == 1
  press(tab, button)
  expect status(tab) == "Not changed. {reason}" and tab.count(css("dialog")) == 0
  expect (tab.stored(:unsent, "race-day"), outline(tab)) == before
}

// Opens New's form and fills it in. Whatever isn't given is left as the form offers it.
pub fn fill_in_new(
  tab: BrowserTab,
  first_gun: Str? = none,
  is_real: Bool = false,
  keeps_order: Bool = false,
) {
  tab.click("New afternoon")
  if first_gun is some(time) { tab.type("First gun", time) }
  if is_real {
    tab.click("Race by this device's clock, not the practice one")
  }

  if keeps_order { tab.click("Keep my running order, not the club's usual one") }
}

pub fn begin_afternoon(
  tab: BrowserTab,
  first_gun: Str? = none,
  is_real: Bool = false,
  keeps_order: Bool = false,
) {
  fill_in_new(tab, first_gun: first_gun, is_real: is_real, keeps_order: keeps_order)
  tab.click("Begin the afternoon")
}

pub fn load(tab: BrowserTab, day: Day, now: Minute) {
  tab.store(:unsent, "race-day", json.encode(Logbook(day, :practice(now))))
  tab.reload()
}

// The usual order, by the practice clock, with nothing gone yet.
pub fn tab_from(first_gun: Str) -> BrowserTab {
  tab = open_tab("/")
  begin_afternoon(tab, first_gun: first_gun)
  tab
}

// A new afternoon with all of its races removed.
pub fn empty_tab() -> BrowserTab {
  tab = open_tab("/")
  begin_afternoon(tab)
  for race in 1..=3 {
    choose(tab, "race-{race}")
    press(tab, "remove")
  }

  tab
}

// Race 1 has gone on time, and the clock has been put on from 13:15 to this many minutes past.
pub fn racing_tab(minutes_past: Int, chosen: Str? = none) -> BrowserTab {
  tab = open_tab("/")
  fire_guns(tab, 3)
  put_clock_on(tab, minutes_past - 15)
  if chosen is some(branch) { choose(tab, branch) }
  tab
}

// Waits for this time of day, by UTC.
pub fn wait_until(hour: Int, minute: Int, second: Int) {
  wait(Duration.from_ms(((hour * 60 + minute) * 60 + second) * 1000 - Clock.now().ms() % day_ms))
}

// Opens the sample at this time by UTC, on a device that's in this time zone.
pub fn sample_tab_at(
  hour: Int,
  minute: Int,
  second: Int,
  zone: Str = "UTC",
  late_by: Duration = 0s,
) -> BrowserTab {
  // A wait that comes before any tab is open counts twice on the page's clock.
  tab = open_blank_tab()
  tab.set_time_zone(zone)
  wait_until(hour, minute, second)
  wait(late_by)
  tab.visit("/")
  tab
}

// Opens this day by the real clock, at this time.
pub fn tab_at(day: Day, hour: Int, minute: Int, second: Int, late_by: Duration = 0s) -> BrowserTab {
  tab = sample_tab_at(hour, minute, second, late_by: late_by)
  tab.store(:unsent, "race-day", json.encode(Logbook(day, :real(Clock.now().ms() / day_ms))))
  tab
}
