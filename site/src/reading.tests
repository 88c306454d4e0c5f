// Ways for page tests to read and work the outline.
import json
import test_tabs { BrowserTab, css }
import ./rules/clock { Minute }
import ./rules/day { Day }
import ./rules/logbook { Logbook }

pub fn load(tab: BrowserTab, day: Day, now: Minute) {
  tab.store(:unsent, "race-day", json.encode(Logbook(day, :practice(now))))
  tab.reload()
}

pub fn line(tab: BrowserTab, branch: Str) -> Text {
  tab.texts(css("[data-branch={branch}] > span")).join(" ")
}

pub fn outline(tab: BrowserTab) -> List<Text> {
  tab.texts(css(".line > span")).chunks(2).map(parts => parts.join(" "))
}

pub fn sentences(tab: BrowserTab) -> List<Text> { tab.texts(css(".meeting")) }

pub fn choose(tab: BrowserTab, branch: Str) { tab.click(css("[data-branch={branch}]")) }

pub fn press(tab: BrowserTab, button: Str) { tab.click(css("[data-button={button}]")) }

pub fn status(tab: BrowserTab) -> Text { tab.texts(css(".dock [role=status]")).join("") }

pub fn next_gun(tab: BrowserTab) -> Text { tab.texts(css(".next-gun p > *")).join(": ") }

pub fn clock_face(tab: BrowserTab) -> Text { tab.texts(css("[role=timer]")).join("") }

pub fn close(tab: BrowserTab, branch: Str) {
  tab.click(css(".branch[aria-expanded=true]:has([data-branch={branch}]) .tree-arrow"))
}

pub fn put_clock_on(tab: BrowserTab, minutes: Int) {
  for _ in 0..minutes by 5 { tab.click("Put the clock on 5 minutes") }
}

// Marks this many starts as gone on time.
pub fn fire_guns(tab: BrowserTab, count: Int) {
  for _ in 0..count {
    tab.click("Gone")
    tab.click("Yes, gone")
  }
}

pub fn gun_of(tab: BrowserTab, branch: Str) -> Text {
  tab.texts(css("[data-branch={branch}] .times b")).join("")
}

pub fn lit_wind(tab: BrowserTab) -> Text? {
  tab.attribute(css(".winds [aria-pressed=true]"), "aria-label")
}
