// Saves that another tab has overtaken, that fail, or that can't be read.
import test_tabs { BrowserTab, css, open_tab, role }
import ../helpers { choose, fire_guns, line, next_gun, outline, press }

with test_tabs

test "a control saves the same afternoon, whether or not its tab had heard of the last save" {
  set_time_limit(600s)
  controls: List<List<Text>> = [
    ["Medium wind"],
    ["Light wind"],
    ["Put the clock on 5 minutes"],
    ["Postpone"],
    ["Gone", "Yes, gone"],
    [css("[data-branch=race-2]"), css("[data-button=later]")],
    [css("[data-branch=race-2]"), css("[data-button=remove]"), "Undo"],
    ["New afternoon", "Begin the afternoon"],
    ["New afternoon", "Keep my running order, not the club's usual one", "Begin the afternoon"],
  ]
  targets = controls[each(0..controls.size)]

  other = open_tab("/", browser: "other")
  other.click("Light wind")
  choose(other, "race-3")
  press(other, "add_race")

  (heard, stale) = (open_tab("/", browser: "heard"), open_tab("/", browser: "stale"))
  for tab in [heard, stale] {
    tab.store(:unsent, "race-day", other.stored(:unsent, "race-day"), is_heard: tab == heard)
    for target in targets { tab.click(target) }
  }

  expect stale.stored(:unsent, "race-day") == heard.stored(:unsent, "race-day")
}

const unsaved_words = "This afternoon isn't saved. A reload would lose your changes."

// The Fireballs have gone, and there's no room to save any more.
fn full_tab() -> BrowserTab {
  tab = open_tab("/")
  fire_guns(tab, 1)
  tab.set_storage_full(true)
  tab
}

test "the page says that it isn't saved until a save works, and that one holds all she has done" {
  set_time_limit(120s)
  tab = full_tab()
  expect not tab.is_visible(unsaved_words)
  for _ in 0..4 {
    fire_guns(tab, 1)
    expect tab.texts(role(:alert)) == [unsaved_words] and tab.count(css("[role=alert] button")) == 0
  }

  tab.set_storage_full(false)
  expect tab.is_visible(unsaved_words)
  tab.click("Postpone")
  expect tab.count(role(:alert)) == 0
  tab.reload()
  expect next_gun(tab) == "Next gun in 10 min: 14:04 Toppers"
}

// Each way to write the save, and two presses that write nothing.
type Press = postpone | gone | wind | clock | undo | begin | refused | same_rest

fn targets_of(it: Press) -> List<Text> {
  match it {
    :postpone => ["Postpone"]
    :gone => [css(".next-gun .primary"), "Yes, gone"]
    :wind => ["Light wind", "Fresh wind"]
    :clock => ["Put the clock on 5 minutes"]
    :undo => ["Postpone", "Undo"]
    :begin => ["New afternoon", "Begin the afternoon"]
    :refused => [css("[data-branch=race-1]"), css("[data-button=earlier]")]
    :same_rest => ["Rest 10 minutes", css(".choice[aria-current=true]")]
  }
}

// The twin has the same presses, and always has room, so its save is what she sees.
test "after any press, what she sees is saved, or else the page says that it isn't" {
  set_time_limit(600s)
  tried = Press.all[each(0..Press.all.size)]
  (tab, twin) = (open_tab("/"), open_tab("/", browser: "twin"))

  // It's tried with and without room, on an afternoon that's saved and on one that isn't.
  for (it, is_full) in [
    (tried, false),
    (tried, true),
    (Press.postpone, true),
    (tried, true),
    (tried, false),
  ] {
    tab.set_storage_full(is_full)
    for target in targets_of(it) {
      tab.click(target)
      twin.click(target)
    }

    expect outline(tab) == outline(twin)
    is_saved = tab.stored(:unsent, "race-day") == twin.stored(:unsent, "race-day")
    expect tab.is_visible(unsaved_words) == not is_saved
  }
}

test "a tab that isn't saved keeps its afternoon and says so, though another tab saves" {
  set_time_limit(120s)
  (tab, other) = (full_tab(), open_tab("/"))
  fire_guns(tab, 1)
  tab.set_storage_full(false)
  other.click("Light wind")
  tab.click("Postpone")
  expect next_gun(tab) == "Next gun in 10 min: 13:20 Optimists" and tab.is_visible(unsaved_words)
  expect not other.is_visible(unsaved_words)
}

test "a panel, which can fill a phone's screen, also says that the afternoon isn't saved" {
  tab = full_tab()
  tab.click("Postpone")
  tab.resize(360, 640)
  tab.click("Course")
  expect tab.texts(css("dialog [role=alert]")) == [unsaved_words]
}

test "a tab that hasn't heard of another's gun can't lose it" {
  other = open_tab("/", browser: "other")
  fire_guns(other, 1)

  tab = open_tab("/")
  tab.click("Postpone")
  tab.store(:unsent, "race-day", other.stored(:unsent, "race-day"), is_heard: false)
  tab.click(each("Undo", "Postpone", "Put the clock on 5 minutes"))
  tab.reload()
  expect line(tab, "start-120") == "Start 2 Gone 13:05 – 13:32"
}

test "a damaged save is reported" {
  tab = open_tab("/")
  tab.store(:unsent, "race-day", "\{")
  expect tab.is_visible("The saved afternoon couldn't be read, so this is the sample one.")
}

test "a save that reads as JSON but uses an id twice is reported, and is kept aside" {
  tab = open_tab("/")
  tab.click("Postpone")
  damaged = (try tab.stored(:unsent, "race-day")).replace(`"id":121`, `"id":131`)
  tab.store(:unsent, "race-day", damaged)
  tab.reload()
  expect tab.is_visible("The saved afternoon couldn't be read, so this is the sample one.")
  expect next_gun(tab) == "Next gun in 5 min: 13:05 Fireballs"

  tab.click("Postpone")
  expect tab.stored(:unsent, "race-day.unread") == damaged
}
