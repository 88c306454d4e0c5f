import test_tabs { css, open_tab }
import ./reading { choose, press }

with test_tabs

test "a control saves the same afternoon, whether or not its tab had heard of the last save" {
  set_time_limit(600s)
  controls: List<List<Text>> = [
    ["Medium wind"],
    ["Light wind"],
    ["Put the clock on 5 minutes"],
    ["Postpone"],
    ["Gone", "Yes, gone"],
    [css("[data-branch=race-2]"), css("[data-button=later]")],
    [css("[data-branch=race-2]"), css("[data-button=remove]"), "Undo"],
    ["New afternoon", "Begin the afternoon"],
    ["New afternoon", "Keep my running order, not the club's usual one", "Begin the afternoon"],
  ]
  targets = controls[each(0..controls.size)]

  other = open_tab("/", browser: "other")
  other.click("Light wind")
  choose(other, "race-3")
  press(other, "add_race")

  (heard, stale) = (open_tab("/", browser: "heard"), open_tab("/", browser: "stale"))
  for tab in [heard, stale] {
    tab.store(:unsent, "race-day", other.stored(:unsent, "race-day"), is_heard: tab == heard)
    for target in targets { tab.click(target) }
  }

  expect stale.stored(:unsent, "race-day") == heard.stored(:unsent, "race-day")
}
