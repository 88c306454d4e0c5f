import test_tabs { css, open_tab, wait }
import ./helpers { choose, put_clock_on }

with test_tabs

test "the second tap of a double tap can't land on a yes" {
  set_time_limit(300s)
  tab = open_tab("/")
  tab.click("Light wind")
  put_clock_on(tab, 10)
  choose(tab, "fleet-111")
  questions: List<(Text, Text)> = [
    ("Went on time", "Yes, gone"),
    ("Gone now", "Yes, gone"),
    ("Undo", "Yes, undo"),
    (css("[data-button=finished]"), "Yes, finished"),
    (css("[data-button=abandon]"), "Yes, abandon"),
    (css("[data-button=abandon]"), "Abandon and resail"),
  ]
  screens = [
    (320, 480), (320, 568), (360, 640), (375, 553), (390, 800), (568, 320), (640, 360), (667, 375),
    (844, 390), (768, 1024), (960, 600), (1280, 720),
  ]
  for (width, height) in screens {
    tab.resize(width, height)
    for (opener, yes) in questions {
      tab.click(opener)
      wait(1s)
      box = tab.bounding_box(yes)
      tab.press("escape")
      expect not tab.bounding_box(opener).overlaps(box)
    }
  }
}
