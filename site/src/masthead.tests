import test_tabs { css, open_tab }
import ./helpers { begin_afternoon }

with test_tabs

test "Rest is big enough for a finger, and the top of the page is no taller for it" {
  set_time_limit(120s)
  tab = open_tab("/")
  if each(false, true) { begin_afternoon(tab, first_gun: "23:59", is_real: true) }

  // Each screen has the height that the masthead had without Rest, by the practice and real clocks.
  for (width, height, practice, real) in [
    (320, 640, 168, 168), (360, 640, 168, 168), (408, 800, 136, 136), (568, 320, 250, 241),
    (592, 360, 250, 186), (620, 360, 232, 168), (640, 360, 168, 168), (800, 380, 136, 136),
    (760, 1024, 72, 72), (792, 1024, 72, 72), (1016, 720, 72, 72),
  ] {
    tab.resize(width, height)
    button = tab.bounding_box(css(".choose-rest"))
    expect button.width >= 56.0 and button.height >= 56.0
    expect tab.bounding_box(css(".masthead")).height.round()
      <= F64(if tab.is_visible("real time") { real } else { practice })
    expect not tab.bounding_box(css("h1 > span")).overlaps(tab.bounding_box(css(".clock")))
      or tab.bounding_box(css("h1")).width <= 1.0
  }
}
