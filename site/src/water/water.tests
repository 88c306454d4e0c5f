import test_tabs { BrowserTab, css, open_tab, wait }
import ../helpers { choose, fire_guns, load, put_clock_on }
import ../rules/recording { Ending }
import ../rules/samples { ended, racing_day }

with test_tabs

fn shown_time(tab: BrowserTab) -> Text {
  tab.texts(css(".legend h2")).join("").replace("Expected at ", "")
}

test "the map opens on the next meeting, with each fleet in its place" {
  tab = open_tab("/")
  expect shown_time(tab) == "13:27"
  expect tab.texts(css(".crowded")) == ["leeward"]
  expect tab.texts(css(".crowding")) == ["Fireballs amid Toppers at the leeward mark"]
  expect tab.texts(css(".legend li")) == [
    "Skiffs resting",
    "Fireballs lap 2, to the line",
    "Lasers lap 2, to windward",
    "Toppers lap 1, to the line",
    "Optimists lap 1, to wing",
  ]
  expect tab.count(css(".boats.skiffs g")) == 0
  expect tab.attribute(css(".crowded"), "transform") == "translate(250 290)"
  expect tab.attribute(css(".boats.fireballs g:last-child"), "transform")
    == "translate(250.0 290.0) rotate(45)"
}

test "the map steps through the meetings, and follows the chosen fleet" {
  tab = open_tab("/")
  for time in ["13:59", "14:02", "14:15", "14:59", "15:02", "15:05", "13:27"] {
    tab.click("Next meeting")
    expect shown_time(tab) == time
  }

  choose(tab, "fleet-222")
  expect shown_time(tab) == "14:15"
}

test "the map shows the wind that blew at its time" {
  tab = open_tab("/")
  put_clock_on(tab, 5)
  tab.click("Light wind")
  expect tab.attribute(css(".past"), "style") != "width: 0%;"
  for (minute, wind) in [("784", "Medium wind"), ("785", "Light wind")] {
    tab.type("Time shown on the course", minute)
    expect tab.texts(css(".breeze")) == [wind]
  }
}

test "playing shows two minutes of racing each second, until it's paused" {
  tab = open_tab("/")
  tab.set_frame_rate(10)
  tab.click("Now")
  expect shown_time(tab) == "13:00" and tab.count(css(".crowded")) == 0
  tab.click("Play")
  wait(2300ms)
  tab.click("Pause")
  wait(2s)
  expect shown_time(tab) == "13:04"
}

test "the timeline draws each race and meeting to scale, and sets the map's time" {
  // It spans the 142 minutes from 13:00 to the end of the last rest.
  tab = open_tab("/")
  expect tab.texts(css(".tick")) == ["13:00", "13:30", "14:00", "14:30", "15:00"]
  expect tab.count(css(".lane.lasers .bar")) == 3 and tab.count(css(".lane.toppers .bar")) == 2
  expect tab.attribute(css(".lane.toppers .bar:last-child"), "style")
    == "left: 41.54%; width: 16.19%;"
  expect tab.attribute(css(".lane.toppers .rest:first-child"), "style")
    == "left: 23.23%; width: 7.04%;"
  expect tab.texts(css(".lane.lasers .bar")) == ["R1", "R2", "R3"]
  expect tab.attribute(css(".cursor"), "style") == "left: 19.01%;"
  expect tab.count(css(".tie")) == 7
  expect tab.attribute(css(".lane + .tie"), "style") == "left: 19.01%; top: 30%; height: 40%;"

  tab.type("Time shown on the course", "842")
  expect shown_time(tab) == "14:02" and tab.texts(css(".crowded")) == ["wing"]
}

test "the timeline keeps past meetings, and the map shows a chosen fleet's first that's left" {
  set_time_limit(120s)
  tab = open_tab("/")
  fire_guns(tab, 8)
  put_clock_on(tab, 20)
  choose(tab, "fleet-321")
  expect tab.count(css(".tie")) == 7 and shown_time(tab) == "15:05"
}

test "the timeline ends a race when she said, and has none of its meetings after that" {
  tab = open_tab("/")
  load(tab, ended(racing_day(), 132, each(Ending.finished, Ending.abandoned), 806, 806), 806)
  expect tab.attribute(css(".lane.toppers .bar:nth-child(2)"), "style")
    == "left: 7.04%; width: 11.26%;"
  expect tab.attribute(css(".lane.toppers .rest:first-child"), "style")
    == "left: 18.3%; width: 7.04%;"
  expect tab.count(css(".tie")) == 6 and shown_time(tab) == "13:59"

  tab.type("Time shown on the course", "807")
  expect tab.count(css(".crowded")) == 0 and tab.count(css(".boats.toppers g")) == 0
}

test "a meeting from before the end stays on the timeline, and is on the course only until then" {
  // The Fireballs are amid the Toppers from 13:27 into 13:28.
  (end, crowded) = each((807, 0), (809, 1))
  tab = open_tab("/")
  load(tab, ended(racing_day(), 132, :abandoned, end, 810), 810)
  tab.type("Time shown on the course", "808")
  expect tab.count(css(".tie")) == 7 and tab.count(css(".crowded")) == crowded
}
