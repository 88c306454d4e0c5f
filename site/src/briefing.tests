import test_tabs { css, open_tab }

with test_tabs

test "the briefing gives each fleet's speed and lap time" {
  tab = open_tab("/")
  tab.click("Briefing")
  expect tab.texts(css("tbody td"))[8..12]
    == ["Lasers", "3.6 kn, 20 min", "4.8 kn, 15 min", "5.8 kn, 13 min"]
}
