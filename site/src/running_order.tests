import test_tabs { BrowserTab, css, open_tab }
import ./reading { choose, clock_face, fire_guns, put_clock_on, sentences }

with test_tabs

fn under(tab: BrowserTab, branch: Str) -> List<Text> {
  tab.texts(css("[data-branch={branch}] > p"))
}

const first_warning =
  "The Fireballs are likely to reach the leeward mark amid the Toppers at 13:27."

test "a past meeting loses its sentence, and isn't counted by the summary or the buttons" {
  tab = open_tab("/")
  fire_guns(tab, 3)
  put_clock_on(tab, 10)
  expect clock_face(tab) == "13:25" and tab.is_visible("4 warnings")
  expect sentences(tab).has(first_warning)

  put_clock_on(tab, 5)
  expect tab.is_visible("3 warnings") and not sentences(tab).has(first_warning)
  choose(tab, "fleet-321")
  expect tab.texts(css("[data-button=remove] .effect")) == ["−1 warning"]
}

test "a meeting isn't past while its fleets are waiting" {
  tab = open_tab("/")
  put_clock_on(tab, 30)
  expect tab.is_visible("4 warnings") and under(tab, "fleet-121") == [first_warning]
}

test "a sentence begins with the first meeting that's left, under the fleet that arrives in it" {
  set_time_limit(120s)
  tab = open_tab("/")
  fire_guns(tab, 8)
  expect clock_face(tab) == "14:43" and tab.is_visible("1 warning")
  expect sentences(tab).size == 1 and under(tab, "fleet-321") == sentences(tab)

  put_clock_on(tab, 20)
  expect tab.is_visible("1 warning") and under(tab, "fleet-321").is_empty()
  expect under(tab, "fleet-312")
    == ["The Lasers are likely to reach the leeward mark amid the Fireballs at 15:05."]

  put_clock_on(tab, 5)
  expect tab.count(css(".line > p")) == 0
  expect tab.is_visible("Clear at every mark") and tab.is_disabled("Suggest")
}
