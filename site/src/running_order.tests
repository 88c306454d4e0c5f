import test_tabs { BrowserTab, css, open_tab }
import ./helpers {
  choose, clock_face, close, fire_guns, line, load, outline, put_clock_on, sentences,
}
import ./lines { lines_of }
import ./rules/afternoon { sample_day }
import ./rules/clock { sharp }
import ./rules/recording { Ending }
import ./rules/samples { ended, racing_day }

with test_tabs

fn under(tab: BrowserTab, branch: Str) -> List<Text> {
  tab.texts(css("[data-branch={branch}] > p"))
}

const first_warning =
  "The Fireballs are likely to reach the leeward mark amid the Toppers at 13:27."

test "each branch shows its start and finish" {
  expect outline(open_tab("/")) == [
    "Race 1 4 starts 13:00 – 13:44",
    "Start 1 Gone 13:00 – 13:23",
    "Skiffs 2 laps 13:00 – 13:23",
    "Start 2 13:05 – 13:32",
    "Fireballs 2 laps 13:05 – 13:32",
    "Start 3 13:10 – 13:44",
    "Lasers 2 laps 13:10 – 13:44",
    "Toppers 1 lap 13:10 – 13:33",
    "Start 4 13:15 – 13:42",
    "Optimists 1 lap 13:15 – 13:42",
    "Race 2 3 starts 13:42 – 14:28",
    "Start 1 after the Fireballs rest 13:42 – 14:09",
    "Skiffs 2 laps 13:42 – 14:05",
    "Fireballs 2 laps 13:42 – 14:09",
    "Start 2 after the Lasers rest 13:54 – 14:28",
    "Lasers 2 laps 13:54 – 14:28",
    "Optimists 1 lap 13:54 – 14:21",
    "Start 3 13:59 – 14:22",
    "Toppers 1 lap 13:59 – 14:22",
    "Race 3 2 starts 14:38 – 15:12",
    "Start 1 after the Lasers rest 14:38 – 15:12",
    "Skiffs 2 laps 14:38 – 15:01",
    "Lasers 2 laps 14:38 – 15:12",
    "Start 2 14:43 – 15:10",
    "Fireballs 2 laps 14:43 – 15:10",
  ]
}

test "a fleet opens to show its laps" {
  tab = open_tab("/")
  choose(tab, "fleet-131")
  expect line(tab, "lap-131-1") == "Lap 1 13:10 – 13:27"
  expect line(tab, "lap-131-2") == "Lap 2 13:25 – 13:44"
}

test "choosing a start lights up all that it would carry" {
  tab = open_tab("/")
  choose(tab, "start-130")
  expect tab.texts(css(".carried .name b")) == ["Start 3", "Lasers", "Toppers"]
  expect tab.count(css(".bar.chosen")) == 2
}

test "a sentence stands under each fleet that reaches a mark amid another" {
  tab = open_tab("/")
  expect sentences(tab) == [
    "The Fireballs are likely to reach the leeward mark amid the Toppers at 13:27.",
    "The Lasers are likely to reach the windward mark amid the Fireballs at 13:59. "
      + "They meet again at the wing (14:02).",
    "The Toppers are likely to reach the leeward mark amid the Optimists at 14:15.",
    "The Fireballs are likely to reach the windward mark amid the Lasers at 14:59. "
      + "They meet again at the wing (15:02) and the leeward (15:05).",
  ]
  for entry in [121, 221, 231, 321] {
    expect tab.count(css("[data-branch=fleet-{entry}] .meeting")) == 1
  }
}

test "a race that's closed still says where its fleets meet" {
  tab = open_tab("/")
  close(tab, "race-1")
  expect tab.texts(css("[data-branch=race-1] .meeting"))
    == ["The Fireballs are likely to reach the leeward mark amid the Toppers at 13:27."]
}

test "each sentence is drawn once, however many starts and races are closed" {
  set_time_limit(120s)
  tab = open_tab("/")
  tab.click(each("Light wind", "Medium wind", "Fresh wind"))
  when_open = tab.texts(css(".line > p")).sorted()
  expect not sentences(tab).is_empty()

  for it in lines_of(sample_day()).reversed() {
    if it.branch is :race(_) | :start(_) {
      close(tab, it.branch.id())
      expect tab.texts(css(".line > p")).sorted() == when_open
    }
  }
}

test "a past meeting loses its sentence, and isn't counted by the summary or the buttons" {
  tab = open_tab("/")
  fire_guns(tab, 3)
  put_clock_on(tab, 10)
  expect clock_face(tab) == "13:25" and tab.is_visible("4 warnings")
  expect sentences(tab).has(first_warning)

  put_clock_on(tab, 5)
  expect tab.is_visible("3 warnings") and not sentences(tab).has(first_warning)
  choose(tab, "fleet-321")
  expect tab.texts(css("[data-button=remove] .effect")) == ["−1 warning"]
}

test "a meeting isn't past while its fleets are waiting" {
  tab = open_tab("/")
  put_clock_on(tab, 30)
  expect tab.is_visible("4 warnings") and under(tab, "fleet-121") == [first_warning]
}

test "a sentence begins with the first meeting that's left, under the fleet that arrives in it" {
  set_time_limit(120s)
  tab = open_tab("/")
  fire_guns(tab, 8)
  expect clock_face(tab) == "14:43" and tab.is_visible("1 warning")
  expect sentences(tab).size == 1 and under(tab, "fleet-321") == sentences(tab)

  put_clock_on(tab, 20)
  expect tab.is_visible("1 warning") and under(tab, "fleet-321").is_empty()
  expect under(tab, "fleet-312")
    == ["The Lasers are likely to reach the leeward mark amid the Fireballs at 15:05."]

  put_clock_on(tab, 5)
  expect tab.count(css(".line > p")) == 0
  expect tab.is_visible("Clear at every mark") and tab.is_disabled("Suggest")
}

const sample_misses: List<Text> = [
  "The Lasers may reach the windward mark just behind the Skiffs at 13:15.",
  "The Lasers may reach the leeward mark just behind the Optimists at 13:37.",
  "The Optimists may reach the windward mark just behind the Fireballs at 13:23.",
  "The Fireballs may reach the windward mark just behind the Skiffs at 13:46.",
]

test "a near miss gets a sentence under the fleet that arrives, and isn't counted" {
  tab = open_tab("/")
  expect tab.texts(css(".near-miss")) == sample_misses and tab.is_visible("4 warnings")
  expect under(tab, "fleet-131") == sample_misses[..2]
  expect under(tab, "fleet-141") == [sample_misses[2]]
  expect under(tab, "fleet-212") == [sample_misses[3]]
}

test "a closed race has its near misses on its row, in order of time, after its warnings" {
  tab = open_tab("/")
  close(tab, "race-1")
  expect under(tab, "race-1")
    == [first_warning, sample_misses[0], sample_misses[2], sample_misses[1]]
}

test "a pair's near miss gets a sentence once their meetings are past" {
  set_time_limit(120s)
  tab = open_tab("/")
  fire_guns(tab, 5)
  put_clock_on(tab, 5)
  expect clock_face(tab) == "13:59"
  expect under(tab, "fleet-221") == [
    "The Lasers are likely to reach the windward mark amid the Fireballs at 13:59. "
      + "They meet again at the wing (14:02).",
  ]

  put_clock_on(tab, 5)
  expect under(tab, "fleet-221")
    == ["The Lasers may reach the leeward mark just behind the Fireballs at 14:06."]
  expect tab.is_visible("2 warnings")
}

test "a sailing that has ended says how, its start and race follow it, and its laps have no times" {
  (ending, word) = each((Ending.finished, "Finished"), (Ending.abandoned, "Abandoned"))
  tab = open_tab("/")
  load(tab, ended(racing_day(), 131, ending, 832, 835), 835)
  choose(tab, "fleet-131")
  expect line(tab, "fleet-131") == "Lasers {word} 2 laps 13:10 – 13:52"
  expect line(tab, "lap-131-1") == "Lap 1" and line(tab, "lap-131-2") == "Lap 2"
  expect line(tab, "start-130") == "Start 3 Gone 13:10 – 13:52"
  expect line(tab, "race-1") == "Race 1 4 starts 13:00 – 13:52"
  expect line(tab, "start-220") == "Start 2 after the Lasers rest 14:02 – 14:36"
}

test "the last lap of a fleet that's still racing ends when the fleet is expected" {
  tab = open_tab("/")
  load(tab, racing_day().after(:still_racing(131), sharp(825)), 825)
  choose(tab, "fleet-131")
  expect line(tab, "fleet-131") == "Lasers 2 laps 13:10 – 13:50"
  expect line(tab, "lap-131-1") == "Lap 1 13:10 – 13:27"
  expect line(tab, "lap-131-2") == "Lap 2 13:25 – 13:50"
}
