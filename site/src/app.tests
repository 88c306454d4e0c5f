// The whole page: any afternoon, a long one, an empty one, and how it all fits a phone.
// The times and meetings in the page tests were worked out apart from the page's own code.
import json
import test_tabs { BoundingBox, css, open_tab, wait }
import ./helpers {
  choose, empty_tab, fire_guns, line, next_gun, outline, press, put_clock_on, sentences,
}
import ./meeting_sentences { near_miss_text, warning_text }
import ./rules/afternoon { sample_day }
import ./rules/clock { sharp, time_text }
import ./rules/logbook { DeviceTime, Logbook }
import ./rules/meetings { find_warnings, warnings_left }
import ./rules/near_misses { find_near_misses }
import ./rules/samples { RandomStep, afternoon_after }

with test_tabs

test "the example in README.md runs as shown" {
  sentence = "The Fireballs are likely to reach the leeward mark amid the Toppers at 13:27."
  tab = open_tab("/")
  expect tab.is_visible("4 warnings") and sentences(tab)[0] == sentence
  choose(tab, "fleet-121")
  expect tab.texts(css("[data-button=remove_lap] > :not(svg)")) == ["Drop a lap", "−2 warnings"]

  press(tab, "remove_lap")
  expect line(tab, "fleet-121") == "Fireballs 1 lap 13:05 – 13:19"
  expect tab.is_visible("2 warnings") and not sentences(tab).has(sentence)

  tab.click("Undo")
  expect sentences(tab)[0] == sentence
}

// The timetable and the warnings are proved, so this takes them as right, and checks what's drawn.
test "any afternoon is drawn with all of its fleets, and all of its sentences" (
  steps: [RandomStep; 20],
) {
  set_time_limit(600s)
  logbook = afternoon_after(steps)
  tab = open_tab("/")

  // A long outline draws only the rows near the screen, so this screen holds a whole day.
  tab.resize(1280, 16_000)
  tab.store(:unsent, "race-day", json.encode(logbook))
  wait(100ms)

  (slots, winds) = (logbook.day.slots(), logbook.day.winds)
  now = logbook.now(DeviceTime { date: 0, minute: 0, second: 0 })
  warnings = warnings_left(find_warnings(slots, winds), now)
  misses = find_near_misses(slots, winds, now)
  var expected = List<Text>()
  for slot in slots {
    for entry in slot.start.entries {
      word = match entry.outcome {
        some(:finished(_)) => " Finished"
        some(:abandoned(_)) => " Abandoned"
        else => ""
      }

      expected.push("{entry.fleet.label}{word} {entry.laps.with_noun("lap", "laps")}")
      expected.push("{time_text(slot.gun)} – {time_text(slot.finish_of(entry, winds))}")
      for warning in warnings {
        if warning.first.arriving.entry == entry.id { expected.push(warning_text(warning)) }
      }

      expected.append(misses.filter(it => it.arriving.entry == entry.id).map(near_miss_text))
    }
  }

  expect tab.texts(css("[data-branch^=fleet-] > *")) == expected
}

test "on the longest of days, scrolling brings every sentence into sight" {
  set_time_limit(120s)
  var day = sample_day()
  loop {
    day = day.after(:amend(:add_race), sharp(780)) catch _ { break }
  }

  tab = open_tab("/")
  tab.resize(390, 800)
  tab.store(:unsent, "race-day", json.encode(Logbook(day, :practice(780))))
  var unseen = Set.of(find_warnings(day.slots(), day.winds).map(warning_text))
  expect unseen.size > 50
  for miss in find_near_misses(day.slots(), day.winds, 780) { unseen.add(near_miss_text(miss)) }

  screen = tab.bounding_box(css("main"))
  for _ in 0..50 {
    boxes = tab.bounding_boxes(css(".line > p"))
    for at, sentence in tab.texts(css(".line > p")) {
      if boxes[at].overlaps(screen) { _ = unseen.swap_remove(sentence) }
    }

    tab.scroll_by(css("main"), 0.0, 400.0)
    wait(100ms)
  }

  expect unseen.size == 0
}

test "on a phone, the buttons are big, and they stay put while the branch stays in sight" {
  tab = open_tab("/")
  tab.resize(360, 640)
  expect not tab.overflows_horizontally(css("main"))
  choose(tab, "race-2")
  button = tab.bounding_box(css("[data-button=later]"))
  expect button.width >= 56.0 and button.height >= 56.0

  press(tab, "later")
  wait(1s)
  expect tab.bounding_box(css("[data-button=later]")) == button
  row = tab.bounding_box(css("[data-branch=race-2]"))
  expect row.y >= 0.0 and row.y + row.height <= tab.bounding_box(css(".dock")).y

  tab.click("Course")
  expect tab.texts(css("dialog .crowded")) == ["leeward"]
}

fn is_within(box: BoundingBox, frame: BoundingBox) -> Bool {
  frame.x <= box.x
    and box.x + box.width <= frame.x + frame.width
    and frame.y <= box.y
    and box.y + box.height <= frame.y + frame.height
}

test "on a phone, the next gun and its buttons stay in sight down to the foot of the outline" {
  set_time_limit(120s)
  (width, height) = each((360, 640), (800, 380), (640, 360), (568, 320))
  (minutes, gun_parts) = each((0, 3), (10, 4))
  tab = open_tab("/")
  put_clock_on(tab, minutes)
  tab.resize(width, height)
  tab.scroll_by(css("main"), 0.0, 5000.0)
  wait(1s)
  choose(tab, "fleet-321")
  wait(1s)

  (screen, scroller) = (
    BoundingBox { x: 0.0, y: 0.0, width: F64(width), height: F64(height) },
    tab.bounding_box(css("main")),
  )
  fixed = tab.bounding_boxes(css(".next-gun > *, .move"))
  expect fixed.size == gun_parts + 6
  expect fixed.all(box => is_within(box, screen) and not box.overlaps(scroller))
  expect is_within(tab.bounding_box(css("[data-branch=fleet-321]")), scroller)
  expect is_within(scroller, screen) and not tab.overflows_horizontally(css("main"))
}

test "on a phone, word of a failed save stays in sight, and neither covers nor moves a button" {
  set_time_limit(120s)
  (width, height) = each((360, 640), (800, 380), (568, 320))
  tab = open_tab("/")
  fire_guns(tab, 1)
  tab.set_storage_full(true)
  fire_guns(tab, 4)
  tab.resize(width, height)
  tab.scroll_by(css("main"), 0.0, 5000.0)
  wait(1s)
  choose(tab, "fleet-321")
  wait(1s)

  screen = BoundingBox { x: 0.0, y: 0.0, width: F64(width), height: F64(height) }
  (words, scroller) = (tab.bounding_box(css(".unsaved")), tab.bounding_box(css("main")))
  buttons = tab.bounding_boxes(css(".next-gun button, .dock button"))
  expect buttons.size == 9 and is_within(words, screen)
  expect (buttons + [scroller]).all(box => is_within(box, screen) and not box.overlaps(words))
  expect is_within(tab.bounding_box(css("[data-branch=fleet-321]")), scroller)

  tab.set_storage_full(false)
  tab.click("Postpone")
  tab.hover(css("main"))
  expect tab.count(css(".unsaved")) == 0
  expect tab.bounding_boxes(css(".next-gun button, .dock button")) == buttons
}

test "an order with nothing in it can be built up again" {
  tab = empty_tab()
  expect tab.is_visible("No starts are planned") and next_gun(tab) == "No start is waiting"
  press(tab, "add_race")
  expect line(tab, "race-1") == "Race 1 5 starts 13:00 – 13:47"
  expect outline(tab).size == 11
}

test "an afternoon runs to its last gun" {
  set_time_limit(120s)
  tab = open_tab("/")
  fire_guns(tab, 8)
  expect next_gun(tab) == "No start is waiting"
  expect line(tab, "start-320") == "Start 2 Gone 14:43 – 15:10"
}

test "pressing things at random breaks nothing" {
  set_time_limit(120s)
  open_tab("/").run_random_steps(80)
}
