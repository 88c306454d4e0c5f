import ./advice { preview }
import ./afternoon { sample_day }
import ./clock { sharp }
import ./day { Change, Day }
import ./logbook { DeviceTime, Logbook }
import ./samples { after_guns, end_of, ended, late_day, racing_day, sketch, small_day }
import ./wind { Wind }

const fireballs = 121
const lasers = 131

fn finish(day: Day, id: Int) -> Int {
  sailing = find_sailing(day.order.gone, id) else panic("it hasn't gone")
  finish_after(sailing.entry, sailing.gun, day.winds)
}

test "a finish runs from the minute after the gun to now, and an abandonment from the gun's own" {
  day = racing_day()
  (ending, earliest) = each((Ending.finished, 786), (Ending.abandoned, 785))
  for minute in [earliest, 820] {
    expect finish(ended(day, fireballs, ending, minute, 820), fireballs) == minute
  }

  too_soon = end_of(day, fireballs, ending, earliest - 1)
  expect day.after(too_soon, sharp(820)) fails Refusal.ends_too_soon(:fireballs, 785)
  expect ended(day, fireballs, ending, 821, 820) fails Refusal.not_yet(821)
}

test "an end stays put in any wind, even one that's dated before it" {
  day = ended(racing_day(), fireballs, each(Ending.finished, Ending.abandoned), 818, 820)
  expect finish(day.after(:set_wind(each(Wind.light, Wind.fresh)), sharp(795)), fireballs) == 818
}

test "an end pulls the next gun forward to five minutes from now, and doesn't put a near one back" {
  (now, gun) = each((808, 818), (815, 820), (819, 822), (830, 822))
  expect ended(racing_day(), fireballs, :finished, 808, now).next_slot()?.gun == gun
}

test "midnight neither refuses an end, nor cuts the next gun's notice short" {
  ending = each(Ending.finished, Ending.abandoned)
  expect ended(late_day(1390), fireballs, ending, 1435, 1435).next_slot()?.gun == 1445

  held = ended(late_day(1405), fireballs, ending, 1420, 1438)
  expect held.next_slot()?.gun == 1443
  expect held.after(:set_wind(:fresh), sharp(1439)).next_slot()?.gun == 1443
}

test "a finish can be corrected, and that's all that can be done to a sailing that has ended" {
  finished = ended(racing_day(), lasers, :finished, 799, 800)
  expect finish(ended(finished, lasers, :finished, 798, 800), lasers) == 798
  expect finished.after(:shorten(lasers), sharp(800)) fails Refusal.has_finished(:lasers, 799)
  expect ended(finished, lasers, :abandoned, 800, 800) fails Refusal.has_finished(:lasers, 799)

  abandoned = ended(racing_day(), lasers, :abandoned, 799, 800)
  expect abandoned.after(:shorten(lasers), sharp(800)) fails Refusal.was_abandoned(:lasers, 799)
  for ending in Ending.all {
    expect ended(abandoned, lasers, ending, 800, 800) fails Refusal.was_abandoned(:lasers, 799)
  }
}

test "an end is refused if the sailing has changed, or the fleet has started again" {
  day = racing_day()
  asked = end_of(day, fireballs, Ending.all[each(0..Ending.all.size)], 795)
  others = [
    day.after(:shorten(fireballs), sharp(795)),
    ended(day, fireballs, :finished, 794, 795),
    sample_day(),
  ]
  for altered in others {
    expect altered.after(asked, sharp(795)) fails Refusal.sailing_altered(:fireballs)
  }

  expect day
    .after(:shorten(lasers), sharp(795))
    .after(:set_wind(:light), sharp(795))
    .after(asked, sharp(795)) succeeds
  expect after_guns(day, 1).after(asked, sharp(822)) fails Refusal.started_again(:fireballs, 822)
}

test "nothing is recorded once the afternoon is over" {
  var logbook = Logbook(racing_day(), :real(100))
  changes = Ending.all.map(ending => end_of(racing_day(), lasers, ending, 820))
    + [Change.still_racing(lasers)]
  change = changes[each(0..changes.size)]
  tomorrow = DeviceTime { date: 101, minute: 0, second: 0 }
  expect logbook.enter(:change(change), tomorrow) fails Refusal.afternoon_over
  expect logbook.enter(:change(change), DeviceTime { date: 100, minute: 830, second: 0 }) succeeds
}

test "Still racing gives five minutes from now, unless the fleet is expected that late already" {
  expect racing_day().after(:still_racing(fireballs), sharp(807)) fails Refusal.not_late(
    :fireballs,
    812,
  )

  now = each(808, 815, 1439)
  day = racing_day().after(:still_racing(fireballs), sharp(now))
  expect finish(day, fireballs) == now + 5 and day.next_slot()?.gun == now + 15
  expect day.after(:still_racing(fireballs), sharp(now)) fails Refusal.not_late(:fireballs, now + 5)
}

test "a lull can put a late fleet's finish back, but no wind or dropped lap brings it forward" {
  day = racing_day().after(:still_racing(fireballs), sharp(808))

  // The clock has been put back, so it isn't too late to drop a lap.
  expect finish(
    day.after(each(Change.set_wind(:fresh), Change.shorten(fireballs)), sharp(795)),
    fireballs,
  ) == 813
  expect finish(day.after(:set_wind(:light), sharp(808)), fireballs) == 814
}

test "Still racing is refused for a fleet that has ended, or started again" {
  (day, late) = (racing_day(), Change.still_racing(fireballs))
  finished = ended(day, fireballs, :finished, 810, 810)
  expect finished.after(late, sharp(822)) fails Refusal.has_finished(:fireballs, 810)

  abandoned = ended(day, fireballs, :abandoned, 810, 810)
  expect abandoned.after(late, sharp(822)) fails Refusal.was_abandoned(:fireballs, 810)
  expect after_guns(day, 1).after(late, sharp(822)) fails Refusal.started_again(:fireballs, 822)
}

test "a resail is a start of the fleet's own at the end of its race, with the laps that it had" {
  shortened = sample_day().after(:shorten(111), sharp(780))
  expect sketch(ended(shortened, 111, :resailed, 780, 780).order)
    == "1: S1 F2 L2+T1 O1 S1 | 2: S2+F2 L2+O1 T1 | 3: S2+L2 F2"
}

test "a resail gets its rest and its five minutes' notice, and can be resailed in its turn" {
  (now, gun) = each((800, 810), (808, 813))
  day = ended(racing_day(), lasers, :resailed, 800, now)
  next = try day.next_slot()
  expect next.gun == gun and next.start.fleets() == [:lasers]

  again = ended(after_guns(day, 1), next.start.entries[0].id, :resailed, 815, 815)
  expect sketch(again.order).starts_with("1: S2 F2 L2+T1 O1 L2 L2 |")
  expect again.next_slot()?.gun == 825
}

test "a resail is refused if its start can't be added, though the race can still be abandoned" {
  (day, now, refusal) = each(
    (after_guns(racing_day(), 1), 822, Refusal.ahead_of_gone(822)),
    (late_day(1330), 1350, Refusal.past_midnight),
    (late_day(1405), 1438, Refusal.past_midnight),
  )
  expect preview(day, end_of(day, lasers, :resailed, now), sharp(now)) == :refused(refusal)
  expect ended(day, lasers, :abandoned, now, now) succeeds
}

test "a fleet that's racing is shortened until its leaders begin their last lap" {
  // The leading Skiff takes ten minutes a lap.
  expect sketch(small_day().after(:shorten(11), sharp(799)).order) == "1: S2 L2+T1 O1 | 2: L4 | 3:"
  expect small_day().after(:shorten(11), sharp(800)) fails Refusal.too_late_to_shorten(:skiffs)
}

test "a racing fleet gets its lap back, until its leaders finish the shortened course" {
  var day = small_day().after(:shorten(11), sharp(790))
  expect day.restore(small_day(), 800) fails Refusal.too_late_to_lengthen(:skiffs)
  day.restore(small_day(), 799)
  expect day == small_day()
}
