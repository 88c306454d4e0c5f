import json
import ./advice { suggestions }
import ./afternoon { sample_day }
import ./clock { Instant, sharp }
import ./day { Day }
import ./logbook { DeviceTime, Logbook }
import ./samples { guns, late_day, racing_day }

test "a shorter rest pulls the next gun to five minutes from now, and leaves a nearer one alone" {
  // Race 2 was to start at 13:42, and the Fireballs will have had five minutes by 13:37.
  (now, gun) = each((812, 817), (813, 818), (816, 821), (817, 822), (820, 822), (830, 822))
  expect racing_day().after(:set_rest(5), sharp(now)).next_slot()?.gun == gun
}

test "a longer rest may put the next gun after midnight, and a shorter one still gives it notice" {
  // The Fireballs are in at 23:47.
  day = late_day(1395).after(:set_rest(30), sharp(1430))
  expect day.next_slot()?.gun == 1457

  now = each(1434, 1435, 1439)
  expect day.after(:set_rest(5), sharp(now)).next_slot()?.gun == now + 5
}

test "notice that's given in the day's last second runs to 00:05, and reads back" {
  day = late_day(1395)
    .after(:set_rest(30), sharp(1430))
    .after(:set_rest(5), Instant { minute: 1439, second: 59 })
  expect day.next_slot()?.gun == 1445 and json.try_decode<Day>(json.encode(day)) == day
}

test "the length in use changes nothing" {
  expect racing_day().after(:set_rest(10), sharp(each(795, 820, 830))) == racing_day()
}

test "a start that went after a short rest stays put when the rest is lengthened, and reads back" {
  var day = racing_day().after(:set_rest(5), sharp(795))
  day.apply(:mark_gone(try day.next_slot(), 817), sharp(817))
  day.apply(:set_rest(30), sharp(817))
  expect guns(day) == [780, 785, 790, 795, 817, 854, 859, 918, 923]
  expect json.try_decode<Day>(json.encode(day)) == day
}

test "a rest runs from the time that Still racing gave" {
  day = racing_day().after(:still_racing(121), sharp(815))
  expect day.after(:set_rest(20), sharp(815)).next_slot()?.gun == 840
}

test "a rest can be chosen once the afternoon is over, ready for New" {
  var logbook = Logbook(racing_day(), :real(100))
  logbook.enter(:change(:set_rest(20)), DeviceTime { date: 101, minute: 600, second: 0 })
  expect logbook.day.rest == 20
}

test "a rest is never suggested" {
  day = sample_day().after(:set_rest(each(5, 10, 15, 20, 30)), sharp(780))
  changes = suggestions(day, sharp(780))
  expect not changes.is_empty() and changes.all(change => change is not :set_rest(_))
}
