import ./clock { sharp }
import ./samples { guns, small_day, small_order }

test "a fleet that's moved up to the next gun gets five minutes' notice" {
  expect guns(small_day().after(:move(:start(30, :earlier)), sharp(783)))[1] == 788
  expect guns(small_day().after(:move(:fleet(22, :later)), sharp(783)))[1] == 785
}

test "a fleet isn't moved up if midnight would cut its notice short" {
  late = Day(small_order(), 1435, :medium)
  expect guns(late.after(:move(:start(30, :earlier)), sharp(1434)))[1] == 1439
  expect late.after(:move(:start(30, :earlier)), sharp(1435)) fails Refusal.past_midnight
}

test "a move or a postponement is refused if midnight leaves it one second short" {
  late = Day(small_order(), 1430, :medium)
  (instant, just_after) = (sharp(1434), Instant { minute: 1434, second: 1 })
  expect guns(late.after(:move(:start(30, :earlier)), instant))[1] == 1439
  expect late.after(:move(:start(30, :earlier)), just_after) fails Refusal.past_midnight

  last = late.after(:amend(:remove_race(2)), instant).after(:amend(:remove_start(30)), instant)
  expect guns(last.after(:postpone, instant)) == [780, 1439]
  expect last.after(:postpone, just_after) fails Refusal.past_midnight
}

test "nothing is added or postponed past midnight, but the wind can always change" {
  late = Day(small_order(), 1395, :medium)
  expect late.after(
    each(Change.postpone, Change.amend(:add_race)),
    sharp(780),
  ) fails Refusal.past_midnight
  expect guns(late.after(:set_wind(:light), sharp(780))) == [780, 1395, 1400, 1450]
}

test "a late Undo is refused if midnight would cut a fleet's notice short" {
  late = Day(small_order(), 1430, :medium)
  var day = late.after(:move(:start(30, :earlier)), sharp(1420))
  expect day.restore_late(late, sharp(1435)) fails Refusal.past_midnight
  day.restore_late(late, sharp(1434))
  expect guns(day)[1] == 1439
}

test "a late Undo doesn't pull a gun from after midnight to less than five minutes off" {
  // The Skiffs went at 23:50, and the next start waits ten minutes extra, until 00:05.
  var order = small_order()
  order.gone[0].gun = 1430
  earlier = Day(order, 1430, :medium)
  order.races[0].starts[0].gap = 10
  var day = Day(order, 1430, :medium)
  expect guns(day)[1] == 1445
  expect day.restore_late(earlier, sharp(1437)) fails Refusal.past_midnight
}
