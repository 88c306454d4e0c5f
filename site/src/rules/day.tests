import ./clock { sharp }
import ./samples { guns, small_day, small_order }

fn gone_at(id: Int, gun: Int) -> Change {
  slot = small_day().slots().first_where(it => it.start.id == id) else panic("no such start")
  :mark_gone(slot, gun)
}

expect guns(small_day()) == [780, 785, 790, 829]

test "a postponement moves all that's waiting, and can be taken back" {
  later = small_day().after(:postpone, sharp(780))
  expect guns(later) == [780, 790, 795, 834]
  expect guns(later.after(:bring_forward, sharp(780))) == [780, 785, 790, 829]
  expect guns(later.after(:bring_forward, sharp(783))) == [780, 788, 793, 832]
  expect later.after(:bring_forward, sharp(785)) fails Refusal.needs_notice
}

test "taking back a postponement leaves the start its extra wait" {
  waiting = small_day().after(:amend(:widen_gap(20)), sharp(780))
  taken_back = waiting.after(:postpone, sharp(780)).after(:bring_forward, sharp(780))
  expect guns(taken_back) == [780, 790, 795, 834]
  expect taken_back.next_slot()?.start.gap == 5
  expect guns(taken_back.after(:bring_forward, sharp(780))) == [780, 785, 790, 829]
}

test "an overdue start is postponed from now" {
  expect guns(small_day().after(:postpone, sharp(800))) == [780, 805, 810, 849]
}

test "a start isn't brought forward into a fleet's rest" {
  day = small_day().after(gone_at(20, 785), sharp(785)).after(gone_at(30, 790), sharp(790))
  expect day.after(:bring_forward, sharp(790)) fails Refusal.resting(:lasers, 829)
}

test "a lull lengthens the wait for a rest, and leaves an overdue gun alone" {
  // In light air the last Laser needs 44:27 for two laps.
  expect guns(small_day().after(:set_wind(:light), sharp(780))) == [780, 785, 790, 840]
  expect guns(small_day().after(:set_wind(:light), sharp(787)))[1] == 785
}

test "only the next start can go, once, and not before its time" {
  day = small_day()
  expect day.after(gone_at(30, 790), sharp(790)) fails Refusal.not_next
  expect day.after(gone_at(20, 785), sharp(784)) fails Refusal.not_due(785)
  expect day.after(gone_at(20, 784), sharp(790)) fails Refusal.not_due(785)

  late = day.after(gone_at(20, 787), sharp(787))
  expect guns(late) == [780, 787, 792, 831]
  expect late.after(gone_at(20, 792), sharp(792)) fails Refusal.start_has_gone(787)
}

test "a fleet sails a race once, counting the starts that have gone" {
  expect small_day().after(:move(:join(21, 40)), sharp(780)) fails Refusal.twice_in_race(:lasers, 2)
  expect small_day().after(:amend(:add_fleet(1, :skiffs)), sharp(780)) fails Refusal.twice_in_race(
    :skiffs,
    1,
  )
}

test "an earlier version is restored, unless a gun has gone since" {
  var day = small_day().after(:postpone, sharp(780))
  day.restore(small_day(), 780)
  expect day == small_day()

  day.apply(gone_at(20, 785), sharp(785))
  expect day.restore(small_day(), 785) fails Refusal.gun_since
}

test "Undo can't record a gun that hasn't been fired" {
  var day = small_day()
  expect day.restore(small_day().after(gone_at(20, 785), sharp(785)), 785) fails Refusal.gun_since
}

// Reads the small day back, after these edits to its saved text.
fn loaded(edits: [(Str, Str)]) -> Day? {
  var text = json.encode(small_day())
  for (was, edited) in edits {
    expect text.contains(was)
    text = text.replace(was, edited)
  }

  json.try_decode<Day>(text)
}

expect loaded([]) == small_day()
expect loaded([(`"id":41`, `"id":42`), (`"number":3`, `"number":7`)]) is not none

test "a saved day isn't read if it uses an id twice" {
  id = each(10, 11, 20, 21, 40)
  expect loaded([(`"id":41`, `"id":` + "{id}")]) is none
  expect loaded([(`"id":30`, `"id":` + "{id}")]) is none
}

test "a saved day isn't read if its outline breaks a rule" {
  (_, was, edited) = each(
    ("two races have one number", `"number":3`, `"number":2`),
    ("a gone start's race is missing", `"race":1`, `"race":9`),
    ("a start is waiting above a gone one", `"race":1`, `"race":2`),
    ("a start has no fleet", `{"id":31,"fleet":"optimists","laps":1}`, ""),
    ("a fleet sails a race twice", "optimists", "skiffs"),
    ("a fleet has five laps", `"laps":4`, `"laps":5`),
    (
      "the winds are out of order",
      `"shifts":[]`,
      `"shifts":[{"at":9,"wind":"light"},{"at":8,"wind":"fresh"}]`,
    ),
  )
  expect loaded([(was, edited)]) is none
}

test "a saved rest is read only if it's one of the five lengths" {
  rest = each(0..=40)
  expect (loaded([(`"rest":10`, `"rest":` + "{rest}")]) is not none)
    == [5, 10, 15, 20, 30].has(rest)
}

test "a saved outcome is read only if its start has gone, and it doesn't come before the gun" {
  (entry, outcome, is_sound) = each(
    (`"id":11`, `{"finished":781}`, true),
    (`"id":11`, `{"finished":780}`, false),
    (`"id":11`, `{"abandoned":780}`, true),
    (`"id":11`, `{"abandoned":779}`, false),
    (`"id":11`, `{"still_racing":810}`, true),
    (`"id":21`, `{"still_racing":810}`, false),
    (`"id":21`, `{"finished":810}`, false),
  )
  with_outcome = entry + `,"outcome":` + outcome
  expect (loaded([(entry, with_outcome)]) is not none) == is_sound
}

test "a fleet can be added to a race again if its sailing was abandoned, but not if it finished" {
  var order = small_order()
  order.gone[0].start.entries[0].outcome = :finished(790)
  again = Change.amend(:add_fleet(1, :skiffs))
  expect Day(order, 780, :medium).after(again, sharp(790)) fails Refusal.twice_in_race(:skiffs, 1)

  order.gone[0].start.entries[0].outcome = :abandoned(790)
  expect guns(Day(order, 780, :medium).after(again, sharp(790))) == [780, 785, 790, 800, 829]
}

// The Lasers' second start has gone at 13:49, just as they'd rested.
fn all_gone() -> Day {
  small_day()
    .after(gone_at(20, 785), sharp(785))
    .after(gone_at(30, 790), sharp(790))
    .after(gone_at(40, 829), sharp(829))
}

test "a saved day isn't read if a gun came too soon" {
  text = json.encode(all_gone())
  expect json.try_decode<Day>(text) == all_gone()
  expect json.try_decode<Day>(text.replace(`"gun":790`, `"gun":789`)) is none

  // The Lasers were in at 13:39, and the rest may have been five minutes then.
  expect json.try_decode<Day>(text.replace(`"gun":829`, `"gun":824`)) is not none
  expect json.try_decode<Day>(text.replace(`"gun":829`, `"gun":823`)) is none
  expect json.try_decode<Day>(text.replace("medium", "light")) is none
}

test "a lull is never dated before the last gun" {
  winds = all_gone().after(:set_wind(:light), sharp(790)).winds
  expect (winds.at(828), winds.at(829)) == (Wind.medium, Wind.light)
}
