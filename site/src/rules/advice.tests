import ./afternoon { sample_day }
import ./clock { sharp }
import ./samples { ended, racing_day }
import ./wind { Wind }

expect outlook_of(sample_day(), 780) == Outlook { warnings: 4, finish: 15 * 60 + 12 }

expect preview(sample_day(), :move(:start(110, :later)), sharp(780))
  == :refused(:start_has_gone(780))

test "taking the best suggestion each time clears the sample afternoon, in any wind" {
  var day = sample_day().after(:set_wind(each(Wind.light, Wind.medium, Wind.fresh)), sharp(780))
  loop {
    changes = suggestions(day, sharp(780))
    before = outlook_of(day, 780).warnings
    expect changes.all(change => outlook_of(day.after(change, sharp(780)), 780).warnings < before)
    day.apply(changes.first() else break, sharp(780))
  }

  expect outlook_of(day, 780).warnings == 0
}

test "shortening a fleet that's racing is suggested, if that keeps it clear of another" {
  // The Fireballs and the Toppers have both gone, and would meet on the Fireballs' second lap.
  var day = sample_day()
  for gun in [785, 790] { day.apply(:mark_gone(try day.next_slot(), gun), sharp(gun)) }
  expect suggestions(day, sharp(790)).has(:shorten(121))
}

test "a meeting counts through its own minute, and after that until both fleets have gone" {
  // The Fireballs, who start second, meet the Toppers, who start third, at 13:27.
  var day = sample_day()
  day.apply(:mark_gone(try day.next_slot(), 785), sharp(785))
  expect outlook_of(day, 808).warnings == 4

  day.apply(:mark_gone(try day.next_slot(), 790), sharp(790))
  expect (outlook_of(day, 807).warnings, outlook_of(day, 808).warnings) == (4, 3)
  expect preview(day, :amend(:remove_lap(311)), sharp(808)) is :allowed(outlook)
    and outlook.warnings == 3
  expect not suggestions(day, sharp(808)).has(:amend(:remove_lap(311)))
  expect suggestions(day, sharp(808)).has(:amend(:remove_lap(321)))
}

test "a sailing that has ended has no meeting left, even with a fleet that's waiting" {
  var day = sample_day()
  day.apply(:mark_gone(try day.next_slot(), 785), sharp(785))
  expect outlook_of(day, 786).warnings == 4
  expect outlook_of(ended(day, 121, :abandoned, 786, 786), 786).warnings == 2
}

test "nothing is suggested for a sailing that has ended" {
  expect suggestions(racing_day(), sharp(795)).has(:shorten(121))
  expect not suggestions(ended(racing_day(), 121, :finished, 795, 795), sharp(795))
    .has(:shorten(121))
}
