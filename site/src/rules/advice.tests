import ./afternoon { sample_day }
import ./wind { Wind }

expect outlook_of(sample_day()) == Outlook { warnings: 4, finish: 15 * 60 + 12 }
expect preview(sample_day(), :move(:start(110, :later)), 780) == :refused(:start_has_gone(780))

test "taking the best suggestion each time clears the sample afternoon, in any wind" {
  var day = sample_day().after(:set_wind(each(Wind.light, Wind.medium, Wind.fresh)), 780)
  loop {
    changes = suggestions(day, 780)
    before = outlook_of(day).warnings
    expect changes.all(change => outlook_of(day.after(change, 780)).warnings < before)
    day.apply(changes.first() else break, 780)
  }

  expect outlook_of(day).warnings == 0
}

test "shortening a fleet that's racing is suggested, if that keeps it clear of another" {
  // The Fireballs and the Toppers have both gone, and would meet on the Fireballs' second lap.
  var day = sample_day()
  for gun in [785, 790] { day.apply(:mark_gone(try day.next_slot(), gun), gun) }
  expect suggestions(day, 790).has(:shorten(121))
}
