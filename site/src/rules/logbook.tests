import ./afternoon { sample_day }

test "the real clock stops at midnight, and never goes back past a gun" {
  logbook = Logbook { day: sample_day(), timepiece: :real(100) }
  expect logbook.now(DeviceTime { date: 100, minute: 800 }) == 800
  expect logbook.now(DeviceTime { date: 100, minute: 700 }) == 780
  expect logbook.now(DeviceTime { date: 99, minute: 800 }) == 780
  expect logbook.now(DeviceTime { date: 101, minute: 5 }) == 1439
}

test "no start is marked as gone after midnight" {
  var logbook = Logbook(sample_day(), :real(100))
  gone = Step.change(:mark_gone(try logbook.day.next_slot(), 785))
  expect logbook.enter(gone, DeviceTime { date: 101, minute: 0 }) fails Refusal.afternoon_over
  expect logbook.enter(gone, DeviceTime { date: 100, minute: 1439 }) succeeds
}
