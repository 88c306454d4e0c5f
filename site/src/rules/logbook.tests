import ./afternoon { sample_day }

const first_build_save: [u8] = embed "golden/first_build.json"

test "an afternoon that the page's first build saved is read with nothing lost, and a rest of 10" {
  text = (try first_build_save.utf8()).trim()
  expect json.encode(json.decode<Logbook>(text))
    == text.replace(`},"timepiece"`, `,"rest":10},"timepiece"`)
}

test "the real clock stops at midnight, and never goes back past a gun" {
  logbook = Logbook { day: sample_day(), timepiece: :real(100) }
  expect logbook.now(DeviceTime { date: 100, minute: 800, second: 0 }) == 800
  expect logbook.now(DeviceTime { date: 100, minute: 700, second: 0 }) == 780
  expect logbook.now(DeviceTime { date: 99, minute: 800, second: 0 }) == 780
  expect logbook.now(DeviceTime { date: 101, minute: 5, second: 0 }) == 1439
}

test "no start is marked as gone after midnight" {
  var logbook = Logbook(sample_day(), :real(100))
  gone = Step.change(:mark_gone(try logbook.day.next_slot(), 785))
  expect logbook.enter(gone, DeviceTime {
    date: 101,
    minute: 0,
    second: 0,
  }) fails Refusal.afternoon_over

  expect logbook.enter(gone, DeviceTime { date: 100, minute: 1439, second: 0 }) succeeds
}

test "a lull counts at once, though the last wind was chosen while the clock was an hour fast" {
  var logbook = Logbook(sample_day(), :real(100))
  logbook.enter(:change(:set_wind(:fresh)), DeviceTime { date: 100, minute: 845, second: 0 })
  logbook.enter(:change(:set_wind(:light)), DeviceTime { date: 100, minute: 785, second: 0 })

  // In light air the last Fireball takes from 13:05 until 13:45, and rests before Race 2.
  expect logbook.day.slots().first_where(slot => slot.race == 2)?.gun == 835
}

test "an Undo is late from two minutes after its change, and not if the clock is put back" {
  var logbook = Logbook(sample_day().after(:postpone, sharp(782)), :real(100))
  (minute, gun) = each((781, 785), (782, 785), (783, 785), (784, 789), (786, 790), (800, 790))
  logbook.enter(:undo(Undoable { earlier: sample_day(), at: 782 }, false), DeviceTime {
    date: 100,
    minute,
    second: 0,
  })

  expect logbook.day.next_slot()?.gun == gun
}
