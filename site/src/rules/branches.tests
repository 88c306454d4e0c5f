const lasers = Entry { id: 1, fleet: :lasers, laps: 3 }
const toppers = Entry { id: 2, fleet: :toppers, laps: 2 }
const skiffs = Entry { id: 3, fleet: :skiffs, laps: 4 }
const shared = Start { id: 4, entries: [lasers, toppers] }
const alone = Start { id: 5, entries: [skiffs], gap: 5 }
const in_first = Place { race: 0, start: 0 }
const in_second = Place { race: 1, start: 0 }

fn two_races() -> List<Race> {
  [Race { number: 1, starts: [shared] }, Race { number: 2, starts: [alone] }]
}

test "starts are swapped between races" {
  var races = two_races()
  swap_starts(edit races, in_first, in_second)
  expect races[0].starts == [alone] and races[1].starts == [shared]
}

test "a start moves to another race" {
  var races = two_races()
  move_start(edit races, in_first, in_second)
  expect races[0].starts.is_empty() and races[1].starts == [shared, alone]
}

test "a start closes up when its last fleet leaves" {
  var races = two_races()
  move_entry(edit races, in_second, 0, in_first)
  expect races[0].starts[0].entries == [lasers, toppers, skiffs]
  expect races[1].starts.is_empty()
}

test "a fleet that's split off starts next" {
  var races = two_races()
  split_off(edit races, in_first, 0, 6)
  expect races[0].starts
    == [Start { id: 4, entries: [toppers] }, Start { id: 6, entries: [lasers] }]
}
