import ../rules/afternoon { sample_day }

test "the Skiffs wait, race, finish and rest" {
  day = sample_day()
  minutes = [779, 780, 784, 789, 791, 801, 803, 813]
  expect minutes.map(minute => whereabouts(:skiffs, day.slots(), minute * 60, day.winds)) == [
    "not started", "lap 1, to windward", "lap 1, to wing", "lap 1, to the line",
    "lap 2, to windward", "finishing", "resting", "rested",
  ]
  counts = minutes.map(minute => boats_of(:skiffs, day.slots(), minute * 60, day.winds).size)
  expect counts == [0, 5, 5, 5, 5, 3, 0, 0]
}

test "halfway down the first reach is halfway between its marks, on any lap" {
  boat = boat_at(each(5.5, 17.5))
  expect (boat.x, boat.y) == (165.0, 110.0)
}
