import ../rules/afternoon { sample_day, usual_order }
import ../rules/clock { sharp }
import ../rules/day { Day }
import ../rules/samples { ended }

test "the Skiffs wait, race, finish and rest" {
  day = sample_day()
  minutes = [779, 780, 784, 789, 791, 801, 803, 813]
  expect minutes.map(minute => whereabouts(:skiffs, day.slots(), minute * 60, day.winds, 10)) == [
    "not started", "lap 1, to windward", "lap 1, to wing", "lap 1, to the line",
    "lap 2, to windward", "finishing", "resting", "rested",
  ]
  counts = minutes.map(minute => boats_of(:skiffs, day.slots(), minute * 60, day.winds).size)
  expect counts == [0, 5, 5, 5, 5, 3, 0, 0]
}

test "the Skiffs rest for the chosen length after their 13:23 finish" {
  (rest, until) = each((5, 808), (30, 833))
  day = Day(usual_order(), 780, :medium, rest: rest)
  seconds = [until * 60 - 1, until * 60]
  expect seconds.map(second => whereabouts(:skiffs, day.slots(), second, day.winds, rest))
    == ["resting", "rested"]
}

test "the Skiffs are on the course until the end that she recorded, early or late" {
  (day, end, doing, boats) = each(
    (ended(sample_day(), 111, :abandoned, 785, 820), 785, "lap 1, to wing", 5),
    (ended(sample_day(), 111, :finished, 795, 820), 795, "lap 2, to wing", 5),
    (ended(sample_day(), 111, :finished, 810, 820), 810, "finishing", 1),
    (sample_day().after(:still_racing(111), sharp(805)), 810, "finishing", 1),
  )
  seconds = [end * 60 - 1, end * 60, end * 60 + 599, end * 60 + 600]
  expect seconds.map(second => whereabouts(:skiffs, day.slots(), second, day.winds, 10))
    == [doing, "resting", "resting", "rested"]
  expect seconds.map(second => boats_of(:skiffs, day.slots(), second, day.winds).size)
    == [boats, 0, 0, 0]
}

test "halfway down the first reach is halfway between its marks, on any lap" {
  boat = boat_at(each(5.5, 17.5))
  expect (boat.x, boat.y) == (165.0, 110.0)
}
