const lasers = Departure { fleet: :lasers, gun: 780 }

test "a lap of 1.2 miles at 4.8 knots takes the leaders 15 minutes, and the tail 16:40" {
  steady = Winds(:medium)
  expect lasers.arrival(:leaders, 12, steady) == 795 * 60
  expect lasers.arrival(:tail, 12, steady) == 796 * 60 + 40
  expect lasers.lap_end(:tail, 1, steady) == 797
}

test "a lull slows only what is still to be sailed" {
  var dropping = Winds(:medium)
  dropping.shift(:light, 795)
  expect lasers.lap_end(:leaders, 1, dropping) == 795
  expect lasers.lap_end(:leaders, 2, dropping) == 815
}

test "a fleet has sailed nowhere before its gun" {
  expect lasers.steps_sailed(:leaders, 700 * 60, Winds(:fresh)) == 0
}

type Cables = Int where 1 <= it <= 36

test "reckoning agrees with sailing one second at a time" (
  fleet: Fleet,
  boats: Boats,
  gun: u8,
  cables: Cables,
  shifts: List<(u8, Wind)>,
) {
  var winds = Winds(:medium)
  for (at, wind) in shifts.sorted_by(shift => shift.0) { winds.shift(wind, at) }

  var second = Int(gun) * 60, steps = 0
  while steps < cables * 36_000 {
    blowing = winds.shifts.last_where(shift => shift.at * 60 <= second)?.wind else :medium
    steps += fleet.speed(blowing) * (if boats == :tail { 9 } else { 10 })
    second += 1
  }

  departure = Departure { fleet, gun }
  expect departure.arrival(boats, cables, winds) == second
  expect departure.steps_sailed(boats, second, winds) == steps
}
