// Facts about the distance that `sailed` defines.
part of reckoning

// Between one shift and the next, distance is speed times time.
proof fn sails_steadily(
  departure: Departure,
  boats: Boats,
  from: Int,
  seconds: Int,
  passed: Int,
  winds: Winds,
) {
  require from >= departure.gun * 60, seconds >= 0, 0 <= passed <= winds.shifts.size
  require passed == 0 or winds.shifts[passed - 1].at * 60 <= from
  require seconds == 0
    or passed == winds.shifts.size
    or from + seconds <= winds.shifts[passed].at * 60
  decreases seconds

  spec wind = if passed == 0 { winds.first } else { winds.shifts[passed - 1].wind }
  claim sailed(departure.fleet, boats, departure.gun, from + seconds, winds)
    == sailed(departure.fleet, boats, departure.gun, from, winds)
      + seconds * pace(departure.fleet, boats, wind)

  if seconds > 0 {
    sails_steadily(departure, boats, from, seconds - 1, passed, winds)
  }
}

// No boat goes backward.
pub proof fn sails_onward(
  fleet: Fleet,
  boats: Boats,
  gun: Int,
  from: Int,
  until: Int,
  winds: Winds,
) {
  decreases until - from
  claim if from <= until {
    sailed(fleet, boats, gun, from, winds) <= sailed(fleet, boats, gun, until, winds)
  }

  if from < until { sails_onward(fleet, boats, gun, from, until - 1, winds) }
}

pub proof fn tail_is_behind(fleet: Fleet, gun: Int, until: Int, winds: Winds) {
  decreases until - gun * 60
  claim sailed(fleet, :tail, gun, until, winds) <= sailed(fleet, :leaders, gun, until, winds)

  if until > gun * 60 { tail_is_behind(fleet, gun, until - 1, winds) }
}
