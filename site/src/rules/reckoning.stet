// Dead reckoning: when a fleet gets to a place, and where it is at a time.
import ./course { lap_cables }
import ./fleets { Boats, Fleet }
import ./wind { Wind, Winds }

part proofs/reckoning

// A step is the distance sailed in a second at a hundredth of a knot, which keeps sums exact.
pub const steps_per_cable = 36_000

// A fleet that leaves the line at `gun`, in minutes since midnight.
pub data Departure { fleet: Fleet, gun: Int }

fn Departure.steps_per_second(self, boats: Boats, wind: Wind) -> Int {
  @fleet.speed(wind) * boats.tenths
}

// What the claims mean by distance: each second since the gun, at the speed that its wind gives.
// The last boats are a tenth slower than the leaders.
pub spec fn sailed(fleet: Fleet, boats: Boats, gun: Int, until: Int, winds: Winds) -> Int {
  decreases until - gun * 60

  if until <= gun * 60 { return 0 }
  sailed(fleet, boats, gun, until - 1, winds) + pace(fleet, boats, winds.during(until - 1))
}

spec fn pace(fleet: Fleet, boats: Boats, wind: Wind) -> Int {
  speed = match wind {
    :light => fleet.light
    :medium => fleet.medium
    :fresh => fleet.fresh
  }

  if boats == :leaders { speed * 10 } else { speed * 9 }
}

// Whether this is the second at which the boats complete that distance.
pub spec fn Departure.arrives(self, boats: Boats, cables: Int, second: Int, winds: Winds) -> Bool {
  sailed(@fleet, boats, @gun, second - 1, winds) < cables * 36_000
    and cables * 36_000 <= sailed(@fleet, boats, @gun, second, winds)
}

// Returns the first second of the day by which these boats have sailed that far.
pub fn Departure.arrival(self, boats: Boats, cables: Int, winds: Winds) -> Int {
  claim if cables > 0 { @arrives(boats, cables, result, winds) }

  // However the wind shifts, no boat is expected sooner than a fresh wind could bring it.
  spec fastest = @steps_per_second(boats, :fresh)
  claim if cables > 0 { (result - @gun * 60) * fastest >= cables * steps_per_cable }

  var second = @gun * 60, steps_left = cables * steps_per_cable, wind = winds.first
  spec var passed = 0
  for done, shift in winds.shifts {
    invariant second >= @gun * 60
    invariant wind == if done == 0 { winds.first } else { winds.shifts[done - 1].wind }
    invariant done == 0 or winds.shifts[done - 1].at * 60 <= second
    invariant sailed(@fleet, boats, @gun, second, winds) == cables * steps_per_cable - steps_left
    invariant passed == done
    invariant if cables > 0 { steps_left > 0 }
    invariant (second - @gun * 60) * fastest >= cables * steps_per_cable - steps_left

    seconds = max(shift.at * 60 - second, 0)
    steps = seconds * @steps_per_second(boats, wind)
    if steps >= steps_left { break }
    proof sails_steadily(self, boats, second, seconds, done, winds)
    spec passed += 1
    steps_left -= steps
    second += seconds
    wind = shift.wind
  }

  last_stretch = steps_left.ceil_div(@steps_per_second(boats, wind))
  proof if cables > 0 {
    sails_steadily(self, boats, second, last_stretch - 1, passed, winds)
    sails_steadily(self, boats, second, last_stretch, passed, winds)
  }

  second + last_stretch
}

// Returns the first whole minute by which these boats have sailed that many laps.
pub fn Departure.lap_end(self, boats: Boats, laps: Int, winds: Winds) -> Int {
  claim if laps > 0 {
    every minute: Int {
      (minute >= result) == (sailed(@fleet, boats, @gun, minute * 60, winds) >= laps * 12 * 36_000)
    }
  }

  second = @arrival(boats, laps * lap_cables, winds)
  prove every minute: Int {
    if laps > 0 {
      (minute * 60 >= second)
        == (sailed(@fleet, boats, @gun, minute * 60, winds) >= laps * 12 * 36_000)
    }
  } by {
    sails_onward(@fleet, boats, @gun, second, minute * 60, winds)
    sails_onward(@fleet, boats, @gun, minute * 60, second - 1, winds)
  }

  second.ceil_div(60)
}

// Returns how far these boats would have sailed by that second of the day, if they never finished.
pub fn Departure.steps_sailed(self, boats: Boats, until: Int, winds: Winds) -> Int {
  var second = @gun * 60, steps = 0, wind = winds.first
  for shift in winds.shifts {
    seconds = max(min(shift.at * 60, until) - second, 0)
    steps += seconds * @steps_per_second(boats, wind)
    second += seconds
    wind = shift.wind
  }

  steps + max(until - second, 0) * @steps_per_second(boats, wind)
}
