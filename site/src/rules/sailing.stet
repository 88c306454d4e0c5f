// Dead reckoning: when a fleet gets to a place, and where it is at a time.
import ./course { lap_cables }
import ./fleets { Boats, Fleet }
import ./wind { Wind, Winds }

// A step is the distance sailed in a second at a hundredth of a knot, which keeps sums exact.
pub const steps_per_cable = 36_000

// A fleet that leaves the line at `gun`, in minutes since midnight.
pub data Passage { fleet: Fleet, gun: Int }

fn Passage.steps_per_second(self, boats: Boats, wind: Wind) -> Int {
  @fleet.speed(wind) * boats.tenths
}

// Returns the first second of the day by which these boats have sailed that far.
pub fn Passage.arrival(self, boats: Boats, cables: Int, winds: Winds) -> Int {
  // However the wind shifts, no boat is expected sooner than a fresh wind could bring it.
  spec fastest = @steps_per_second(boats, :fresh)
  claim if cables > 0 { (result - @gun * 60) * fastest >= cables * steps_per_cable }

  var second = @gun * 60, steps_left = cables * steps_per_cable, wind = winds.first
  for shift in winds.shifts {
    invariant if cables > 0 { steps_left > 0 }
    invariant (second - @gun * 60) * fastest >= cables * steps_per_cable - steps_left

    seconds = max(shift.at * 60 - second, 0)
    steps = seconds * @steps_per_second(boats, wind)
    if steps >= steps_left { break }
    steps_left -= steps
    second += seconds
    wind = shift.wind
  }

  second + steps_left.ceil_div(@steps_per_second(boats, wind))
}

// Returns the first whole minute by which these boats have sailed that many laps.
pub fn Passage.lap_end(self, boats: Boats, laps: Int, winds: Winds) -> Int {
  @arrival(boats, laps * lap_cables, winds).ceil_div(60)
}

// Returns how far these boats would have sailed by that second of the day, if they never finished.
pub fn Passage.steps_sailed(self, boats: Boats, until: Int, winds: Winds) -> Int {
  var second = @gun * 60, steps = 0, wind = winds.first
  for shift in winds.shifts {
    seconds = max(min(shift.at * 60, until) - second, 0)
    steps += seconds * @steps_per_second(boats, wind)
    second += seconds
    wind = shift.wind
  }

  steps + max(until - second, 0) * @steps_per_second(boats, wind)
}
