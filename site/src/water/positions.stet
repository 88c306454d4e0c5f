// Where the boats are on the map at a given second.
import ../rules/course { Mark, lap_cables }
import ../rules/fleets { Fleet }
import ../rules/outline { Entry }
import ../rules/reckoning { steps_per_cable }
import ../rules/timetable { Rest, Slot }
import ../rules/wind { Winds }

const boats_per_fleet = 5

// `heading` is in degrees clockwise from straight upwind.
pub data Boat { x: F64, y: F64, heading: F64 }

data Waypoint { cables: F64, x: F64, y: F64 }

// One lap in the map's units, with a tack halfway up each beat.
const lap = [
  Waypoint { cables: 0.0, x: 250.0, y: 210.0 },
  Waypoint { cables: 2.0, x: 330.0, y: 130.0 },
  Waypoint { cables: 4.0, x: 250.0, y: 50.0 },
  Waypoint { cables: 7.0, x: 80.0, y: 170.0 },
  Waypoint { cables: 10.0, x: 250.0, y: 290.0 },
  Waypoint { cables: 11.0, x: 290.0, y: 250.0 },
  Waypoint { cables: 12.0, x: 250.0, y: 210.0 },
]

pub fn lap_points() -> Text { lap.map(point => "{point.x},{point.y}").join(" ") }

pub fn boat_at(cables: F64) -> Boat {
  along = cables - (cables / F64(lap_cables)).floor() * F64(lap_cables)
  leg = lap[1..lap.size - 1].count(point => point.cables <= along)
  (from, to) = (lap[leg], lap[leg + 1])
  (across, down) = (to.x - from.x, to.y - from.y)
  share = (along - from.cables) / (to.cables - from.cables)
  Boat {
    x: from.x + across * share,
    y: from.y + down * share,
    heading: across.atan2(-down).to_degrees(),
  }
}

// A fleet's latest race, and how far into it the fleet is.
data Progress { slot: Slot, entry: Entry, leaders: F64, tail: F64 }

fn Progress.length(self) -> F64 { F64(@entry.laps * lap_cables) }

fn Progress.is_over(self, second: Int, winds: Winds) -> Bool {
  if @entry.outcome is none {
    @tail >= @length()
  } else {
    second >= @slot.finish_of(@entry, winds) * 60
  }
}

fn progress_of(fleet: Fleet, slots: [Slot], second: Int, winds: Winds) -> Progress? {
  slot = try slots.last_where(it => it.gun * 60 <= second and it.start.fleets().has(fleet))
  entry = try slot.start.entries.first_where(it => it.fleet == fleet)
  departure = slot.departure(entry)
  leaders = F64(departure.steps_sailed(:leaders, second, winds)) / F64(steps_per_cable)
  tail = F64(departure.steps_sailed(:tail, second, winds)) / F64(steps_per_cable)
  Progress { slot, entry, leaders, tail }
}

// A few boats stand for the fleet, evenly spread from its tail to its leaders.
pub fn boats_of(fleet: Fleet, slots: [Slot], second: Int, winds: Winds) -> List<Boat> {
  progress = progress_of(fleet, slots, second, winds) else return []
  if progress.is_over(second, winds) { return [] }

  // A fleet that's later than reckoned has a last boat still to cross the line.
  if progress.tail >= progress.length() { return [boat_at(progress.length() - 0.25)] }

  spacing = (progress.leaders - progress.tail) / F64(boats_per_fleet - 1)
  distances = List.filled_by(boats_per_fleet, at => progress.tail + spacing * F64(at))
  distances.filter(cables => cables < progress.length()).map(boat_at)
}

// Says what a fleet is doing, going by its leaders.
pub fn whereabouts(fleet: Fleet, slots: [Slot], second: Int, winds: Winds, rest: Rest) -> Text {
  progress = progress_of(fleet, slots, second, winds) else return "not started"
  if progress.is_over(second, winds) {
    rested = progress.slot.finish_of(progress.entry, winds) + rest
    return if second < rested * 60 { "resting" } else { "rested" }
  }

  if progress.leaders >= progress.length() { return "finishing" }

  cables = progress.leaders.floor().to_int() else panic("a course is short")
  mark = Mark.all.first_where(it => it.cables_from_line > cables % lap_cables)
  "lap {cables / lap_cables + 1}, to {mark?.name else "the line"}"
}
