// The course from above, with each fleet where it's expected to be.
import ../desk/desk
import ../rules/course { Mark }
import ../rules/fleets { Fleet }
import ./positions { boat_at, boats_of, lap_points }

pub view CourseMap(second: Int, crowded: [Mark]) {
  <svg viewBox="20 0 360 340" role="img" aria-label="The course, with the fleets on it">
    <g class="breeze">
      <text x="70" y="28">"{desk.day.winds.at(second / 60).label} wind"</text>
      <path d="M50 38v26m-6-8 6 8 6-8M70 38v36m-6-8 6 8 6-8M90 38v26m-6-8 6 8 6-8"/>
    </g>
    <polyline class="track" points={lap_points()}/>
    <path class="start-line" d="M215 210h90"/>
    <path class="committee" d="M312 194q9 10 7 30h-14q-2-20 7-30z"/>
    <text x="345" y="216">"line"</text>
    for mark in Mark.all { <Buoy mark={mark} is_crowded={crowded.has(mark)}/> }
    for fleet in Fleet.all { <FleetBoats fleet={fleet} second={second}/> }
  </svg>
}

view Buoy(mark: Mark, is_crowded: Bool) {
  place = boat_at(F64(mark.cables_from_line))

  <g class="mark" class.crowded={is_crowded} transform="translate({place.x} {place.y})">
    <circle class="zone" r="28"/>
    <circle class="buoy" r="6"/>
    <text y={if mark == :windward { -34 } else { 44 }}>
      {mark.name}
    </text>
  </g>
}

// Boats are nudged to either side of the track, so that one doesn't hide another.
view FleetBoats(fleet: Fleet, second: Int) {
  <g class="boats {fleet.name}">
    for at, boat in boats_of(fleet, desk.slots, second, desk.day.winds) key at {
      nudge = ((at * 2 + Int(fleet)) % 5 - 2) * 6
      <g transform="translate({boat.x.to_fixed(1)} {boat.y.to_fixed(1)}) rotate({boat.heading.round()})">
        <path d="M{nudge} -10q6 8 4 19h-8q-2-11 4-19z"/>
      </g>
    }
  </g>
}
