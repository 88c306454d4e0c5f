import ./outline { Laps, Start }
import ./wind { Wind }

fn slot_of(fleet: Fleet, laps: Laps, gun: Int) -> Slot {
  start = Start { id: 0, entries: [Entry { id: gun, fleet, laps }] }
  Slot { race: 1, start, gun, is_gone: false }
}

fn in_medium(slots: [Slot]) -> List<Warning> { find_warnings(slots, Winds(:medium)) }

test "Lasers catch the Optimists who started five minutes ahead" {
  // The Optimists are at the leeward mark from 20:00 to 22:14, which the Lasers have left by 18:54.
  // But the Lasers are at the wing mark from 13:45 to 14:44, and the Optimists get there at 14:00.
  [warning] = in_medium([slot_of(:optimists, 1, 0), slot_of(:lasers, 1, 5)]) else panic("not one")
  (arriving, amid) = (warning.first.arriving, warning.first.amid)
  expect (arriving.fleet, arriving.mark, arriving.from) == (Fleet.optimists, Mark.wing, 840)
  expect (amid.fleet, amid.from, amid.until) == (Fleet.lasers, 825, 884)
  expect warning.later.is_empty()
}

test "the same fleets stay apart if the Lasers start first" {
  expect in_medium([slot_of(:lasers, 1, 0), slot_of(:optimists, 1, 5)]).is_empty()
}

test "a fleet that's being lapped is met too" {
  // The Skiffs are at their second wing mark from 15:50 to 17:36, and the Toppers reach their first
  // at 16:40.
  expect in_medium([slot_of(:skiffs, 2, 0), slot_of(:toppers, 1, 5)])[0].first.second() == 1000
  expect in_medium([slot_of(:skiffs, 1, 0), slot_of(:toppers, 1, 5)]).is_empty()
}

// Returns the lap on which the fleet is strung out across this mark during that second, if it is.
fn lap_astride(slot: Slot, mark: Mark, second: Int, winds: Winds) -> Int? {
  entry = slot.start.entries[0]
  front = slot.departure(entry).steps_sailed(:leaders, second, winds)
  back = slot.departure(entry).steps_sailed(:tail, second - 1, winds)
  for lap in 0..entry.laps {
    if back < (lap * 12 + mark.cables_from_line) * 36_000 <= front { return lap }
  }

  none
}

type Delay = Int where 0 <= it <= 40

test "the meetings are those that a watcher at each mark would see" (
  first: (Fleet, Laps),
  second: (Fleet, Laps),
  delay: Delay,
  wind: Wind,
  shift: (Wind, Delay),
) {
  set_time_limit(120s)
  var winds = Winds(wind)
  winds.shift(shift.0, shift.1)
  (a, b) = (slot_of(first.0, first.1, 0), slot_of(second.0, second.1, delay))

  var seen = Map<(Mark, Int, Int), Int>()
  for watched in delay * 60..min(a.finish(winds), b.finish(winds)) * 60 {
    for mark in Mark.all {
      a_lap = lap_astride(a, mark, watched, winds) else continue
      b_lap = lap_astride(b, mark, watched, winds) else continue
      _ = seen.get_or_insert((mark, a_lap, b_lap), watched)
    }
  }

  found = find_warnings([a, b], winds).flat_map(warning => warning.meetings())
  expect found.map(meeting => meeting.second()) == seen.values()
}
