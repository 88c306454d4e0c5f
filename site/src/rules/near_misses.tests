import ./course { Mark }
import ./fleets { Boats, Fleet }
import ./meetings { find_warnings, warnings_left }
import ./outline { Entry, Laps, Outcome, Start }
import ./wind { Wind }

test "a miss is near from 1 second to 60, and is past after its own minute" {
  ahead = Rounding { entry: 1, fleet: :skiffs, is_gone: true, mark: :wing, from: 500, until: 599 }
  (gap, now, is_left) =
    each((0, 0, false), (1, 0, true), (60, 0, true), (61, 0, false), (1, 10, true), (60, 11, false))
  arriving = Rounding { ..ahead, entry: 2, fleet: :lasers, from: 599 + gap, until: 800 }
  expect (miss_left(ahead, arriving, now) == NearMiss { arriving, ahead }) == is_left
  expect miss_left(arriving, ahead, now) == miss_left(ahead, arriving, now)
}

type Delay = Int where 0 <= it <= 20

data Trip { fleet: Fleet, laps: Laps, is_gone: Bool, outcome: Outcome? }

fn Trip.slot(self, id: Int, gun: Int) -> Slot {
  outcome = if @is_gone { @outcome } else { none }
  start = Start { id: 0, entries: [Entry { id, fleet: @fleet, laps: @laps, outcome }] }
  Slot { race: 1, start, gun, is_gone: @is_gone }
}

fn Trip.has_ended(self) -> Bool {
  @is_gone and @outcome is some(:finished(_)) | some(:abandoned(_))
}

// Sails a second at a time, and notes when these boats come to the mark on each lap.
fn times_at(mark: Mark, slot: Slot, boats: Boats, winds: Winds) -> List<Int> {
  entry = slot.start.entries[0]
  var times = List<Int>(), second = slot.gun * 60, steps = 0
  while times.size < entry.laps {
    steps += entry.fleet.speed(winds.at(second / 60)) * boats.tenths
    second += 1
    if steps >= (times.size * 12 + mark.cables_from_line) * 36_000 { times.push(second) }
  }

  times
}

// The seconds at which watchers at the marks would note a meeting, and a near miss.
fn sightings(a: Slot, b: Slot, winds: Winds) -> (List<Int>, List<Int>) {
  var meetings = List<Int>(), misses = List<Int>()
  for (arriving, other) in [(a, b), (b, a)] {
    for mark in Mark.all {
      (firsts, lasts) =
        (times_at(mark, other, :leaders, winds), times_at(mark, other, :tail, winds))
      for second in times_at(mark, arriving, :leaders, winds) {
        for lap, last in lasts {
          if firsts[lap] <= second <= last { meetings.push(second) }
          if last < second <= last + 60 { misses.push(second) }
        }
      }
    }
  }

  (meetings, misses)
}

test "at each minute, the sentences are about what the watchers have yet to see" (
  first: Trip,
  second: Trip,
  delay: Delay,
  wind: Wind,
  shift: (Wind, Delay),
) {
  set_time_limit(120s)
  var winds = Winds(wind)
  winds.shift(shift.0, shift.1)
  slots = [first.slot(1, 0), second.slot(2, delay)]
  (meetings, misses) = if first.has_ended() or second.has_ended() {
    (List<Int>(), List<Int>())
  } else {
    sightings(slots[0], slots[1], winds)
  }

  warnings = find_warnings(slots, winds)

  for now in 0..=slots[0].finish(winds) {
    from = if first.is_gone and second.is_gone { now } else { 0 }
    left = meetings.filter(it => it / 60 >= from)
    told = warnings_left(warnings, now).flat_map(it => it.meetings()).map(it => it.second())
    expect Set.of(told) == Set.of(left) and told.first() == left.min()

    found = find_near_misses(slots, winds, now).map(it => it.second())
    if left.is_empty() and misses.filter(it => it / 60 >= from).min() is some(soonest) {
      expect found == [soonest]
    } else {
      expect found.is_empty()
    }
  }
}
