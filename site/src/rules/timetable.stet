// Gives each start its gun. Waiting starts store no times, so theirs can never be out of date.
import ./clock { ExtendedMinute }
import ./fleets { Fleet }
import ./outline { Entry, Gone, Race, Start }
import ./reckoning { Departure, sailed }
import ./wind { Winds }

// The least time between one start and the next.
pub const interval_minutes = 5

// How many minutes a fleet rests between its finish and its next start.
pub type Rest = Int where it is 5 | 10 | 15 | 20 | 30

pub const rest_lengths: List<Rest> = [5, 10, 15, 20, 30]
pub const shortest_rest: Rest = 5
pub const usual_rest: Rest = 10

// A start, with the time of its gun.
pub data Slot { race: Int, start: Start, gun: Int, is_gone: Bool }

pub fn Slot.departure(self, entry: Entry) -> Departure {
  Departure { fleet: entry.fleet, gun: @gun }
}

// Whether the fleet's last boat is reckoned to have sailed every lap, of 12 cables each.
pub spec fn is_round(entry: Entry, gun: Int, minute: Int, winds: Winds) -> Bool {
  sailed(entry.fleet, :tail, gun, minute * 60, winds) >= entry.laps * 12 * 36_000
}

// A fleet has finished at the time that was recorded. Without one, that's when its last boat is
// round, and any time that Still racing gave it is up.
pub spec fn has_finished(entry: Entry, gun: Int, minute: Int, winds: Winds) -> Bool {
  match entry.outcome {
    some(:finished(at)) | some(:abandoned(at)) => minute >= at
    some(:still_racing(until)) => is_round(entry, gun, minute, winds) and minute >= until
    none => is_round(entry, gun, minute, winds)
  }
}

// Returns the first minute by which the fleet has finished.
pub fn finish_after(entry: Entry, gun: Int, winds: Winds) -> Int {
  claim if entry.ended_at() is some(at) { result == at } else { result > gun }
  claim every minute: Int {
    has_finished(entry, gun, minute, winds) == (minute >= result)
  }

  if entry.ended_at() is some(at) { return at }
  reckoned = Departure { fleet: entry.fleet, gun }.lap_end(:tail, entry.laps, winds)
  if entry.outcome is some(:still_racing(until)) { max(reckoned, until) } else { reckoned }
}

pub fn Slot.finish_of(self, entry: Entry, winds: Winds) -> Int {
  claim if entry.ended_at() is some(at) { result == at } else { result > @gun }
  claim every minute: Int {
    has_finished(entry, @gun, minute, winds) == (minute >= result)
  }

  finish_after(entry, @gun, winds)
}

pub fn Slot.finish(self, winds: Winds) -> Int {
  @start.entries.map(entry => @finish_of(entry, winds)).max() else @gun
}

// Returns the minute by which a fleet has finished, and rested from, all of these starts.
pub fn rested_at(slots: [Slot], fleet: Fleet, winds: Winds, rest: Rest) -> Int {
  claim every minute: Int {
    (minute >= result)
      == (minute >= 0 and every slot in slots { is_rested(fleet, minute, slot, winds, rest) })
  }

  var rested = 0
  for slot in slots {
    for entry in slot.start.entries {
      if entry.fleet == fleet { rested = max(rested, slot.finish_of(entry, winds) + rest) }
    }
  }

  rested
}

// Whether a fleet has had its rest, by this minute, since it finished what it began in `slot`.
pub spec fn is_rested(fleet: Fleet, minute: Int, slot: Slot, winds: Winds, rest: Rest) -> Bool {
  every entry in slot.start.entries {
    entry.fleet != fleet or has_finished(entry, slot.gun, minute - rest, winds)
  }
}

// Whether a start that's fired at `gun` leaves room after an earlier one.
pub spec fn leaves_room(start: Start, gun: Int, earlier: Slot, winds: Winds, rest: Rest) -> Bool {
  every entry in start.entries { is_rested(entry.fleet, gun, earlier, winds, rest) }
}

// Whether a start may go at this minute, after those that are before it. Its extra wait comes on
// top of the five minutes between starts, and of its fleets' rest.
pub spec fn may_go(
  start: Start,
  minute: Int,
  before: [Slot],
  hold: Int,
  winds: Winds,
  rest: Rest,
) -> Bool {
  ready = minute - start.gap
  minute >= hold
    and (before.is_empty() or ready >= before[before.size - 1].gun + 5)
    and every slot in before { leaves_room(start, ready, slot, winds, rest) }
}

fn earliest_gun(
  start: Start,
  before: [Slot],
  hold: ExtendedMinute,
  winds: Winds,
  rest: Rest,
) -> Int {
  claim result >= hold
  claim if before.last() is some(previous) { result >= previous.gun + 5 }
  claim every slot in before { leaves_room(start, result, slot, winds, rest) }
  claim if before.all(slot => slot.gun >= 0) {
    is_soonest(start, result, before, hold, winds, rest)
  }

  previous = before.last() else return hold
  var ready = previous.gun + interval_minutes
  for done, entry in start.entries {
    invariant every minute: Int {
      if minute >= ready {
        every it in start.entries[..done], slot in before {
          is_rested(it.fleet, minute, slot, winds, rest)
        }
      }
    }

    ready = max(ready, rested_at(before, entry.fleet, winds, rest))
  }

  max(ready + start.gap, hold)
}

pub spec fn is_soonest(
  start: Start,
  gun: Int,
  before: [Slot],
  hold: Int,
  winds: Winds,
  rest: Rest,
) -> Bool {
  opaque
  every minute: Int {
    may_go(start, minute, before, hold, winds, rest) == (minute >= gun)
  }
}

// Lists every start in the order of its gun. No waiting start goes before `hold`.
pub fn schedule(
  gone: [Gone],
  races: [Race],
  hold: ExtendedMinute,
  winds: Winds,
  rest: Rest,
) -> List<Slot> {
  claim lists_every_start(result, gone, races)
  claim every at in gone.size..result.size { is_well_timed(result, at, hold, winds, rest) }
  claim every at in gone.size..result.size {
    is_soonest(result[at].start, result[at].gun, result[..at], hold, winds, rest)
  }

  var slots = gone.map(it => Slot { race: it.race, start: it.start, gun: it.gun, is_gone: true })
  for race in races {
    spec listed = slots.map(slot => (slot.race, slot.start))

    for placed, start in race.starts {
      invariant slots.map(slot => (slot.race, slot.start))
        == listed + numbered_starts(race)[..placed]

      gun = earliest_gun(start, slots, hold, winds, rest)
      slots.push(Slot { race: race.number, start, gun, is_gone: false })
    }
  }

  slots
}

pub spec fn gone_slots(gone: [Gone]) -> [Slot] {
  gone.map(it => Slot { race: it.race, start: it.start, gun: it.gun, is_gone: true })
}

pub spec fn numbered_starts(race: Race) -> List<(Int, Start)> {
  race.starts.map(start => (race.number, start))
}

// Whether each start has one slot, with its race. The gone ones come first, at their recorded
// times.
pub spec fn lists_every_start(slots: [Slot], gone: [Gone], races: [Race]) -> Bool {
  slots.map(slot => (slot.race, slot.start))
      == gone.map(it => (it.race, it.start)) + races.flat_map(numbered_starts)
    and (every at, slot in slots { slot.is_gone == (at < gone.size) })
    and every at, it in gone { slots[at].gun == it.gun }
}

pub spec fn is_well_timed(slots: [Slot], at: Int, hold: Int, winds: Winds, rest: Rest) -> Bool {
  slot = slots[at]
  slot.gun >= hold and (at == 0 or slot.gun >= slots[at - 1].gun + 5) and every earlier in 0..at {
    leaves_room(slot.start, slot.gun, slots[earlier], winds, rest)
  }
}

// Returns the fleet whose rest this start is waiting for, if that's what sets its time.
pub fn resting_fleet(slots: [Slot], at: Size, winds: Winds, rest: Rest) -> Fleet? {
  slot = slots[at]
  ready = slot.gun - slot.start.gap
  if at == 0 or slot.is_gone or ready == slots[at - 1].gun + interval_minutes { return none }
  slot.start.fleets().first_where(fleet => rested_at(slots[..at], fleet, winds, rest) == ready)
}
