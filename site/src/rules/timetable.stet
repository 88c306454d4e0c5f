// Gives each start its gun. Waiting starts store no times, so theirs can never be out of date.
import ./clock { Minute }
import ./fleets { Fleet }
import ./outline { Entry, Gone, Race, Start }
import ./sailing { Passage, sailed, sails_onward }
import ./wind { Winds }

pub const interval_minutes = 5
pub const rest_minutes = 10

// A start, with the time of its gun.
pub data Slot { race: Int, start: Start, gun: Int, is_gone: Bool }

pub fn Slot.passage(self, entry: Entry) -> Passage { Passage { fleet: entry.fleet, gun: @gun } }

// A fleet has finished when its last boat has sailed every lap, of 12 cables each.
pub spec fn has_finished(entry: Entry, gun: Int, minute: Int, winds: Winds) -> Bool {
  sailed(entry.fleet, :tail, gun, minute * 60, winds) >= entry.laps * 12 * 36_000
}

// Returns the first minute by which the fleet has finished.
pub fn Slot.finish_of(self, entry: Entry, winds: Winds) -> Int {
  claim result > @gun
  claim every minute: Int {
    has_finished(entry, @gun, minute, winds) == (minute >= result)
  }

  @passage(entry).lap_end(:tail, entry.laps, winds)
}

pub fn Slot.finish(self, winds: Winds) -> Int {
  @start.entries.map(entry => @finish_of(entry, winds)).max() else @gun
}

// Returns the minute by which a fleet has finished, and rested from, all of these starts.
pub fn rested_at(slots: [Slot], fleet: Fleet, winds: Winds) -> Int {
  claim every minute: Int {
    (minute >= result)
      == (minute >= 0 and every slot in slots { is_rested(fleet, minute, slot, winds) })
  }

  var rested = 0
  for slot in slots {
    for entry in slot.start.entries {
      if entry.fleet == fleet {
        rested = max(rested, slot.finish_of(entry, winds) + rest_minutes)
      }
    }
  }

  rested
}

// Whether a fleet has had ten minutes, by this minute, since it finished what it began in `slot`.
pub spec fn is_rested(fleet: Fleet, minute: Int, slot: Slot, winds: Winds) -> Bool {
  every entry in slot.start.entries {
    entry.fleet != fleet or has_finished(entry, slot.gun, minute - 10, winds)
  }
}

// Whether a start that's fired at `gun` leaves room after an earlier one.
pub spec fn leaves_room(start: Start, gun: Int, earlier: Slot, winds: Winds) -> Bool {
  every entry in start.entries { is_rested(entry.fleet, gun, earlier, winds) }
}

fn earliest_gun(start: Start, before: [Slot], hold: Minute, winds: Winds) -> Int {
  claim result >= hold
  claim if before.last() is some(previous) { result >= previous.gun + 5 }
  claim every slot in before { leaves_room(start, result, slot, winds) }

  previous = before.last() else return hold
  var ready = previous.gun + interval_minutes
  for done, entry in start.entries {
    invariant ready >= previous.gun + 5
    invariant every minute: Int {
      if minute >= ready {
        every it in start.entries[..done], slot in before {
          is_rested(it.fleet, minute, slot, winds)
        }
      }
    }

    ready = max(ready, rested_at(before, entry.fleet, winds))
  }

  max(ready + start.gap, hold)
}

// Lists every start in the order of its gun. No waiting start goes before `hold`.
pub fn schedule(gone: [Gone], races: [Race], hold: Minute, winds: Winds) -> List<Slot> {
  claim result.map(slot => slot.start)
    == gone.map(it => it.start) + races.flat_map(race => race.starts)
  claim every at in 0..gone.size { result[at].gun == gone[at].gun and result[at].is_gone }
  claim every at in gone.size..result.size { is_well_timed(result, at, hold, winds) }

  var slots = gone.map(it => Slot { race: it.race, start: it.start, gun: it.gun, is_gone: true })
  for done, race in races {
    spec starts_before = gone.map(it => it.start) + races[..done].flat_map(it => it.starts)

    for placed, start in race.starts {
      invariant slots.map(slot => slot.start) == starts_before + race.starts[..placed]

      gun = earliest_gun(start, slots, hold, winds)
      slots.push(Slot { race: race.number, start, gun, is_gone: false })
    }
  }

  slots
}

pub spec fn is_well_timed(slots: [Slot], at: Int, hold: Int, winds: Winds) -> Bool {
  slot = slots[at]
  slot.gun >= hold
    and (at == 0 or slot.gun >= slots[at - 1].gun + 5)
    and every earlier in 0..at { leaves_room(slot.start, slot.gun, slots[earlier], winds) }
}

// Returns the fleet whose rest this start is waiting for, if that's what sets its time.
pub fn resting_fleet(slots: [Slot], at: Size, winds: Winds) -> Fleet? {
  slot = slots[at]
  ready = slot.gun - slot.start.gap
  if at == 0 or slot.is_gone or ready == slots[at - 1].gun + interval_minutes { return none }
  slot.start.fleets().first_where(fleet => rested_at(slots[..at], fleet, winds) == ready)
}
