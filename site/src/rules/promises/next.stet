// A day's timetable, which start is next in it, and when that's due. Only claims use this file.
import ../day { Day }
import ../outline { Place, Race, Start, has_place }
import ../timetable {
  Slot, gone_slots, has_finished, is_soonest, lists_every_start, may_go, numbered_starts,
}
import ./moves { waiting_start }
import ./soundness { id_count, uses_in_races }

// Whether these are the day's starts, with each waiting one as early as the rules allow.
pub spec fn is_timetable(slots: [Slot], day: Day) -> Bool {
  lists_every_start(slots, day.order.gone, day.order.races)
    and every at in day.order.gone.size..slots.size {
      is_soonest(slots[at].start, slots[at].gun, slots[..at], day.hold, day.winds, day.rest)
    }
}

// The position of the race that has the next start.
pub spec fn next_race(day: Day) -> Size? {
  day.order.races.find_where(race => race.starts.size > 0)
}

pub spec fn next_start(day: Day) -> Start? { day.order.races[try next_race(day)].starts[0] }

pub spec fn is_next(day: Day, slot: Slot) -> Bool {
  position = next_race(day) else return false
  day.order.races[position].number == slot.race and next_start(day) == slot.start
}

// Whether the next start's time has come by this minute.
pub spec fn is_due(day: Day, minute: Int) -> Bool {
  opaque
  next_start(day) is some(start)
    and may_go(start, minute, gone_slots(day.order.gone), day.hold, day.winds, day.rest)
}

pub proof fn first_start_is_first(races: [Race]) {
  claim races.flat_map(numbered_starts).first()
    == match races.find_where(race => race.starts.size > 0) {
      some(position) => some((races[position].number, races[position].starts[0]))
      none => none
    }

  if races.size > 0 { first_start_is_first(races[..races.size - 1]) }
}

// Ids are unique, so the next start's id finds that start, and none that has gone.
pub proof fn next_is_waiting(day: Day) {
  claim if next_race(day) is some(race) and next_start(day) is some(next) {
    waiting_start(day.order, next.id) == Place { race, start: 0 }
  }

  if next_race(day) is some(race) and next_start(day) is some(next) {
    prove has_place(day.order.races, Place { race, start: 0 })
    prove id_count(day.order, next.id) <= 1 <= uses_in_races(day.order.races, next.id)
  }
}

// Whether the next start could go at this minute, if it had no hold and no extra wait.
pub spec fn is_ready(day: Day, minute: Int) -> Bool {
  opaque
  next_start(day) is some(next)
    and may_go(next, minute + next.gap, gone_slots(day.order.gone), minute, day.winds, day.rest)
}

pub proof fn due_when_ready(day: Day) {
  claim if next_start(day) is some(next) {
    every minute: Int {
      is_due(day, minute) == (minute >= day.hold and is_ready(day, minute - next.gap))
    }
  }
}

pub proof fn stays_ready(day: Day, from: Int, until: Int) {
  require from <= until
  claim if is_ready(day, from) { is_ready(day, until) }

  prove every slot in gone_slots(day.order.gone), entry in slot.start.entries {
    if has_finished(entry, slot.gun, from - day.rest, day.winds) {
      has_finished(entry, slot.gun, until - day.rest, day.winds)
    }
  }
}
