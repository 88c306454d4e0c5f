// A day's timetable, which start is next in it, and when that's due. Only claims use this file.
import ../day { Day }
import ../outline { Start }
import ../timetable { Slot, gone_slots, is_soonest, lists_every_start, may_go }

// Whether these are the day's starts, with each waiting one as early as the rules allow.
pub spec fn is_timetable(slots: [Slot], day: Day) -> Bool {
  lists_every_start(slots, day.order.gone, day.order.races)
    and every at in day.order.gone.size..slots.size {
      is_soonest(slots[at].start, slots[at].gun, slots[..at], day.hold, day.winds, day.rest)
    }
}

// The position of the race that has the next start.
pub spec fn next_race(day: Day) -> Size? {
  day.order.races.find_where(race => race.starts.size > 0)
}

pub spec fn next_start(day: Day) -> Start? { day.order.races[try next_race(day)].starts[0] }

pub spec fn is_next(day: Day, slot: Slot) -> Bool {
  position = next_race(day) else return false
  day.order.races[position].number == slot.race and next_start(day) == slot.start
}

// Whether the next start's time has come by this minute.
pub spec fn is_due(day: Day, minute: Int) -> Bool {
  opaque
  next_start(day) is some(start)
    and may_go(start, minute, gone_slots(day.order.gone), day.hold, day.winds, day.rest)
}

// Whether the next start could go at this minute, if it had no hold and no extra wait.
pub spec fn is_ready(day: Day, minute: Int) -> Bool {
  opaque
  next_start(day) is some(next)
    and may_go(next, minute + next.gap, gone_slots(day.order.gone), minute, day.winds, day.rest)
}
