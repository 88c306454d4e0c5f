// What it is for the next gun to keep its five minutes' notice. Only claims use this file.
import ../clock { Instant, is_too_soon, last_minute }
import ../day { Day }
import ../fleets { Fleet }
import ./next { is_due, next_start }

// Five full minutes from now, taken up to a whole minute.
pub spec fn notice_end(instant: Instant) -> Int {
  (instant.minute * 60 + instant.second + 300 + 59) / 60
}

// Whether each fleet at the next gun has five minutes' notice, or all that it had before.
pub spec fn gives_notice(before: Day, after: Day, instant: Instant) -> Bool {
  opaque
  next = next_start(after) else return true
  every entry in next.entries, minute: Int {
    if is_due(after, minute) and is_too_soon(minute, instant) {
      next_start(before) is some(was)
        and was.entries.any(it => it.fleet == entry.fleet)
        and (is_due(before, minute) or minute >= last_minute)
    }
  }
}

// Whether no fleet can now be started within five minutes, unless it already could at that minute.
pub spec fn cuts_no_notice(before: Day, after: Day, instant: Instant) -> Bool {
  opaque
  next = next_start(after) else return true
  every entry in next.entries, minute: Int {
    if is_due(after, minute) and is_too_soon(minute, instant) {
      was_expecting(entry.fleet, minute, before)
    }
  }
}

spec fn was_expecting(fleet: Fleet, minute: Int, day: Day) -> Bool {
  next_start(day) is some(next)
    and next.entries.any(it => it.fleet == fleet)
    and is_due(day, minute)
}

// Whether the day is the earlier one again, with its next gun held just as long as its notice
// needs.
pub spec fn is_held_for_notice(before: Day, earlier: Day, after: Day, instant: Instant) -> Bool {
  opaque
  after.order == earlier.order
    and after.winds == earlier.winds
    and after.rest == earlier.rest
    and earlier.hold <= after.hold <= max(earlier.hold, notice_end(instant))
    and if next_start(earlier) is some(next) {
      every minute: Int {
        has_notice = not is_too_soon(minute, instant)
          or every entry in next.entries { was_expecting(entry.fleet, minute, before) }
        is_due(after, minute) == (is_due(earlier, minute) and has_notice)
      }
    }
}
