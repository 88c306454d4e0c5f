// When midnight may refuse a change, and what it never lets through. Only claims use this file.
import ../clock { Instant, is_too_soon, last_minute }
import ../day { Change, Day }
import ../timetable { Slot }
import ./changes { is_changed, is_retimed }
import ./next { is_due, is_timetable }

// Whether too little of the day is left for notice, or a start would be pushed past its end.
pub spec fn would_pass_midnight(change: Change, day: Day, instant: Instant) -> Bool {
  opaque
  match change {
    :move(_) => is_too_soon(last_minute, instant)
    :amend(_) | :mark_ended(_, :resailed, _) =>
      is_too_soon(last_minute, instant) or would_overrun(change, day, instant)
    :postpone => is_too_soon(last_minute, instant)
      or not is_due(day, last_minute - 5)
      or would_overrun(change, day, instant)
    else => false
  }
}

spec fn would_overrun(change: Change, day: Day, instant: Instant) -> Bool {
  any after: Day {
    is_changed(change, day, after, instant)
      and is_retimed(change, day, after, instant)
      and ends_after_midnight(after)
  }
}

pub spec fn ends_after_midnight(day: Day) -> Bool {
  opaque
  any slots: List<Slot> {
    is_timetable(slots, day) and slots.last() is some(last) and last.gun > last_minute
  }
}

// Whether whatever she added or postponed has put no start after midnight. A resail answers for its
// start, and not for what the abandonment would do alone.
pub spec fn keeps_to_midnight(change: Change, before: Day, after: Day, instant: Instant) -> Bool {
  opaque
  match change {
    :amend(:add_fleet(_, _) | :add_race | :add_lap(_) | :widen_gap(_)) | :postpone =>
      has_no_newly_late_start(before, after)
    :mark_ended(asked, :resailed, minute) => any abandoned: Day {
      is_changed(:mark_ended(asked, :abandoned, minute), before, abandoned, instant)
        and is_retimed(:mark_ended(asked, :abandoned, minute), before, abandoned, instant)
        and has_no_newly_late_start(abandoned, after)
    }
    else => true
  }
}

// Whether each start that's after midnight was after it already.
pub spec fn has_no_newly_late_start(before: Day, after: Day) -> Bool {
  opaque
  any earlier: List<Slot>, slots: List<Slot> {
    is_timetable(earlier, before) and is_timetable(slots, after) and every slot in slots {
      slot.gun <= last_minute
        or any was in earlier { was.start.id == slot.start.id and was.gun > last_minute }
    }
  }
}
