// When each change to a day is allowed, and all that it does. Only claims use this file.
import ../clock { Instant, is_too_soon, last_minute }
import ../day { Change, Day }
import ../fleets { Fleet }
import ../order { Order }
import ../outline { Gone }
import ../timetable { Rest, Slot, has_finished, is_soonest, lists_every_start }
import ../wind { Winds, is_shifted }
import ./amendments { can_amend, has_more_laps, is_amended, is_fleet_added, takes_starts }
import ./moves { are_same_races, can_move, is_moved }
import ./next { is_due, is_next, is_ready, next_is_waiting, next_race, next_start }
import ./ends { can_end, can_extend, has_ended, is_ended, is_extended }
import ./record { is_short_of }
import ./soundness { sails_each_race_once }

// Five full minutes from now, taken up to a whole minute.
pub spec fn notice_end(instant: Instant) -> Int {
  (instant.minute * 60 + instant.second + 300 + 59) / 60
}

// These are the only grounds for refusing a change.
pub spec fn may_refuse(change: Change, day: Day, instant: Instant) -> Bool {
  not can_change(change, day, instant)
    or would_repeat_a_fleet(change, day)
    or would_pass_midnight(change, day, instant)
}

pub spec fn can_change(change: Change, day: Day, instant: Instant) -> Bool {
  opaque
  match change {
    :move(move) => can_move(move, day.order)
    :amend(amendment) => can_amend(amendment, day.order)
    :set_wind(_) | :set_rest(_) => true
    :postpone => next_start(day) is not none
    :bring_forward => can_bring_forward(day, instant)
    :shorten(entry) => can_shorten(day.order.gone, entry, instant.minute, day.winds)
    :mark_gone(asked, gun) => is_next(day, asked) and is_due(day, gun) and gun <= instant.minute
    :mark_ended(asked, ending, minute) => can_end(
      day.order.gone, asked, ending, minute, instant.minute,
    ) and (ending != :resailed or takes_starts(day.order, asked.race))
    :still_racing(entry) => can_extend(day.order.gone, entry, instant.minute, day.winds)
  }
}

// The entry whose recorded finish this change may correct.
pub spec fn corrected_by(change: Change) -> Int? {
  if change is :mark_ended(asked, :finished, _) { asked.entry.id } else { none }
}

// Whether the next start is over five minutes off, and only a hold or an extra wait keeps it there.
spec fn can_bring_forward(day: Day, instant: Instant) -> Bool {
  next = next_start(day) else return false
  not is_due(day, notice_end(instant))
    and if is_wait_in_the_way(day, instant) {
      next.gap >= 5
    } else {
      is_ready(day, day.hold - 1 - next.gap)
    }
}

// Whether the next start has an extra wait that would keep it back, even if it were held for less.
pub spec fn is_wait_in_the_way(day: Day, instant: Instant) -> Bool {
  next = next_start(day) else return false
  next.gap > 0 and not is_ready(day, max(day.hold - 5, notice_end(instant)) - next.gap)
}

pub spec fn can_shorten(gone: [Gone], id: Int, now: Int, winds: Winds) -> Bool {
  turn = gone.find_where(it => it.start.entries.any(entry => entry.id == id)) else return false
  entry = gone[turn].start.entries.first_where(it => it.id == id) else return false
  not has_ended(entry)
    and entry.laps > 1
    and is_short_of(entry, gone[turn].gun, entry.laps - 1, now, winds)
}

pub spec fn would_repeat_a_fleet(change: Change, day: Day) -> Bool {
  opaque
  any order: Order {
    not sails_each_race_once(day.order.gone, order.races) and match change {
      :move(move) => is_moved(move, day.order.races, order.races)
      :amend(amendment) => is_amended(amendment, day.order.races, order.races)
      else => false
    }
  }
}

// Whether too little of the day is left for notice, or a start would be pushed past its end.
pub spec fn would_pass_midnight(change: Change, day: Day, instant: Instant) -> Bool {
  opaque
  match change {
    :move(_) => is_too_soon(last_minute, instant)
    :amend(_) | :mark_ended(_, :resailed, _) =>
      is_too_soon(last_minute, instant) or would_overrun(change, day, instant)
    :postpone => is_too_soon(last_minute, instant)
      or not is_due(day, last_minute - 5)
      or would_overrun(change, day, instant)
    else => false
  }
}

spec fn would_overrun(change: Change, day: Day, instant: Instant) -> Bool {
  any after: Day {
    is_changed(change, day, after, instant)
      and is_retimed(change, day, after, instant)
      and ends_after_midnight(after)
  }
}

pub spec fn ends_after_midnight(day: Day) -> Bool {
  opaque
  any slots: List<Slot> {
    is_timetable(slots, day) and slots.last() is some(last) and last.gun > last_minute
  }
}

// Whether whatever she added or postponed has put no start after midnight. A resail answers for its
// start, and not for what the abandonment would do alone.
pub spec fn keeps_to_midnight(change: Change, before: Day, after: Day, instant: Instant) -> Bool {
  opaque
  match change {
    :amend(:add_fleet(_, _) | :add_race | :add_lap(_) | :widen_gap(_)) | :postpone =>
      has_no_newly_late_start(before, after)
    :mark_ended(asked, :resailed, minute) => any abandoned: Day {
      is_changed(:mark_ended(asked, :abandoned, minute), before, abandoned, instant)
        and is_retimed(:mark_ended(asked, :abandoned, minute), before, abandoned, instant)
        and has_no_newly_late_start(abandoned, after)
    }
    else => true
  }
}

// Whether each start that's after midnight was after it already.
pub spec fn has_no_newly_late_start(before: Day, after: Day) -> Bool {
  opaque
  any earlier: List<Slot>, slots: List<Slot> {
    is_timetable(earlier, before) and is_timetable(slots, after) and every slot in slots {
      slot.gun <= last_minute
        or any was in earlier { was.start.id == slot.start.id and was.gun > last_minute }
    }
  }
}

// Whether these are the day's starts, with each waiting one as early as the rules allow.
pub spec fn is_timetable(slots: [Slot], day: Day) -> Bool {
  lists_every_start(slots, day.order.gone, day.order.races)
    and every at in day.order.gone.size..slots.size {
      is_soonest(slots[at].start, slots[at].gun, slots[..at], day.hold, day.winds, day.rest)
    }
}

// Whether the order, the wind and the rest have changed as asked, and in no other way.
pub spec fn is_changed(change: Change, before: Day, after: Day, instant: Instant) -> Bool {
  opaque
  (was, order) = (before.order, after.order)
  (change is :set_wind(_) or after.winds == before.winds)
    and (change is :set_rest(_) or after.rest == before.rest)
    and (change is :shorten(_) | :mark_gone(_, _) | :mark_ended(_, _, _) | :still_racing(_)
      or order.gone == was.gone)
    and match change {
      :move(move) => is_moved(move, was.races, order.races)
      :amend(amendment) => is_amended(amendment, was.races, order.races)
      :set_wind(wind) => order == was
        and is_shifted(
          before.winds,
          after.winds,
          wind,
          max(instant.minute, was.gone.last()?.gun else 0),
        )
      :set_rest(rest) => order == was and after.rest == rest
      :postpone => order == was
      :bring_forward => next_start(before) is some(next)
        and if is_wait_in_the_way(before, instant) {
          is_amended(:narrow_gap(next.id), was.races, order.races)
        } else {
          order == was
        }
      :shorten(entry) => order.races == was.races and is_shortened(was.gone, order.gone, entry)
      :mark_gone(asked, gun) => is_fired(before, after, asked, gun)
      :mark_ended(asked, ending, minute) => {
        entry = asked.entry
        is_ended(was.gone, order.gone, entry.id, ending, minute)
          and if ending == :resailed {
            is_fleet_added(was.races, order.races, asked.race, entry.fleet, entry.laps)
          } else {
            order.races == was.races
          }
      }
      :still_racing(entry) =>
        order.races == was.races and is_extended(was.gone, order.gone, entry, instant.minute)
    }
}

// Whether the next gun, or the time that it's held until, has changed as asked. Any other change
// may hold it only for its five minutes' notice.
pub spec fn is_retimed(change: Change, before: Day, after: Day, instant: Instant) -> Bool {
  opaque
  match change {
    :postpone => every minute: Int {
      is_due(after, minute) == (not is_too_soon(minute, instant) and is_due(before, minute - 5))
    }
    // It comes forward by at least a minute, and at most five.
    :bring_forward => every minute: Size {
      (if is_due(before, minute + 1) { is_due(after, minute) })
        and (if is_due(after, minute) { is_due(before, minute + 5) })
    }
    :mark_gone(_, _) => after.hold == before.hold
    // The next gun isn't held past its old time.
    :mark_ended(_, :finished | :abandoned, _) => {
      before.hold <= after.hold <= max(before.hold, notice_end(instant)) and every minute: Int {
        if is_due(before, minute) { minute >= after.hold }
      }
    }
    // Only a shorter rest holds the next gun, and not past its old time.
    :set_rest(rest) => {
      before.hold <= after.hold <= max(before.hold, notice_end(instant))
        and (rest < before.rest or after.hold == before.hold)
        and every minute: Int {
          if is_due(before, minute) { minute >= after.hold }
        }
    }
    else => before.hold <= after.hold <= max(before.hold, notice_end(instant))
  }
}

// Whether each fleet at the next gun has five minutes' notice, or all that it had before.
pub spec fn gives_notice(before: Day, after: Day, instant: Instant) -> Bool {
  opaque
  next = next_start(after) else return true
  every entry in next.entries, minute: Int {
    if is_due(after, minute) and is_too_soon(minute, instant) {
      next_start(before) is some(was)
        and was.entries.any(it => it.fleet == entry.fleet)
        and (is_due(before, minute) or minute >= last_minute)
    }
  }
}

// Whether no fleet can now be started within five minutes, unless it already could at that minute.
pub spec fn cuts_no_notice(before: Day, after: Day, instant: Instant) -> Bool {
  opaque
  next = next_start(after) else return true
  every entry in next.entries, minute: Int {
    if is_due(after, minute) and is_too_soon(minute, instant) {
      was_expecting(entry.fleet, minute, before)
    }
  }
}

spec fn was_expecting(fleet: Fleet, minute: Int, day: Day) -> Bool {
  next_start(day) is some(next)
    and next.entries.any(it => it.fleet == fleet)
    and is_due(day, minute)
}

// Whether the day is the earlier one again, with its next gun held just as long as its notice
// needs.
pub spec fn is_held_for_notice(before: Day, earlier: Day, after: Day, instant: Instant) -> Bool {
  opaque
  after.order == earlier.order
    and after.winds == earlier.winds
    and after.rest == earlier.rest
    and earlier.hold <= after.hold <= max(earlier.hold, notice_end(instant))
    and if next_start(earlier) is some(next) {
      every minute: Int {
        has_notice = not is_too_soon(minute, instant)
          or every entry in next.entries { was_expecting(entry.fleet, minute, before) }
        is_due(after, minute) == (is_due(earlier, minute) and has_notice)
      }
    }
}

// Whether that fleet has lost one lap, and all else in the record is as it was.
pub spec fn is_shortened(before: [Gone], after: [Gone], id: Int) -> Bool {
  turn = before.find_where(it => it.start.entries.any(entry => entry.id == id)) else return false
  at = before[turn].start.entries.find_where(entry => entry.id == id) else return false
  after.size == before.size and every other, it in before {
    (after[other].race, after[other].gun) == (it.race, it.gun)
      and has_more_laps(it.start, after[other].start, at, if other == turn { -1 } else { 0 })
  }
}

// Whether the next start has left its race for the record, just as she was asked about it.
pub spec fn is_fired(before: Day, after: Day, asked: Slot, gun: Int) -> Bool {
  opaque
  position = next_race(before) else return false
  fired = after.order.gone.last() else return false
  race = before.order.races[position]
  (fired.race, fired.start) == (race.number, race.starts[0])
    and (fired.race, fired.start) == (asked.race, asked.start)
    and fired.gun == gun
    and after.order.gone == before.order.gone + [fired]
    and are_same_races(before.order.races, after.order.races)
    and every at, it in before.order.races {
      after.order.races[at].starts == it.starts[if at == position { 1 } else { 0 }..]
    }
}

pub proof fn waiting_less_keeps_ready(before: Day, after: Day, instant: Instant) {
  require is_changed(:bring_forward, before, after, instant)
  claim next_start(before) is some(was)
    and next_start(after) is some(next)
    and next.entries == was.entries
    and next.gap == if is_wait_in_the_way(before, instant) { was.gap - 5 } else { was.gap }
  claim every minute: Int { is_ready(after, minute) == is_ready(before, minute) }

  next_is_waiting(before)
  prove next_race(after) == next_race(before)
}

// A start that has gone keeps whichever length of rest it had, through any later change.
pub proof fn a_change_keeps_rests(
  change: Change,
  before: Day,
  after: Day,
  instant: Instant,
  rest: Rest,
) {
  require can_change(change, before, instant), is_changed(change, before, after, instant)
  claim every later in 0..before.order.gone.size, earlier in 0..later {
    if had_rest(before, earlier, later, rest) { had_rest(after, earlier, later, rest) }
  }
}

spec fn had_rest(day: Day, earlier: Int, later: Int, rest: Rest) -> Bool {
  (first, second) = (day.order.gone[earlier], day.order.gone[later])
  every entry in first.start.entries, again in second.start.entries {
    entry.fleet != again.fleet or has_finished(entry, first.gun, second.gun - rest, day.winds)
  }
}
