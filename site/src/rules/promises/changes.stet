// When each change to a day is allowed, and all that it does. Only claims use this file.
import ../clock { last_minute }
import ./amendments { has_more_laps, is_amended }
import ../wind { is_shifted }
import ../day { Change, Day }
import ../outline { Gone, Start }
import ../timetable { gone_slots, may_go }
import ./moves { are_same_races, is_moved }

// Whether the order and the wind have changed as asked, and in no other way.
pub spec fn is_changed(change: Change, before: Day, after: Day, now: Int) -> Bool {
  opaque
  (was, order) = (before.order, after.order)
  (change is :set_wind(_) or after.winds == before.winds)
    and (change is :shorten(_) | :mark_gone(_, _) or order.gone == was.gone)
    and match change {
      :move(move) => is_moved(move, was.races, order.races)
      :amend(amendment) => is_amended(amendment, was.races, order.races)
      :set_wind(wind) => order == was
        and is_shifted(before.winds, after.winds, wind, max(now, was.gone.last()?.gun else 0))
      :postpone => order == was
      :bring_forward => next_start(before) is some(next)
        and if next.gap == 0 {
          order == was
        } else {
          is_amended(:narrow_gap(next.id), was.races, order.races)
        }
      :shorten(entry) => order.races == was.races and is_shortened(was.gone, order.gone, entry)
      :mark_gone(start, gun) => is_fired(before, after, start, gun)
    }
}

// Whether the next gun, or the time that it's held until, has changed as asked. Any other change
// may hold it only for its five minutes' warning.
pub spec fn is_retimed(change: Change, before: Day, after: Day, now: Int) -> Bool {
  opaque
  match change {
    :postpone => every minute: Int {
      is_due(after, minute) == (minute - 5 >= now and is_due(before, minute - 5))
    }
    // It comes forward by at least a minute, and at most five.
    :bring_forward => every minute: Size {
      (if is_due(before, minute + 1) { is_due(after, minute) })
        and (if is_due(after, minute) { is_due(before, minute + 5) })
    }
    :mark_gone(_, _) => after.hold == before.hold
    else => before.hold <= after.hold <= max(before.hold, now + 5)
  }
}

// Whether each fleet at the next gun has five minutes' warning, or all that it had before.
pub spec fn gives_warning(before: Day, after: Day, now: Int) -> Bool {
  opaque
  next = next_start(after) else return true
  every entry in next.entries, minute: Int {
    if is_due(after, minute) and minute < now + 5 {
      next_start(before) is some(was)
        and was.entries.any(it => it.fleet == entry.fleet)
        and (is_due(before, minute) or minute >= last_minute)
    }
  }
}

// Whether that fleet has lost one lap, and the rest of the record is as it was.
pub spec fn is_shortened(before: [Gone], after: [Gone], id: Int) -> Bool {
  turn = before.find_where(it => it.start.entries.any(entry => entry.id == id)) else return false
  at = before[turn].start.entries.find_where(entry => entry.id == id) else return false
  after.size == before.size and every other, it in before {
    (after[other].race, after[other].gun) == (it.race, it.gun)
      and has_more_laps(it.start, after[other].start, at, if other == turn { -1 } else { 0 })
  }
}

// The position of the race that has the next start.
pub spec fn next_race(day: Day) -> Size? {
  day.order.races.find_where(race => race.starts.size > 0)
}

pub spec fn next_start(day: Day) -> Start? { day.order.races[try next_race(day)].starts[0] }

// Whether the next start's time has come by this minute.
pub spec fn is_due(day: Day, minute: Int) -> Bool {
  opaque
  next_start(day) is some(start)
    and may_go(start, minute, gone_slots(day.order.gone), day.hold, day.winds)
}

// Whether the next start has left its race for the record, whole, with that race and this time.
pub spec fn is_fired(before: Day, after: Day, id: Int, gun: Int) -> Bool {
  opaque
  position = next_race(before) else return false
  fired = after.order.gone.last() else return false
  race = before.order.races[position]
  (fired.race, fired.start, fired.start.id) == (race.number, race.starts[0], id)
    and fired.gun == gun
    and after.order.gone == before.order.gone + [fired]
    and are_same_races(before.order.races, after.order.races)
    and every at, it in before.order.races {
      after.order.races[at].starts == it.starts[if at == position { 1 } else { 0 }..]
    }
}
