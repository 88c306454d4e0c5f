// All that each change does to a day. Only claims use this file.
import ../clock { Instant, is_too_soon }
import ../day { Change, Day }
import ../timetable { Slot }
import ../wind { is_shifted }
import ./allowed { is_wait_in_the_way }
import ./amendments { is_amended, is_fleet_added }
import ./ends { is_ended, is_extended }
import ./moves { are_same_races, is_moved }
import ./next { is_due, next_race, next_start }
import ./notice { notice_end }
import ./record { is_shortened }

// Whether the order, the wind and the rest have changed as asked, and in no other way.
pub spec fn is_changed(change: Change, before: Day, after: Day, instant: Instant) -> Bool {
  opaque
  (was, order) = (before.order, after.order)
  (change is :set_wind(_) or after.winds == before.winds)
    and (change is :set_rest(_) or after.rest == before.rest)
    and (change is :shorten(_) | :mark_gone(_, _) | :mark_ended(_, _, _) | :still_racing(_)
      or order.gone == was.gone)
    and match change {
      :move(move) => is_moved(move, was.races, order.races)
      :amend(amendment) => is_amended(amendment, was.races, order.races)
      :set_wind(wind) => order == was
        and is_shifted(
          before.winds,
          after.winds,
          wind,
          max(instant.minute, was.gone.last()?.gun else 0),
        )
      :set_rest(rest) => order == was and after.rest == rest
      :postpone => order == was
      :bring_forward => next_start(before) is some(next)
        and if is_wait_in_the_way(before, instant) {
          is_amended(:narrow_gap(next.id), was.races, order.races)
        } else {
          order == was
        }
      :shorten(entry) => order.races == was.races and is_shortened(was.gone, order.gone, entry)
      :mark_gone(asked, gun) => is_fired(before, after, asked, gun)
      :mark_ended(asked, ending, minute) => {
        entry = asked.entry
        is_ended(was.gone, order.gone, entry.id, ending, minute)
          and if ending == :resailed {
            is_fleet_added(was.races, order.races, asked.race, entry.fleet, entry.laps)
          } else {
            order.races == was.races
          }
      }
      :still_racing(entry) =>
        order.races == was.races and is_extended(was.gone, order.gone, entry, instant.minute)
    }
}

// Whether the next gun, or the time that it's held until, has changed as asked. Any other change
// may hold it only for its five minutes' notice.
pub spec fn is_retimed(change: Change, before: Day, after: Day, instant: Instant) -> Bool {
  opaque
  match change {
    :postpone => every minute: Int {
      is_due(after, minute) == (not is_too_soon(minute, instant) and is_due(before, minute - 5))
    }
    // It comes forward by at least a minute, and at most five.
    :bring_forward => every minute: Size {
      (if is_due(before, minute + 1) { is_due(after, minute) })
        and (if is_due(after, minute) { is_due(before, minute + 5) })
    }
    :mark_gone(_, _) => after.hold == before.hold
    // The next gun isn't held past its old time.
    :mark_ended(_, :finished | :abandoned, _) => {
      before.hold <= after.hold <= max(before.hold, notice_end(instant)) and every minute: Int {
        if is_due(before, minute) { minute >= after.hold }
      }
    }
    // Only a shorter rest holds the next gun, and not past its old time.
    :set_rest(rest) => {
      before.hold <= after.hold <= max(before.hold, notice_end(instant))
        and (rest < before.rest or after.hold == before.hold)
        and every minute: Int {
          if is_due(before, minute) { minute >= after.hold }
        }
    }
    else => before.hold <= after.hold <= max(before.hold, notice_end(instant))
  }
}

// Whether the next start has left its race for the record, just as she was asked about it.
pub spec fn is_fired(before: Day, after: Day, asked: Slot, gun: Int) -> Bool {
  opaque
  position = next_race(before) else return false
  fired = after.order.gone.last() else return false
  race = before.order.races[position]
  (fired.race, fired.start) == (race.number, race.starts[0])
    and (fired.race, fired.start) == (asked.race, asked.start)
    and fired.gun == gun
    and after.order.gone == before.order.gone + [fired]
    and are_same_races(before.order.races, after.order.races)
    and every at, it in before.order.races {
      after.order.races[at].starts == it.starts[if at == position { 1 } else { 0 }..]
    }
}
