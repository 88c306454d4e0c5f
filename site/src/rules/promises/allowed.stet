// When each change to a day is allowed, and when it may be refused. Only claims use this file.
import ../clock { Instant }
import ../day { Change, Day }
import ../order { Order }
import ./amendments { can_amend, is_amended, takes_starts }
import ./ends { can_end, can_extend }
import ./midnight { would_pass_midnight }
import ./moves { can_move, is_moved }
import ./next { is_due, is_next, is_ready, next_start }
import ./notice { notice_end }
import ./record { can_shorten }
import ./soundness { sails_each_race_once }

// These are the only grounds for refusing a change.
pub spec fn may_refuse(change: Change, day: Day, instant: Instant) -> Bool {
  not can_change(change, day, instant)
    or would_repeat_a_fleet(change, day)
    or would_pass_midnight(change, day, instant)
}

pub spec fn can_change(change: Change, day: Day, instant: Instant) -> Bool {
  opaque
  match change {
    :move(move) => can_move(move, day.order)
    :amend(amendment) => can_amend(amendment, day.order)
    :set_wind(_) | :set_rest(_) => true
    :postpone => next_start(day) is not none
    :bring_forward => can_bring_forward(day, instant)
    :shorten(entry) => can_shorten(day.order.gone, entry, instant.minute, day.winds)
    :mark_gone(asked, gun) => is_next(day, asked) and is_due(day, gun) and gun <= instant.minute
    :mark_ended(asked, ending, minute) => can_end(
      day.order.gone, asked, ending, minute, instant.minute,
    ) and (ending != :resailed or takes_starts(day.order, asked.race))
    :still_racing(entry) => can_extend(day.order.gone, entry, instant.minute, day.winds)
  }
}

// Whether the next start is over five minutes off, and only a hold or an extra wait keeps it there.
spec fn can_bring_forward(day: Day, instant: Instant) -> Bool {
  next = next_start(day) else return false
  not is_due(day, notice_end(instant))
    and if is_wait_in_the_way(day, instant) {
      next.gap >= 5
    } else {
      is_ready(day, day.hold - 1 - next.gap)
    }
}

// Whether the next start has an extra wait that would keep it back, even if it were held for less.
pub spec fn is_wait_in_the_way(day: Day, instant: Instant) -> Bool {
  next = next_start(day) else return false
  next.gap > 0 and not is_ready(day, max(day.hold - 5, notice_end(instant)) - next.gap)
}

pub spec fn would_repeat_a_fleet(change: Change, day: Day) -> Bool {
  opaque
  any order: Order {
    not sails_each_race_once(day.order.gone, order.races) and match change {
      :move(move) => is_moved(move, day.order.races, order.races)
      :amend(amendment) => is_amended(amendment, day.order.races, order.races)
      else => false
    }
  }
}
