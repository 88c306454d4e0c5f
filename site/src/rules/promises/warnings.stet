// What it is for two fleets to meet, and to be warned of it. Only claims use this file.
import ../course { Mark }
import ../meetings { Meeting, Rounding, TimedEntry, Warning }
import ../reckoning { sailed }
import ../timetable { Slot }
import ../wind { Winds }

// Whether each two fleets that meet have one warning, and there's no other.
pub spec fn warns_of_every_meeting(
  warnings: [Warning],
  entries: [TimedEntry],
  winds: Winds,
) -> Bool {
  (every later in 0..entries.size, earlier in 0..later {
    if meet(entries[earlier], entries[later], winds) {
      any warning in warnings { describes(warning, entries[earlier], entries[later], winds) }
    }
  })
    and (every warning in warnings { is_warranted(warning, entries, winds) })
    and warnings.size == pairs_that_meet(entries, winds)
}

pub spec fn timed_entries(slots: [Slot]) -> [TimedEntry] {
  slots.flat_map(slot => slot.start.entries.map(entry => TimedEntry {
    entry,
    gun: slot.gun,
    is_gone: slot.is_gone,
  }))
}

pub spec fn is_warranted(warning: Warning, entries: [TimedEntry], winds: Winds) -> Bool {
  any later in 0..entries.size, earlier in 0..later {
    describes(warning, entries[earlier], entries[later], winds)
  }
}

pub spec fn pairs_that_meet(entries: [TimedEntry], winds: Winds) -> Int {
  last = entries.last() else return 0
  earlier = entries[..entries.size - 1]
  pairs_that_meet(earlier, winds) + earlier.count(it => meet(it, last, winds))
}

pub spec fn meet(a: TimedEntry, b: TimedEntry, winds: Winds) -> Bool {
  opaque
  any mark: Mark, second: Int {
    is_at(a, mark, second, winds) and is_at(b, mark, second, winds)
  }
}

// Whether, on some lap, the leaders have reached the mark and the last boat hadn't a second ago.
pub spec fn is_at(timed: TimedEntry, mark: Mark, second: Int, winds: Winds) -> Bool {
  opaque
  any lap in 1..=timed.entry.laps { is_rounding(timed, mark, lap, second, winds) }
}

pub spec fn is_rounding(
  timed: TimedEntry,
  mark: Mark,
  lap: Int,
  second: Int,
  winds: Winds,
) -> Bool {
  opaque
  steps = ((lap - 1) * 12 + mark.cables_from_line) * 36_000
  sailed(timed.entry.fleet, :tail, timed.gun, second - 1, winds) < steps
    and steps <= sailed(timed.entry.fleet, :leaders, timed.gun, second, winds)
}

// Whether the warning has all the meetings of these two and no others, in order of time.
pub spec fn describes(warning: Warning, a: TimedEntry, b: TimedEntry, winds: Winds) -> Bool {
  opaque
  are_meetings_of(listed(warning), a, b, winds) and is_in_order(listed(warning))
}

pub spec fn listed(warning: Warning) -> [Meeting] { [warning.first] + warning.later }

pub spec fn is_in_order(meetings: [Meeting]) -> Bool {
  every later in 0..meetings.size, earlier in 0..later {
    meetings[earlier].arriving.from <= meetings[later].arriving.from
  }
}

// Whether either sailing has ended, or else both fleets' starts have gone and the clock reads later
// than the minute of arrival.
pub spec fn is_past(arriving: Rounding, other: Rounding, now: Int) -> Bool {
  arriving.ended_at is not none
    or other.ended_at is not none
    or (arriving.is_gone and other.is_gone and now > arriving.from.floor_div(60))
}

// Whether `remainder` has just those of the warning's meetings that aren't past, in the same order.
pub spec fn is_remainder_of(remainder: Warning, warning: Warning, now: Int) -> Bool {
  listed(remainder) == listed(warning).filter(it => not is_past(it.arriving, it.amid, now))
}

pub spec fn are_meetings_of(
  meetings: [Meeting],
  a: TimedEntry,
  b: TimedEntry,
  winds: Winds,
) -> Bool {
  (every it in meetings { is_arrival(it, a, b, winds) or is_arrival(it, b, a, winds) })
    and (every meeting: Meeting {
      if is_arrival(meeting, a, b, winds) or is_arrival(meeting, b, a, winds) {
        any it in meetings {
          it.arriving.mark == meeting.arriving.mark and it.arriving.from == meeting.arriving.from
        }
      }
    })
    and every mark: Mark, second: Int {
      if is_at(a, mark, second, winds) and is_at(b, mark, second, winds) {
        any it in meetings {
          covers(it.arriving, mark, second) and covers(it.amid, mark, second)
        }
      }
    }
}

// Whether the leaders of `arriving` do reach that mark then, while `amid` is going round it.
pub spec fn is_arrival(
  meeting: Meeting,
  arriving: TimedEntry,
  amid: TimedEntry,
  winds: Winds,
) -> Bool {
  is_rounding_of(meeting.arriving, arriving, winds)
    and is_rounding_of(meeting.amid, amid, winds)
    and covers(meeting.amid, meeting.arriving.mark, meeting.arriving.from)
}

pub spec fn is_rounding_of(rounding: Rounding, timed: TimedEntry, winds: Winds) -> Bool {
  (rounding.entry, rounding.fleet) == (timed.entry.id, timed.entry.fleet)
    and rounding.is_gone == timed.is_gone
    and rounding.ended_at == timed.entry.ended_at()
    and rounding.from <= rounding.until
    and any lap in 1..=timed.entry.laps { is_on_lap(rounding, timed, lap, winds) }
}

pub spec fn is_on_lap(rounding: Rounding, timed: TimedEntry, lap: Int, winds: Winds) -> Bool {
  every second: Int {
    is_rounding(timed, rounding.mark, lap, second, winds)
      == (rounding.from <= second <= rounding.until)
  }
}

pub spec fn covers(rounding: Rounding, mark: Mark, second: Int) -> Bool {
  rounding.mark == mark and rounding.from <= second <= rounding.until
}
