// What may happen to the record of starts that have gone. Only claims use this file.
import ../day { Day }
import ../outline { Entry, Gone }
import ../reckoning { sailed }
import ../timetable { Rest, has_finished }
import ../wind { Winds }
import ./amendments { has_more_laps }
import ./ends { has_ended }

// The turn of the entry's start, and the entry's position in that start.
pub spec fn gone_place(gone: [Gone], id: Int) -> (Size, Size)? {
  turn = try gone.find_where(it => it.start.entries.any(entry => entry.id == id))
  (turn, try gone[turn].start.entries.find_where(entry => entry.id == id))
}

// Whether each start that had gone still has, in the same race, at its time and with its fleets.
pub spec fn keeps_gone(before: [Gone], after: [Gone]) -> Bool {
  before.size <= after.size and every at, it in before { is_same_gun(it, after[at]) }
}

spec fn is_same_gun(a: Gone, b: Gone) -> Bool {
  (ours, theirs) = (a.start.entries, b.start.entries)
  (a.race, a.gun, a.start.id, ours.size) == (b.race, b.gun, b.start.id, theirs.size)
    and every at, entry in ours {
      entry.id == theirs[at].id and entry.fleet == theirs[at].fleet
    }
}

pub spec fn gains_no_lap(before: [Gone], after: [Gone]) -> Bool {
  keeps_gone(before, after) and every turn, it in before {
    every at, entry in it.start.entries { after[turn].start.entries[at].laps <= entry.laps }
  }
}

// Whether a fleet's laps differ only if its leaders have yet to finish the shorter course.
pub spec fn changes_laps_in_time(before: [Gone], after: [Gone], now: Int, winds: Winds) -> Bool {
  keeps_gone(before, after) and every turn, it in before {
    every at, entry in it.start.entries {
      laps = after[turn].start.entries[at].laps
      laps == entry.laps or is_short_of(entry, it.gun, min(laps, entry.laps), now, winds)
    }
  }
}

pub spec fn can_shorten(gone: [Gone], id: Int, now: Int, winds: Winds) -> Bool {
  (turn, at) = gone_place(gone, id) else return false
  entry = gone[turn].start.entries[at]
  not has_ended(entry)
    and entry.laps > 1
    and is_short_of(entry, gone[turn].gun, entry.laps - 1, now, winds)
}

// Whether that fleet has lost one lap, and all else in the record is as it was.
pub spec fn is_shortened(before: [Gone], after: [Gone], id: Int) -> Bool {
  (turn, at) = gone_place(before, id) else return false
  after.size == before.size and every other, it in before {
    (after[other].race, after[other].gun) == (it.race, it.gun)
      and has_more_laps(it.start, after[other].start, at, if other == turn { -1 } else { 0 })
  }
}

// Whether a fleet's leaders have sailed less than this many laps by now.
pub spec fn is_short_of(entry: Entry, gun: Int, laps: Int, now: Int, winds: Winds) -> Bool {
  sailed(entry.fleet, :leaders, gun, now * 60, winds) < laps * 12 * 36_000
}

// Whether each gun was five minutes or more after those before it, and left its fleets at least
// the shortest rest.
pub spec fn had_rests(gone: [Gone], winds: Winds) -> Bool {
  opaque
  every later in 0..gone.size, earlier in 0..later { had_room(gone[earlier], gone[later], winds) }
}

pub spec fn had_room(earlier: Gone, later: Gone, winds: Winds) -> Bool {
  later.gun >= earlier.gun + 5
    and every entry in earlier.start.entries, again in later.start.entries {
      entry.fleet != again.fleet or has_finished(entry, earlier.gun, later.gun - 5, winds)
    }
}

// Whether each start that had gone keeps whichever length of rest it had.
pub spec fn keeps_rests(before: Day, after: Day) -> Bool {
  opaque
  every later in 0..before.order.gone.size, earlier in 0..later, rest: Rest {
    if had_rest(before, earlier, later, rest) { had_rest(after, earlier, later, rest) }
  }
}

spec fn had_rest(day: Day, earlier: Int, later: Int, rest: Rest) -> Bool {
  (first, second) = (day.order.gone[earlier], day.order.gone[later])
  every entry in first.start.entries, again in second.start.entries {
    entry.fleet != again.fleet or has_finished(entry, first.gun, second.gun - rest, day.winds)
  }
}
