// Finds where one fleet is likely to reach a mark amid another.
import ./clock { Minute }
import ./course { Mark, cables_to }
import ./fleets { Fleet }
import ./outline { Entry }
import ./promises/warnings {
  are_meetings_of, covers, describes, is_arrival, is_at, is_in_order, is_on_lap, is_past,
  is_remainder_of, is_rounding, is_rounding_of, listed, meet, timed_entries, warns_of_every_meeting,
}
import ./reckoning { Departure, sails_onward, tail_is_behind }
import ./timetable { Slot, is_round }
import ./wind { Winds }

part proofs/meetings

// A fleet is at a mark from the second that its leaders get there until its last boat does.
// `is_gone` says whether its start has gone, and `ended_at` is any recorded end of its race.
pub data Rounding {
  entry: Int,
  fleet: Fleet,
  is_gone: Bool,
  ended_at: Minute? = none,
  mark: Mark,
  from: Int,
  until: Int,
}

// The leaders of `arriving` reach the mark while `amid` is still going round it.
pub data Meeting { arriving: Rounding, amid: Rounding }

// All the meetings of one fleet's race with another's, which together get one sentence.
pub data Warning { first: Meeting, later: List<Meeting> }

// Until both starts have gone, the times can still change, whatever the clock reads. But nothing
// is still to come for a sailing that has ended.
pub fn has_passed(arriving: Rounding, other: Rounding, now: Int) -> Bool {
  claim result == is_past(arriving, other, now)

  if arriving.ended_at is not none or other.ended_at is not none { return true }
  arriving.is_gone and other.is_gone and arriving.from < now * 60
}

pub fn Meeting.second(self) -> Int { @arriving.from }

pub fn Meeting.is_during(self, minute: Int) -> Bool {
  @second() / 60 <= minute <= min(@arriving.until, @amid.until) / 60
}

// Whether either fleet's race has a recorded end before this second.
pub fn Meeting.is_cut_off(self, second: Int) -> Bool {
  [@arriving, @amid].any(it => it.ended_at is some(minute) and minute * 60 < second)
}

pub fn Warning.meetings(self) -> List<Meeting> { [@first] + @later }

pub fn Warning.involves(self, entry: Int) -> Bool {
  @first.arriving.entry == entry or @first.amid.entry == entry
}

// The same warning without its past meetings, or none if they're all past.
pub fn Warning.left_at(self, now: Int) -> Warning? {
  claim match result {
    some(remainder) => is_remainder_of(remainder, self, now)
    none => every it in listed(self) { is_past(it.arriving, it.amid, now) }
  }

  left = @meetings().filter(it => not has_passed(it.arriving, it.amid, now))
  Warning { first: try left.first(), later: left[1..] }
}

// Returns the warnings that still get a sentence, and are counted, soonest first.
pub fn warnings_left(warnings: [Warning], now: Int) -> List<Warning> {
  claim result.size
    == warnings.count(warning => listed(warning).any(it => not is_past(it.arriving, it.amid, now)))
  claim every remainder in result {
    any warning in warnings { is_remainder_of(remainder, warning, now) }
  }

  // Every meeting that isn't past is in a sentence, and no past one is.
  claim every warning in warnings, it in listed(warning) {
    is_past(it.arriving, it.amid, now) or any remainder in result { listed(remainder).has(it) }
  }

  claim every remainder in result, it in listed(remainder) {
    not is_past(it.arriving, it.amid, now)
  }

  warnings.filter_map(warning => warning.left_at(now)).sorted_by(warning => warning.first.second())
}

fn meeting_of(a: Rounding, b: Rounding) -> Meeting? {
  claim if a.from <= a.until and b.from <= b.until {
    (result is not none) == (a.mark == b.mark and max(a.from, b.from) <= min(a.until, b.until))
  }

  if a.mark != b.mark { return none }
  (amid, arriving) = if a.from <= b.from { (a, b) } else { (b, a) }
  if arriving.from <= amid.until { Meeting { arriving, amid } } else { none }
}

// An entry of the timetable, whether it's waiting or gone, with the minute of its gun.
pub data TimedEntry { entry: Entry, gun: Int, is_gone: Bool }

fn TimedEntry.departure(self) -> Departure { Departure { fleet: @entry.fleet, gun: @gun } }

// One fleet's way round the course, with the minute of its reckoned finish.
pub data Track { timed: TimedEntry, finish: Int, roundings: List<Rounding> }

fn rounding_of(timed: TimedEntry, mark: Mark, lap: Int, winds: Winds) -> Rounding {
  proved require 1 <= lap <= timed.entry.laps
  claim result.mark == mark,
    is_on_lap(result, timed, lap, winds),
    is_rounding_of(result, timed, winds)
  claim result.from > timed.gun * 60
  claim every minute: Int {
    if is_round(timed.entry, timed.gun, minute, winds) { result.until <= minute * 60 }
  }

  fleet = timed.entry.fleet
  from = timed.departure().arrival(:leaders, cables_to(mark, lap), winds)
  until = timed.departure().arrival(:tail, cables_to(mark, lap), winds)
  prove every second: Int {
    is_rounding(timed, mark, lap, second, winds) == (from <= second <= until)
  } by {
    sails_onward(fleet, :leaders, timed.gun, from, second, winds)
    sails_onward(fleet, :leaders, timed.gun, second, from - 1, winds)
    sails_onward(fleet, :tail, timed.gun, until, second - 1, winds)
  }

  prove from <= until by {
    // The last boat is never ahead of the leaders.
    tail_is_behind(fleet, timed.gun, until, winds)
  }

  // It rounds every mark before it finishes.
  prove every minute: Int {
    if is_round(timed.entry, timed.gun, minute, winds) { until <= minute * 60 }
  } by {
    // It would otherwise have to sail backward.
    sails_onward(fleet, :tail, timed.gun, minute * 60, until - 1, winds)
  }

  Rounding {
    entry: timed.entry.id,
    fleet,
    is_gone: timed.is_gone,
    ended_at: timed.entry.ended_at(),
    mark,
    from,
    until,
  }
}

fn track_of(timed: TimedEntry, winds: Winds) -> Track {
  claim result.timed == timed, is_complete(result, winds)

  finish = timed.departure().lap_end(:tail, timed.entry.laps, winds)
  prove is_round(timed.entry, timed.gun, finish, winds)
  var roundings = List<Rounding>()
  for lap in 1..timed.entry.laps + 1 {
    invariant every it in roundings {
      is_rounding_of(it, timed, winds) and timed.gun * 60 < it.from and it.until <= finish * 60
    }

    for at, mark in Mark.all {
      invariant every done in 1..lap, each: Mark {
        has_rounding(roundings, timed, each, done, winds)
      }

      invariant every each in Mark.all[..at] { has_rounding(roundings, timed, each, lap, winds) }

      roundings.push(rounding_of(timed, mark, lap, winds))
    }
  }

  prove every it: Rounding {
    if is_rounding_of(it, timed, winds) { roundings.has(it) }
  } by {
    rounding_is_listed(roundings, it, timed, winds)
  }

  Track { timed, finish, roundings }
}

pub fn tracks_of(slots: [Slot], winds: Winds) -> List<Track> {
  claim result.map(track => track.timed) == timed_entries(slots)
  claim every track in result { is_complete(track, winds) }

  entries = slots.flat_map(slot => slot.start.entries.map(entry => TimedEntry {
    entry,
    gun: slot.gun,
    is_gone: slot.is_gone,
  }))

  entries.map(timed => track_of(timed, winds))
}

fn meetings_of(ours: [Rounding], theirs: [Rounding]) -> List<Meeting> {
  claim lists_overlaps(result, ours, theirs)

  var meetings = ours.flat_map(a => theirs.filter_map(b => meeting_of(a, b)))
  meetings.sort_by(meeting => meeting.second())
  meetings
}

pub fn warning_between(earlier: Track, later: Track) -> Warning? {
  claim every winds: Winds {
    if is_complete(earlier, winds) and is_complete(later, winds) {
      (result is not none) == meet(earlier.timed, later.timed, winds)
        and if result is some(warning) { describes(warning, earlier.timed, later.timed, winds) }
    }
  }

  if earlier.finish < later.timed.gun { return none }

  meetings = meetings_of(earlier.roundings, later.roundings)
  prove every winds: Winds {
    if is_complete(earlier, winds) and is_complete(later, winds) {
      are_meetings_of(meetings, earlier.timed, later.timed, winds)
        and meetings.is_empty() != meet(earlier.timed, later.timed, winds)
    }
  } by {
    overlaps_are_meetings(meetings, earlier, later, winds)
  }

  Warning { first: try meetings.first(), later: meetings[1..] }
}

// Returns the whole day's warnings, with any meetings that are past, soonest first.
pub fn find_warnings(slots: [Slot], winds: Winds) -> List<Warning> {
  claim warns_of_every_meeting(result, timed_entries(slots), winds)

  tracks = tracks_of(slots, winds)
  spec entries = timed_entries(slots)
  var warnings = List<Warning>()
  for at, later in tracks {
    // Every pair among the fleets so far has been dealt with.
    invariant warns_of_every_meeting(warnings, entries[..at], winds)

    prove tracks[..at].map(track => track.timed) == entries[..at]
    warnings.append(warnings_for(later, tracks[..at], winds))
  }

  warnings.sorted_by(warning => warning.first.second())
}

fn warnings_for(later: Track, tracks: [Track], winds: Winds) -> List<Warning> {
  proved require is_complete(later, winds), every track in tracks { is_complete(track, winds) }
  spec entries = tracks.map(track => track.timed)
  claim result.size == entries.count(it => meet(it, later.timed, winds))
  claim every it in entries {
    if meet(it, later.timed, winds) {
      any warning in result { describes(warning, it, later.timed, winds) }
    }
  }

  claim every warning in result {
    any it in entries { describes(warning, it, later.timed, winds) }
  }

  var warnings = List<Warning>()
  for earlier in tracks {
    if warning_between(earlier, later) is some(warning) { warnings.push(warning) }
  }

  warnings
}
