// The changes to the record of starts that have gone: how a fleet's race really went, a lap that it
// loses, and what Undo may take back.
import ./clock { Minute }
import ./fleets { Fleet }
import ./outline { Entry, Gone, Laps, Race, Sailing }
import ./promises/ends { can_end, can_extend, is_ended, is_extended }
import ./promises/record {
  can_shorten, changes_laps_in_time, gains_no_lap, had_rests, is_shortened,
}
import ./promises/soundness { entries_in_race, uses_in_start }
import ./reckoning { Departure }
import ./refusal { Refusal }
import ./timetable { finish_after }
import ./wind { Winds }

const still_racing_minutes = 5

// A sailing that's resailed is abandoned, and its fleet gets another start.
pub type Ending = finished | abandoned | resailed

// Returns the turn of the entry's start, and the entry's position in that start.
fn find_gone(gone: [Gone], id: Int) -> (Size, Size)? {
  turn = try gone.find_where(it => it.start.entries.any(entry => entry.id == id))
  (turn, try gone[turn].start.entries.find_where(entry => entry.id == id))
}

pub fn find_sailing(gone: [Gone], id: Int) -> Sailing? {
  (turn, at) = try find_gone(gone, id)
  Sailing { race: gone[turn].race, gun: gone[turn].gun, entry: gone[turn].start.entries[at] }
}

pub fn record_end(edit gone: List<Gone>, asked: Sailing, ending: Ending, minute: Int, now: Minute) {
  claim succeeds == can_end(old gone, asked, ending, minute, now)
  claim if succeeds { is_ended(old gone, gone, asked.entry.id, ending, minute) }

  (turn, at) = find_gone(gone, asked.entry.id) else fail Refusal.sailing_altered(asked.entry.fleet)
  if find_sailing(gone, asked.entry.id) != asked { fail Refusal.sailing_altered(asked.entry.fleet) }
  refuse_if_started_again(gone, turn, asked.entry.fleet)
  if ending != :finished or asked.entry.is_abandoned() { refuse_if_ended(asked.entry) }
  if minute < earliest_end(asked, ending) {
    fail Refusal.ends_too_soon(asked.entry.fleet, asked.gun)
  }

  if minute > now { fail Refusal.not_yet(minute) }

  gone[turn].start.entries[at].outcome = if ending == :finished {
    :finished(minute)
  } else {
    :abandoned(minute)
  }
}

pub fn earliest_end(sailing: Sailing, ending: Ending) -> Int {
  if ending == :finished { sailing.gun + 1 } else { sailing.gun }
}

pub fn record_still_racing(edit gone: List<Gone>, id: Int, winds: Winds, now: Minute) {
  claim succeeds == can_extend(old gone, id, now, winds)
  claim if succeeds { is_extended(old gone, gone, id, now) }

  (turn, at) = find_gone(gone, id) else fail Refusal.missing
  entry = gone[turn].start.entries[at]
  refuse_if_started_again(gone, turn, entry.fleet)
  refuse_if_ended(entry)

  (expected, until) = (finish_after(entry, gone[turn].gun, winds), now + still_racing_minutes)
  if expected >= until { fail Refusal.not_late(entry.fleet, expected) }
  gone[turn].start.entries[at].outcome = :still_racing(until)
}

// A later gun relied on this finish for the fleet's rest.
fn refuse_if_started_again(gone: [Gone], turn: Size, fleet: Fleet) {
  if gone[turn + 1..].first_where(it => it.start.fleets().has(fleet)) is some(again) {
    fail Refusal.started_again(fleet, again.gun)
  }
}

fn refuse_if_ended(entry: Entry) {
  if entry.outcome is some(:finished(at)) { fail Refusal.has_finished(entry.fleet, at) }
  if entry.outcome is some(:abandoned(at)) { fail Refusal.was_abandoned(entry.fleet, at) }
}

// A fleet that's racing can lose its last lap, until its leaders have begun that.
pub fn shorten(edit gone: List<Gone>, id: Int, winds: Winds, now: Minute) {
  claim succeeds == can_shorten(old gone, id, now, winds)
  claim every race: Race, fleet: Fleet {
    entries_in_race(fleet, race, gone) == entries_in_race(fleet, race, old gone)
  }

  claim if succeeds { is_shortened(old gone, gone, id) }
  claim every other: Int {
    gone.sum(it => uses_in_start(it.start, other))
      == old gone.sum(it => uses_in_start(it.start, other))
  }

  claim if had_rests(old gone, winds) { had_rests(gone, winds) }
  claim gains_no_lap(old gone, gone), changes_laps_in_time(old gone, gone, now, winds)

  (turn, at) = find_gone(gone, id) else fail Refusal.missing
  gun = gone[turn].gun
  edit entry = gone[turn].start.entries[at]

  refuse_if_ended(entry)
  laps = Laps.of(entry.laps - 1) else fail Refusal.only_lap(entry.fleet)
  if have_leaders_sailed(Departure { fleet: entry.fleet, gun }, laps, now, winds) {
    fail Refusal.too_late_to_shorten(entry.fleet)
  }

  entry.laps = laps
}

fn have_leaders_sailed(departure: Departure, laps: Laps, now: Minute, winds: Winds) -> Bool {
  departure.lap_end(:leaders, laps, winds) <= now
}

// Undo never crosses a gun, and a fleet that's racing gets a lap back only while it could still
// lose one.
pub fn refuse_rewriting(gone: [Gone], wanted: [Gone], now: Minute, winds: Winds) {
  claim succeeds == (wanted.size == gone.size and changes_laps_in_time(gone, wanted, now, winds))

  if wanted.size != gone.size { fail Refusal.gun_since }
  for turn, fired in gone { refuse_rewriting_start(fired, wanted[turn], now, winds) }
}

fn refuse_rewriting_start(fired: Gone, wanted: Gone, now: Minute, winds: Winds) {
  if (fired.race, fired.gun, fired.start.id) != (wanted.race, wanted.gun, wanted.start.id) {
    fail Refusal.gun_since
  }

  if fired.start.entries.size != wanted.start.entries.size { fail Refusal.gun_since }

  for at, entry in fired.start.entries {
    other = wanted.start.entries[at]
    if (entry.id, entry.fleet) != (other.id, other.fleet) { fail Refusal.gun_since }

    departure = Departure { fleet: entry.fleet, gun: fired.gun }
    if entry.laps != other.laps
        and have_leaders_sailed(departure, min(entry.laps, other.laps), now, winds) {
      fail Refusal.too_late_to_lengthen(entry.fleet)
    }
  }
}
