// Records how a fleet's race really went.
import ./clock { Minute }
import ./fleets { Fleet }
import ./outline { Entry, Gone, Sailing }
import ./promises/ends { can_end, can_extend, is_ended, is_extended }
import ./refusal { Refusal }
import ./timetable { finish_after }
import ./wind { Winds }

const still_racing_minutes = 5

// A sailing that's resailed is abandoned, and its fleet gets another start.
pub type Ending = finished | abandoned | resailed

// Returns the turn of the entry's start, and the entry's position in that start.
fn find_gone(gone: [Gone], id: Int) -> (Size, Size)? {
  turn = try gone.find_where(it => it.start.entries.any(entry => entry.id == id))
  (turn, try gone[turn].start.entries.find_where(entry => entry.id == id))
}

pub fn find_sailing(gone: [Gone], id: Int) -> Sailing? {
  (turn, at) = try find_gone(gone, id)
  Sailing { race: gone[turn].race, gun: gone[turn].gun, entry: gone[turn].start.entries[at] }
}

pub fn record_end(edit gone: List<Gone>, asked: Sailing, ending: Ending, minute: Int, now: Minute) {
  claim succeeds == can_end(old gone, asked, ending, minute, now)
  claim if succeeds { is_ended(old gone, gone, asked.entry.id, ending, minute) }

  (turn, at) = find_gone(gone, asked.entry.id) else fail Refusal.sailing_altered(asked.entry.fleet)
  if find_sailing(gone, asked.entry.id) != asked { fail Refusal.sailing_altered(asked.entry.fleet) }
  refuse_if_started_again(gone, turn, asked.entry.fleet)
  if ending != :finished or asked.entry.is_abandoned() { refuse_if_ended(asked.entry) }
  if minute < earliest_end(asked, ending) {
    fail Refusal.ends_too_soon(asked.entry.fleet, asked.gun)
  }

  if minute > now { fail Refusal.not_yet(minute) }

  gone[turn].start.entries[at].outcome = if ending == :finished {
    :finished(minute)
  } else {
    :abandoned(minute)
  }
}

pub fn earliest_end(sailing: Sailing, ending: Ending) -> Int {
  if ending == :finished { sailing.gun + 1 } else { sailing.gun }
}

pub fn record_still_racing(edit gone: List<Gone>, id: Int, winds: Winds, now: Minute) {
  claim succeeds == can_extend(old gone, id, now, winds)
  claim if succeeds { is_extended(old gone, gone, id, now) }

  (turn, at) = find_gone(gone, id) else fail Refusal.missing
  entry = gone[turn].start.entries[at]
  refuse_if_started_again(gone, turn, entry.fleet)
  refuse_if_ended(entry)

  (expected, until) = (finish_after(entry, gone[turn].gun, winds), now + still_racing_minutes)
  if expected >= until { fail Refusal.not_late(entry.fleet, expected) }
  gone[turn].start.entries[at].outcome = :still_racing(until)
}

// A later gun relied on this finish for the fleet's rest.
fn refuse_if_started_again(gone: [Gone], turn: Size, fleet: Fleet) {
  if gone[turn + 1..].first_where(it => it.start.fleets().has(fleet)) is some(again) {
    fail Refusal.started_again(fleet, again.gun)
  }
}

pub fn refuse_if_ended(entry: Entry) {
  if entry.outcome is some(:finished(at)) { fail Refusal.has_finished(entry.fleet, at) }
  if entry.outcome is some(:abandoned(at)) { fail Refusal.was_abandoned(entry.fleet, at) }
}
