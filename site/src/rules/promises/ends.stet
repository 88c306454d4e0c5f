// When an outcome can be recorded, and what becomes of it. Only claims use this file.
import ../day { Change }
import ../outline { Entry, Gone, Outcome, Sailing }
import ../recording { Ending }
import ../timetable { has_finished }
import ../wind { Winds }
import ./record { gone_place, keeps_gone }

pub spec fn has_ended(entry: Entry) -> Bool {
  entry.outcome is some(:finished(_)) | some(:abandoned(_))
}

spec fn has_gone_again(gone: [Gone], turn: Int, entry: Entry) -> Bool {
  any later in turn + 1..gone.size, again in gone[later].start.entries {
    again.fleet == entry.fleet
  }
}

// Whether the sailing is just as she was asked about it, and can be given this end.
pub spec fn can_end(gone: [Gone], asked: Sailing, ending: Ending, minute: Int, now: Int) -> Bool {
  (turn, at) = gone_place(gone, asked.entry.id) else return false
  entry = gone[turn].start.entries[at]
  (asked.race, asked.gun, asked.entry) == (gone[turn].race, gone[turn].gun, entry)
    and not has_gone_again(gone, turn, entry)
    and if ending == :finished {
      entry.outcome is not some(:abandoned(_)) and asked.gun < minute <= now
    } else {
      not has_ended(entry) and asked.gun <= minute <= now
    }
}

// Whether that fleet has ended at just this minute, and all else in the record is as it was.
pub spec fn is_ended(before: [Gone], after: [Gone], id: Int, ending: Ending, minute: Int) -> Bool {
  if not (0 <= minute < 1440) { return false }
  outcome: Outcome = if ending == :finished { :finished(minute) } else { :abandoned(minute) }
  has_new_outcome(before, after, id, outcome)
}

// Whether the fleet is on its latest race, and is expected in less than five minutes from now.
pub spec fn can_extend(gone: [Gone], id: Int, now: Int, winds: Winds) -> Bool {
  (turn, at) = gone_place(gone, id) else return false
  entry = gone[turn].start.entries[at]
  not has_ended(entry)
    and not has_gone_again(gone, turn, entry)
    and has_finished(entry, gone[turn].gun, now + 4, winds)
}

// Whether that fleet is still racing for five minutes, and all else in the record is as it was.
pub spec fn is_extended(before: [Gone], after: [Gone], id: Int, now: Int) -> Bool {
  0 <= now < 1440 and has_new_outcome(before, after, id, :still_racing(now + 5))
}

pub spec fn has_new_outcome(before: [Gone], after: [Gone], id: Int, outcome: Outcome) -> Bool {
  (turn, at) = gone_place(before, id) else return false
  keeps_gone(before, after) and after.size == before.size and every other, it in before {
    after[other].start.gap == it.start.gap and every position, was in it.start.entries {
      entry = after[other].start.entries[position]
      entry.laps == was.laps
        and if other == turn and position == at {
          entry.outcome == outcome
        } else {
          entry.outcome == was.outcome
        }
    }
  }
}

// The entry whose recorded finish this change may correct.
pub spec fn corrected_by(change: Change) -> Int? {
  if change is :mark_ended(asked, :finished, _) { asked.entry.id } else { none }
}

// Whether each sailing that had ended is just as it was, unless it's a finish that was `corrected`.
pub spec fn keeps_ends(before: [Gone], after: [Gone], corrected: Int?) -> Bool {
  keeps_gone(before, after) and every turn, it in before {
    every at, entry in it.start.entries {
      not has_ended(entry)
        or after[turn].start.entries[at] == entry
        or (entry.id == corrected and entry.outcome is some(:finished(_)))
    }
  }
}
