// Puts a change into words, to offer it beforehand or to report it afterward.
import ./rules/amending { Amendment, gap_step }
import ./rules/clock { time_text }
import ./rules/day { Change, Day }
import ./rules/outline { Start }
import ./rules/rearranging { Move }
import ./rules/timetable { Slot }

table Verb | offer: Str | report: Str {
  add      | "Add"      | "Added"
  bring    | "Bring"    | "Brought"
  give     | "Give"     | "Gave"
  mark     | "Mark"     | "Marked"
  move     | "Move"     | "Moved"
  postpone | "Postpone" | "Postponed"
  remove   | "Remove"   | "Removed"
  set      | "Set"      | "Set"
  shift    | "Shift"    | "Shifted"
  swap     | "Swap"     | "Swapped"
}

// Here and below, `slots` is the timetable from before the change.
pub fn offer_text(change: Change, slots: [Slot]) -> Text {
  (verb, object) = phrase(change, slots)
  "{verb.offer} {object}"
}

pub fn report_text(change: Change, slots: [Slot]) -> Text {
  (verb, object) = phrase(change, slots)
  "{verb.report} {object}."
}

// Undo went back to `earlier`, and left `day`, whose next gun it may have held.
pub fn undo_text(earlier: Day, day: Day) -> Text {
  if day.next_slot() is some(next) and next.gun != earlier.next_slot()?.gun {
    "Undid the last change, but held the {fleets_text(next.start)}' gun at {time_text(next.gun)} "
      + "to keep their warning."
  } else {
    "Undid the last change."
  }
}

pub fn fleets_text(start: Start) -> Text {
  start.entries.map(entry => "{entry.fleet.label}").join(" + ")
}

fn phrase(change: Change, slots: [Slot]) -> (Verb, Text) {
  match change {
    :move(move) => move_phrase(move, slots)
    :amend(amendment) => amendment_phrase(amendment, slots)
    :set_wind(wind) => (:set, "the wind to {wind.name} from now on")
    :set_rest(rest) => (:set, "the rest to {rest} minutes")
    :postpone => (:postpone, "the next start")
    :bring_forward => (:bring, "the next start forward")
    :shorten(entry) => (:remove, "the last lap from {fleet_name(entry, slots)}")
    :mark_gone(asked, gun) =>
      (:mark, "{start_name(asked.start.id, slots)} as gone at {time_text(gun)}")
    :mark_ended(asked, :resailed, minute) =>
      (:mark, "{fleet_name(asked.entry.id, slots)} as abandoned at {time_text(minute)}, to resail")
    :mark_ended(asked, ending, minute) =>
      (:mark, "{fleet_name(asked.entry.id, slots)} as {ending.name} at {time_text(minute)}")
    :still_racing(entry) => (:mark, "{fleet_name(entry, slots)} as still racing")
  }
}

fn move_phrase(move: Move, slots: [Slot]) -> (Verb, Text) {
  match move {
    :race(number, way) => (:move, "Race {number} {way.name}")
    :start(id, way) => (:move, "{start_name(id, slots)} {way.name}")
    :swap(id, other) => (:swap, "{start_name(id, slots)} with {start_name(other, slots)}")
    :fleet(entry, way) => (:shift, "{fleet_name(entry, slots)} one start {way.name}")
    :join(entry, start) => (:shift, "{fleet_name(entry, slots)} to {start_name(start, slots)}")
    :split(entry) => (:give, "{fleet_name(entry, slots)} a start of their own")
  }
}

fn amendment_phrase(amendment: Amendment, slots: [Slot]) -> (Verb, Text) {
  match amendment {
    :add_lap(entry) => (:give, "{fleet_name(entry, slots)} another lap")
    :remove_lap(entry) => (:remove, "a lap from {fleet_name(entry, slots)}")
    :widen_gap(id) => (:add, "{gap_step} minutes' wait before {start_name(id, slots)}")
    :narrow_gap(id) => (:remove, "{gap_step} minutes' wait before {start_name(id, slots)}")
    :add_fleet(race, fleet) => (:add, "the {fleet.label} to Race {race}")
    :add_race => (:add, "a race to the end of the afternoon")
    :remove_fleet(entry) => (:remove, fleet_name(entry, slots))
    :remove_start(id) => (:remove, start_name(id, slots))
    :remove_race(number) => (:remove, "Race {number}")
  }
}

pub fn start_name(id: Int, slots: [Slot]) -> Text {
  slot = slots.first_where(it => it.start.id == id) else return "a start"
  "the Race {slot.race} {fleets_text(slot.start)} start"
}

pub fn fleet_name(id: Int, slots: [Slot]) -> Text {
  for slot in slots {
    if slot.start.entries.first_where(it => it.id == id) is some(entry) {
      return "the Race {slot.race} {entry.fleet.label}"
    }
  }

  "a fleet"
}
