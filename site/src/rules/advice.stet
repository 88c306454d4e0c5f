// Tries changes ahead of time, so that the page can say what each would do.
import ./clock { Minute }
import ./day { Change, Day }
import ./meetings { find_warnings }
import ./outline { Race }
import ./refusal { Refusal }

// What matters about a day at a glance. `finish` is when its last boat is in.
pub data Outlook { warnings: Int, finish: Int }

pub type Preview = allowed(Outlook) | refused(Refusal)

pub fn outlook_of(day: Day) -> Outlook {
  slots = day.slots()
  Outlook {
    warnings: find_warnings(slots, day.winds).size,
    finish: slots.map(slot => slot.finish(day.winds)).max() else 0,
  }
}

pub fn preview(day: Day, change: Change, now: Minute) -> Preview {
  changed = day.after(change, now) catch refusal { return :refused(refusal) }
  :allowed(outlook_of(changed))
}

// Returns single changes that leave fewer warnings. Those that clear most come first, and among
// those, the ones that cost nobody a lap, and then the ones that get everyone in soonest.
pub fn suggestions(day: Day, now: Minute) -> List<Change> {
  current = outlook_of(day)
  var helpful = List<(Change, Outlook)>()
  for change in day.order.races.flat_map(changes_within) {
    if preview(day, change, now) is :allowed(outlook) and outlook.warnings < current.warnings {
      helpful.push((change, outlook))
    }
  }

  helpful.sort_by(((change, it)) => (it.warnings, change is :amend(:remove_lap(_)), it.finish))
  helpful.map(((change, _)) => change)
}

fn changes_within(race: Race) -> List<Change> {
  var changes = List<Change>()
  for at, start in race.starts {
    for other in race.starts[at + 1..] { changes.push(:move(:swap(start.id, other.id))) }

    for entry in start.entries {
      changes.push(:move(:split(entry.id)))
      for other in race.starts { changes.push(:move(:join(entry.id, other.id))) }
      changes.push(:amend(:remove_lap(entry.id)))
    }

    changes.push(:amend(:widen_gap(start.id)))
  }

  changes
}
