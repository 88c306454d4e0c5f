// Tries changes ahead of time, so that the page can say what each would do.
import ./clock { Instant, Minute }
import ./day { Change, Day }
import ./meetings { find_warnings, warnings_left }
import ./outline { Race, Sailing }
import ./recording { Ending }
import ./refusal { Refusal }

// What matters about a day at a glance. `finish` is when its last boat is in, if any goes out.
pub data Outlook { warnings: Int, finish: Int? }

pub type Preview = allowed(Outlook) | refused(Refusal)

pub fn outlook_of(day: Day, now: Minute) -> Outlook {
  claim (result.finish is none)
    == (day.order.gone.is_empty() and every race in day.order.races { race.starts.is_empty() })

  slots = day.slots()
  Outlook {
    warnings: warnings_left(find_warnings(slots, day.winds), now).size,
    finish: slots.map(slot => slot.finish(day.winds)).max(),
  }
}

pub fn preview(day: Day, change: Change, instant: Instant) -> Preview {
  changed = day.after(change, instant) catch refusal { return :refused(refusal) }
  :allowed(outlook_of(changed, instant.minute))
}

// To delay the next start is to postpone. Any other waits longer after the start before it.
pub fn longer_wait(start: Int, day: Day) -> Change {
  if day.next_slot()?.start.id == start { :postpone } else { :amend(:widen_gap(start)) }
}

// The end that a button foretells. A recorded finish can be ahead of a clock that was put back.
pub fn likely_end(sailing: Sailing, ending: Ending, now: Minute) -> Change {
  :mark_ended(sailing, ending, min(sailing.entry.ended_at() else now, now))
}

// Returns single changes that leave fewer warnings. Those that clear most come first, and among
// those, the ones that cost nobody a lap, and then the ones that get everyone in soonest.
pub fn suggestions(day: Day, instant: Instant) -> List<Change> {
  current = outlook_of(day, instant.minute)
  var helpful = List<(Change, Outlook)>()
  for change in changes_to_try(day) {
    if preview(day, change, instant) is :allowed(outlook) and outlook.warnings < current.warnings {
      helpful.push((change, outlook))
    }
  }

  helpful.sort_by(((change, it)) => {
    (it.warnings, costs_a_lap(change), it.finish else panic("no suggestion removes a fleet"))
  })

  helpful.map(((change, _)) => change)
}

fn costs_a_lap(change: Change) -> Bool { change is :amend(:remove_lap(_)) | :shorten(_) }

fn changes_to_try(day: Day) -> List<Change> {
  racing = day.order.gone.flat_map(it => it.start.entries)
  racing.map(entry => Change.shorten(entry.id))
    + day.order.races.flat_map(race => changes_within(race, day))
}

fn changes_within(race: Race, day: Day) -> List<Change> {
  var changes = List<Change>()
  for at, start in race.starts {
    for other in race.starts[at + 1..] { changes.push(:move(:swap(start.id, other.id))) }

    for entry in start.entries {
      changes.push(:move(:split(entry.id)))
      for other in race.starts { changes.push(:move(:join(entry.id, other.id))) }
      changes.push(:amend(:remove_lap(entry.id)))
    }

    changes.push(longer_wait(start.id, day))
  }

  changes
}
