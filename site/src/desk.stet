// The race officer's desk: the saved day, what follows from it, and the one way to change it.
import json { Json }
import storage
import extra/undo
import ./lines { Branch, lines_of }
import ./phrases { report_text }
import ./rules/advice { outlook_of }
import ./rules/afternoon { sample_day, usual_first_gun }
import ./rules/clock { Minute }
import ./rules/day { Change, Day }
import ./rules/meetings { find_warnings }
import ./rules/refusal { Refusal }

data Saved is Json { day: Day }

pub type Notice = done(Text) | refused(Refusal)

live saved =
  storage.slot("race-day", Saved { day: sample_day() }, on.outside_change: forget_history())

var history = undo.History<Day>.new()

pub var selected: Branch? = none
pub var notice: Notice? = none

pub live day = @saved.value.day
pub live now: Minute = usual_first_gun
pub live slots = @day.slots()
pub live lines = lines_of(@day)
pub live warnings = find_warnings(@slots, @day.winds)
pub live outlook = outlook_of(@day)
pub live can_undo = @history.can_undo()

pub fn select(branch: Branch?) {
  // Laps are all alike, so they're added and removed through their fleet.
  @selected = if branch is some(:lap(entry, _)) { Branch.fleet(entry) } else { branch }
  @notice = none
}

pub fn make(change: Change) {
  (before, minute) = (copy @day, @now)
  @saved.change(it => it.day.apply(change, minute)) catch refusal {
    @notice = :refused(refusal)
    return
  }

  @notice = :done(report_text(change, before.slots()))
  @history.record(before)
}

pub fn undo_last() {
  var earlier = copy @day
  if not @history.undo(edit earlier) { return }

  @notice = :done("Undid the last change.")
  @saved.change(it => it.day.restore(earlier)) catch refusal { @notice = :refused(refusal) }
}

fn forget_history() {
  @history.clear()
  @notice = none
}
