// The race officer's desk: the saved day, what follows from it, and the one way to change it.
import storage
import extra/undo
import ./lines { Branch, lines_of }
import ./phrases { report_text }
import ./rules/advice { outlook_of }
import ./rules/afternoon { sample_day, usual_first_gun }
import ./rules/clock { Minute }
import ./rules/day { Change, Day }
import ./rules/logbook { Logbook }
import ./rules/meetings { find_warnings }
import ./rules/refusal { Refusal }

pub type Notice = done(Text) | refused(Refusal)

live saved = storage.slot(
  "race-day",
  Logbook { day: sample_day(), now: usual_first_gun },
  on.outside_change: forget_history(),
)

var history = undo.History<Day>.new()

pub var selected: Branch? = none
pub var notice: Notice? = none

pub live day = @saved.value.day
pub live now: Minute = @saved.value.now
pub live slots = @day.slots()
pub live lines = lines_of(@day)
pub live warnings = find_warnings(@slots, @day.winds)
pub live outlook = outlook_of(@day)
pub live can_undo = @history.can_undo()

pub fn select(branch: Branch?) {
  // Laps are all alike, so they're added and removed through their fleet.
  @selected = if branch is some(:lap(entry, _)) { Branch.fleet(entry) } else { branch }
  @notice = none
}

pub fn make(change: Change) {
  before = copy @day
  @saved.change(it => it.apply(change)) catch refusal {
    @notice = :refused(refusal)
    return
  }

  @notice = :done(report_text(change, before.slots()))
  if change is :mark_gone(_, _) { @history.clear() } else { @history.record(before) }
}

pub fn advance_clock(minutes: u8) { @saved.change(it => it.advance(minutes)) }

pub fn undo_last() {
  var earlier = copy @day
  if not @history.undo(edit earlier) { return }

  @notice = :done("Undid the last change.")
  @saved.change(it => it.day.restore(earlier)) catch refusal { @notice = :refused(refusal) }
}

fn forget_history() {
  @history.clear()
  @notice = none
}
