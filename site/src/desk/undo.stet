// The changes that this tab can take back. They aren't saved, so Undo ends at a reload.
import ../change_phrases { undo_text }
import ../rules/logbook { Undoable }
import ../rules/wind { Shift }
import ./report
import ./saving

const most_steps = 1000

// The latest change is last.
var history = List<Undoable>()

pub live is_offered = not @history.is_empty()

pub fn remember(step: Undoable) {
  if @history.size == most_steps { _ = @history.remove(0) }
  @history.push(step)
}

pub fn forget() { @history.clear() }

// If Undo needs a yes, this changes nothing, and returns the wind to ask about.
pub fn take_back(has_yes: Bool = false) -> Shift? {
  saving.read_again()
  last = @history.last() else {
    if has_yes { report.refused(:overtaken) }
    return none
  }

  saving.save(:undo(last, has_yes)) catch refusal {
    if refusal is :needs_yes(shift) { return shift }
    report.refused(refusal)
    return none
  }

  report.done(undo_text(last.earlier, saving.logbook.day))
  _ = @history.pop()
  none
}
