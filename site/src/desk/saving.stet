// The saved afternoon, and the only two ways to write it.
import storage
import ../rules/logbook { Logbook, Step }
import ./device_clock
import ./older_save { save_key }
import ./report
import ./undo

// Only the area :unsent outlasts a browser that's killed.
live slot = storage.slot(
  save_key,
  older_save.stand_in,
  area: :unsent,
  shows_notice: false,
  on.outside_change: yield_to_other_tab(),
)

pub live logbook = @slot.value

// A change that couldn't be saved stays on the screen, and goes into the next save that works.
pub live has_failed = @slot.has_failed

pub live is_unreadable = @slot.is_unreadable or (@slot.found is none and older_save.is_unreadable)

// Word of another tab's save may come late, so whatever acts on the day calls this first.
pub fn read_again() { @slot.read_again() }

// Fails with a Refusal, and saves nothing, if the rules don't allow the step.
pub fn save(step: Step) {
  device_clock.read_again()
  time = device_clock.time
  @slot.change(it => it.enter(step, time))
}

// This loses the record of what has gone, so app.stet claims that only New leads here.
pub fn overwrite(fresh: Logbook) { @slot.set(fresh) }

// Undo would now erase the other tab's work, and the last report may no longer be true.
fn yield_to_other_tab() {
  undo.forget()
  report.clear()
}
