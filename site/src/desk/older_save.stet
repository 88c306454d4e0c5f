// Older builds saved in the area :local. What they left there is only read, and only until the
// page's next save.
import storage
import ../rules/afternoon { sample_logbook }

pub const save_key = "race-day"

live slot = storage.slot(save_key, sample_logbook())
var opened_unsaved = Storage.get(:unsent, save_key) is none

// What the page shows while it has no save of its own that it can read. An older afternoon mustn't
// stand in for a newer one that's damaged, so then this is the sample.
pub live stand_in = if @opened_unsaved { @slot.value } else { sample_logbook() }

pub live is_unreadable = @slot.is_unreadable
