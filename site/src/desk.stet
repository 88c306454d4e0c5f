// The race officer's desk: the day, and what follows from it.
import ./lines { Branch, lines_of }
import ./rules/afternoon { sample_day }
import ./rules/meetings { find_warnings }

pub var day = sample_day()
pub var selected: Branch? = none

pub live slots = @day.slots()
pub live lines = lines_of(@day)
pub live warnings = find_warnings(@slots, @day.winds)

pub fn select(branch: Branch?) { @selected = branch }
