// The wind, and how it has changed through the day.
import json { Json }
import ./clock { Minute }

pub table Wind | label: Str | knots: Str {
  light        | "Light"    | "4–7 kn"
  medium       | "Medium"   | "8–14 kn"
  fresh        | "Fresh"    | "15–20 kn"
}

pub Wind is Json

pub data Shift is Json { at: Minute, wind: Wind }

// Earlier winds are remembered, so that a lull doesn't slow the laps that are already sailed.
pub data Winds is Json { first: Wind, shifts: List<Shift> = [] }

pub fn Winds.latest(self) -> Wind { @shifts.last()?.wind else @first }

pub fn Winds.at(self, minute: Int) -> Wind {
  @shifts.last_where(shift => shift.at <= minute)?.wind else @first
}

// A device's clock can be put back, so a shift is never dated before the one that it follows.
pub fn Winds.shift(edit self, wind: Wind, now: Minute) {
  at = max(now, @shifts.last()?.at else 0)
  @shifts.retain(shift => shift.at < at)
  @shifts.push(Shift { at, wind })
}

test "a second choice in the same minute, or an earlier one, replaces the first" {
  var winds = Winds { first: :medium }
  winds.shift(:light, 800)
  winds.shift(:fresh, each(790, 800))
  expect winds.shifts == [Shift { at: 800, wind: :fresh }]
  expect winds.latest() == :fresh
}
