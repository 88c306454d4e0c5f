// The wind, and how it has changed through the day.
import json { Json }
import ./clock { Minute }

pub table Wind | label: Str | knots: Str {
  light        | "Light"    | "4–7 kn"
  medium       | "Medium"   | "8–14 kn"
  fresh        | "Fresh"    | "15–20 kn"
}

pub Wind is Json

pub data Shift is Json { at: Minute, wind: Wind }

// Earlier winds are remembered, so that a lull doesn't slow the laps that are already sailed.
pub type Winds { pub readonly first: Wind, pub readonly shifts: List<Shift> = [] }
  // allow(slow-guard): a day has a handful of shifts, and at most one a minute.
  claim every later in 0..@shifts.size {
    every earlier in 0..later { @shifts[earlier].at < @shifts[later].at }
  }

pub Winds is Json

pub fn Winds.new(first: Wind) -> Winds { Winds { first } }

pub fn Winds.at(self, minute: Int) -> Wind {
  claim result == @during(minute * 60)

  @shifts.last_where(shift => shift.at <= minute)?.wind else @first
}

// The wind that blows during this second of the day.
pub spec fn Winds.during(self, second: Int) -> Wind {
  @shifts.last_where(shift => shift.at * 60 <= second)?.wind else @first
}

// A device's clock can be put back, which leaves shifts in the future. This one replaces them.
pub fn Winds.shift(edit self, wind: Wind, now: Minute) {
  claim is_shifted(old self, self, wind, now)

  @shifts.retain(shift => shift.at < now)
  @shifts.push(Shift { at: now, wind })
}

// Whether the new wind blows from now on, and all that blew earlier is as it was.
pub spec fn is_shifted(before: Winds, after: Winds, wind: Wind, now: Int) -> Bool {
  every second: Int {
    after.during(second) == if second < now * 60 { before.during(second) } else { wind }
  }
}

test "a second choice in the same minute, or an earlier one, replaces the first" {
  var winds = Winds(:medium)
  winds.shift(:light, 800)
  at = each(790, 800)
  winds.shift(:fresh, at)
  expect winds.shifts == [Shift { at, wind: :fresh }]
  expect winds.at(800) == :fresh
}
